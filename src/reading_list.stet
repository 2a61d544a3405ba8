// The books that a reader wants to read, and those that they've turned down. Both are private.
import calls
import extra/text_order
import server/backend { User }
import ./access { Viewer }
import ./catalog { Jacket, jacket }
import ./notebook { Mark }
import ./ratings
import ./shop { Shop }
import ./state { State }

pub data ReadingList { wanted: List<Jacket>, passed: List<Jacket> }

export query mine(user: User, db: State) -> ReadingList {
  list_of(db.shop, access.viewer(db, user))
}

fn list_of(shop: Shop, me: Viewer) -> ReadingList {
  ReadingList { wanted: marked(shop, me, :wanted), passed: marked(shop, me, :passed) }
}

fn marked(shop: Shop, me: Viewer, mark: Mark) -> List<Jacket> {
  var books = me.notebook.marks.filter((_, it) => it == mark).map((id, _) => jacket(shop, id))
  text_order.sort_by(edit books, book => book.title)
  books
}

// To clear a book's mark, pass none.
export mutation set_mark(user: User, edit db: State, book_id: Text, mark: Mark?) {
  claim identical(db.shop, (old db).shop)

  book = db.shop.book(book_id)
  if mark is not none
      and ratings.opinion_of(db.shop, access.viewer(db, user), book_id) is not none {
    fail calls.invalid("You've already rated {book.title}.")
  }

  access.edit_notebook(edit db, user, notebook => match mark {
    some(chosen) => notebook.marks[book_id] = chosen
    none => _ = notebook.marks.swap_remove(book_id)
  })
}
