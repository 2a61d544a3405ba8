// The books that a reader wants to read, and those that they've turned down. Both are private.
import calls
import extra/text_order
import server/backend { User }
import ../share/direction { isolated }
import ./access { Viewer }
import ./catalog { Jacket, jacket }
import ./notebook { Mark, Note }
import ./ratings
import ./shop { Shop }
import ./state { State }

pub data ReadingList { wanted: List<Jacket>, passed: List<Jacket> }

export query mine(user: User, db: State) -> ReadingList {
  list_of(db.shop, access.viewer(db, user))
}

fn list_of(shop: Shop, me: Viewer) -> ReadingList {
  ReadingList { wanted: marked(shop, me, :wanted), passed: marked(shop, me, :passed) }
}

fn marked(shop: Shop, me: Viewer, mark: Mark) -> List<Jacket> {
  var books = me.notebook.marks.filter((_, it) => it == mark).map((id, _) => jacket(shop, id))
  text_order.sort_by(edit books, book => book.title)
  books
}

// To clear a book's mark, pass none.
export mutation set_mark(user: User, edit db: State, book_id: Text, mark: Mark?) {
  claim identical(db.shop, (old db).shop)
  claim ratings.is_all_that_changed(db, old db, user.id, book_id)

  // A mark has the row that a private rating would, and never replaces one.
  claim db.private_rating(user.id, book_id) == (old db).private_rating(user.id, book_id)
  claim if succeeds { access.saved_note(db, user.id, book_id)?.mark() == mark }

  book = db.shop.book(book_id)
  if mark is not none and ratings.saved_opinion(db, user, book_id) is not none {
    fail calls.invalid("You've already rated {isolated(book.title)}.")
  }

  if access.own_note(db, user, book_id) is some(:rated(_)) { return }
  access.set_note(edit db, user.id, book_id, mark.map(it => Note.marked(it)))
}
