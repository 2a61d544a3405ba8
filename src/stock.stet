// The booksellers' side of the catalog.
import calls { Edit }
import fields
import unicode
import server/backend { Staff }
import ./shop { Author, Blurb, Book, Genre, Shop, Title }
import ./slug
import ./state { State }

// What a bookseller types about a book.
pub data Details { title: Title, author: Author, genre: Genre = :fiction, blurb: Blurb = "" }

pub fn Details.new(book: Book) -> Details {
  Details { title: book.title, author: book.author, genre: book.genre, blurb: book.blurb }
}

pub type Status = listed | picked | withdrawn
pub data StockRow { key id: Text, title: Text, author: Text, genre: Genre, status: Status }

pub StockRow is fields.Fields

export query list(_: Staff, db: State) -> List<StockRow> {
  db.shop.books.all().to_list().map(((id, book)) => {
    status: Status = if book.is_withdrawn {
      :withdrawn
    } else if db.shop.picks.has(id) {
      :picked
    } else {
      :listed
    }

    StockRow { id, title: book.title, author: book.author, genre: book.genre, status }
  })
}

// Returns the new book's id.
export mutation add(_: Staff, edit db: State, details: Details) -> Text {
  book = book_from(details)
  id = slug.unused(book.title, "book", id => db.shop.books.has(id))
  check_is_distinct(db.shop, id, book)
  db.shop.books.insert(id, book)
  id
}

export mutation update(_: Staff, edit db: State, id: Text, change: Edit<Details>) -> Details {
  saved = db.shop.book(id)
  book = Book { ..book_from(change.over(Details(saved))), is_withdrawn: saved.is_withdrawn }
  check_is_distinct(db.shop, id, book)
  db.shop.books.put(id, book)
  Details(book)
}

// There's no deleting. That would either destroy private ratings, or give them away by refusing.
export mutation set_withdrawn(_: Staff, edit db: State, id: Text, is_withdrawn: Bool) {
  // Any book can be withdrawn or brought back, and no series changes.
  claim succeeds == ((old db).shop.books.row(id) is not none)
  claim if succeeds { db.shop.books.row(id)?.is_withdrawn == is_withdrawn }
  claim identical(db.shop.places, (old db).shop.places)

  book = db.shop.book(id)
  if is_withdrawn { db.shop.picks.remove(id) }
  db.shop.books.put(id, Book { ..book, is_withdrawn })
}

fn book_from(details: Details) -> Book {
  title =
    Title.of(unicode.trim(details.title)) else fail calls.invalid("Enter a title.", field: "title")
  author = Author.of(unicode.trim(details.author))
    else fail calls.invalid("Enter an author.", field: "author")
  Book { title, author, genre: details.genre, blurb: details.blurb }
}

// Two entries for one book would split its ratings, and offer it to people who have read it.
fn check_is_distinct(shop: Shop, id: Str, book: Book) {
  key = book.name_key()
  if shop.books.get(id)?.name_key() != key and shop.books.count_by(it => it.name, key) > 0 {
    fail calls.invalid("{book.title} by {book.author} is already in the catalog.", field: "title")
  }
}
