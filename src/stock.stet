// The booksellers' side of the catalog.
import calls { Edit }
import fields
import server/backend { Staff }
import ../share/catalog_limits { max_books }
import ../share/direction { isolated }
import ../share/genres { Genre }
import ./isbn { Isbn }
import ./look_alike
import ./names
import ./shop { Author, Blurb, Book, Edition, Shop, Title }
import ./slug
import ./state { State }

// What a bookseller types about a book.
pub data Details {
  title: Title,
  author: Author,
  genre: Genre = :fiction,
  blurb: Blurb = "",
  isbns: List<Text> = [],
}

pub fn Details.new(shop: Shop, id: Str) -> Details {
  book = shop.book(id)
  isbns = shop.isbns_of(id).map(number => "{number}")
  Details { title: book.title, author: book.author, genre: book.genre, blurb: book.blurb, isbns }
}

pub type Status = listed | picked | withdrawn
pub data StockRow { key id: Text, title: Text, author: Text, genre: Genre, status: Status }

pub StockRow is fields.Fields

export query list(_: Staff, db: State) -> List<StockRow> {
  db.shop.books.all().map(row => {
    (id, book) = (row.key(), row.value())
    status: Status = if book.is_withdrawn {
      :withdrawn
    } else if db.shop.picks.has(id) {
      :picked
    } else {
      :listed
    }

    StockRow { id, title: book.title, author: book.author, genre: book.genre, status }
  })
}

// Returns the new book's id.
export mutation add(_: Staff, edit db: State, details: Details) -> Text {
  book = names.checked_book(db.shop, book_from(details), saved: none)
  check_has_room(db.shop.books.size(), 1)
  id = slug.unused(book.title, "book", id => db.shop.books.has(id))
  db.shop.books.insert(id, book)
  set_isbns(edit db.shop, id, isbns_from(details))
  id
}

export mutation update(_: Staff, edit db: State, id: Text, change: Edit<Details>) -> Details {
  details = change.over(Details(db.shop, id))
  saved = db.shop.book(id)
  typed = Book { ..book_from(details), is_withdrawn: saved.is_withdrawn }
  db.shop.books.put(id, names.checked_book(db.shop, typed, saved))
  set_isbns(edit db.shop, id, isbns_from(details))
  Details(db.shop, id)
}

// There's no deleting. That would either destroy private ratings, or give them away by refusing.
export mutation set_withdrawn(_: Staff, edit db: State, id: Text, is_withdrawn: Bool) {
  // Any book can be withdrawn or brought back, and no series changes.
  claim succeeds == ((old db).shop.books.row(id) is not none)
  claim if succeeds { db.shop.books.row(id)?.is_withdrawn == is_withdrawn }
  claim identical(db.shop.places, (old db).shop.places)

  book = db.shop.book(id)
  if is_withdrawn { db.shop.picks.remove(id) }
  db.shop.books.put(id, Book { ..book, is_withdrawn })
}

// An import asks this too. A catalog that an earlier release let grow past the limit is only
// refused new books.
pub fn check_has_room(book_count: Size, new_count: Size) {
  claim succeeds == (new_count == 0 or book_count + new_count <= 100_000)

  if new_count > 0 and book_count + new_count > max_books {
    limit = "The catalog can hold up to {max_books.with_commas()} books, counting withdrawn ones."
    fail calls.invalid(
      "{limit} It has {book_count.with_commas()}, and this would add {new_count.with_commas()}."
    )
  }
}

expect check_has_room(each(0, 80_000), 20_000) succeeds
expect check_has_room(each(100_000, 120_000), 0) succeeds
expect check_has_room(each(100_000, 120_000), 1) fails _

expect check_has_room(80_001, 20_000) fails e
  and e.message
    == "The catalog can hold up to 100,000 books, counting withdrawn ones. It has 80,001, and this would add 20,000."

fn book_from(details: Details) -> Book {
  Book { title: details.title, author: details.author, genre: details.genre, blurb: details.blurb }
}

fn isbns_from(details: Details) -> Set<Isbn> {
  Set.of(details.isbns.filter(typed => look_alike.has_visible(typed)).map(typed => {
    isbn.parse(typed)
      else fail calls.invalid("{isolated(typed)} isn't an ISBN. Check its digits.", field: "isbns")
  }))
}

fn set_isbns(edit shop: Shop, book_id: Str, wanted: Set<Isbn>) {
  claim identical(shop, Shop { ..old shop, editions: shop.editions })
  claim succeeds == every number in wanted { not is_anothers(old shop, book_id, number) }

  // The book then has just these, and other books keep theirs.
  claim if succeeds {
    every number: Isbn {
      if is_anothers(old shop, book_id, number) {
        shop.editions.row(number) == (old shop).editions.row(number)
      } else if wanted.has(number) {
        shop.editions.row(number)?.book_id == book_id
      } else {
        shop.editions.row(number) is none
      }
    }
  }

  for number in wanted {
    if shop.editions.get(number) is some(edition) and edition.book_id != book_id {
      owner = shop.book(edition.book_id)
      fail calls.invalid("{number} belongs to {owner.title_and_author()}.", field: "isbns")
    }
  }

  for number in shop.isbns_of(book_id) { shop.editions.remove(number) }
  for number in wanted { shop.editions.put(number, Edition { book_id }) }
}

spec fn is_anothers(shop: Shop, book_id: Str, number: Isbn) -> Bool {
  shop.editions.row(number) is some(edition) and edition.book_id != book_id
}
