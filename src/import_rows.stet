// What each row of a stock list adds to the shop.
import ../share/direction { isolated }
import ./isbn { Isbn }
import ./look_alike
import ./shop { Book, Edition, Place, Series, Shop }
import ./slug
import ./stock
import ./stock_list { NamedPlace, Row, Skip, Skipped, StockList }

// `new_books` has the rows that each added a book. Both lists are in the file's order.
pub data Outcome { new_books: List<Row>, skipped: List<Skipped> }

type NewIds { books: slug.Batch = slug.Batch(), series: slug.Batch = slug.Batch() }

// Fails, once it has added them, if the catalog has no room for the new books.
pub fn add_all(edit shop: Shop, list: StockList) -> Outcome {
  claim only_adds(old shop, shop)
  claim if (old shop).is_valid() { shop.is_valid() }
  claim succeeds == (shop.books.size() <= max(100_000, (old shop).books.size()))

  book_count = shop.books.size()
  var ids = NewIds {}, new_books = List<Row>(), skipped = copy list.skipped
  for row in list.rows.sorted_by(it => it.place?.number else 0) {
    is_new = add_row(edit shop, edit ids, row) catch skip {
      skipped.push(Skipped {
        row_number: row.row_number,
        title: row.book.title,
        reason: skip.reason,
      })

      continue
    }

    if is_new { new_books.push(row) }
  }

  stock.check_has_room(book_count, shop.books.size() - book_count)
  new_books.sort_by(it => it.row_number)
  skipped.sort_by(it => it.row_number)
  Outcome { new_books, skipped }
}

// Returns whether its book is new.
fn add_row(edit shop: Shop, edit ids: NewIds, row: Row) -> Bool fails Skip {
  claim only_adds(old shop, shop)
  claim if (old shop).is_valid() { shop.is_valid() }
  claim if fails { identical(shop, old shop) }

  // A sequel that was added loose would be offered to people who haven't begun its series.
  claim if (old shop).is_valid() {
    every id: Text {
      if (old shop).books.row(id) is none and shop.books.row(id) is some(book) {
        book == row.book and shop.places.row(id)?.number == row.place?.number
      }
    }
  }

  // Whatever its ISBN says, a row never places a book with another title and another author.
  claim every id: Text {
    if shop.places.row(id) != (old shop).places.row(id) { not is_another_book(shop, id, row) }
  }

  known_id = book_meant(shop, row)
  var known_series: Text? = none
  if row.place is some(place) {
    known_series = series_like(shop, Series { name: place.series })
    check_place(shop, known_id, known_series, place)
  }

  book_id = known_id else ids.books.unused(row.book.title, "book", id => shop.books.has(id))
  if known_id is none { shop.books.insert(book_id, row.book) }
  if row.isbn is some(number) and not shop.editions.has(number) {
    shop.editions.insert(number, Edition { book_id })
  }

  if row.place is some(place) and not shop.places.has(book_id) {
    series_id = known_series else start_series(edit shop, edit ids, Series { name: place.series })
    shop.places.insert(book_id, Place { series_id, number: place.number })
  }

  known_id is none
}

fn start_series(edit shop: Shop, edit ids: NewIds, series: Series) -> Text {
  id = ids.series.unused(series.name, "series", id => shop.series.has(id))
  shop.series.insert(id, series)
  id
}

// Returns the book's id, or none if it's a new one.
fn book_meant(shop: Shop, row: Row) -> Text? fails Skip {
  claim if succeeds and result is some(id) { not is_another_book(shop, id, row) }

  if row.isbn is some(number) and shop.editions.get(number) is some(edition) {
    owner = shop.books.get(edition.book_id) else panic("an ISBN's book is in the catalog")
    if is_isbn_mistaken(shop, row.book, owner) {
      fail Skip { reason: "Its ISBN belongs to {owner.title_and_author()}." }
    }

    return edition.book_id
  }

  book_like(shop, row.book)
}

// A row names `book`, and has the ISBN of `owner`.
fn is_isbn_mistaken(shop: Shop, book: Book, owner: Book) -> Bool {
  ((author, title), (owners_author, owners_title)) = (book.name_key(), owner.name_key())
  match (author == owners_author, title == owners_title) {
    (true, true) => false
    (false, false) => true

    // This is taken for another spelling, such as "Emma (Penguin Classics)". But if the catalog has
    // a book by that name too, the row's name and its ISBN point to two different books.
    else => shop.books.count_by(it => it.name, (author, title)) > 0
  }
}

// This and `series_like` only have a choice if an earlier release let in look-alikes. A listed book
// comes before a withdrawn one, then the one that's spelled as in the row, and then the first id.
fn book_like(shop: Shop, book: Book) -> Text? {
  alike = shop.books.all_with_key(it => it.name, book.name_key()).to_list()
  best = try alike.min_by(((_, other)) => {
    (other.is_withdrawn, other.title != book.title or other.author != book.author)
  })

  best.0
}

fn series_like(shop: Shop, series: Series) -> Text? {
  alike = shop.series.all_with_key(it => it.name, series.name_key()).to_list()
  (try alike.min_by(((_, other)) => other != series)).0
}

// The ids are none for a new book and a new series.
fn check_place(shop: Shop, book_id: Text?, series_id: Text?, wanted: NamedPlace) fails Skip {
  if book_id is some(id) {
    if shop.places.get(id) is some(held) {
      if held.series_id == series_id and held.number == wanted.number { return }
      series = shop.series.get(held.series_id) else panic("a book's series exists")
      fail Skip { reason: "It's already book {held.number} of {isolated(series.name)}." }
    }

    if not shop.is_listed(id) {
      fail Skip { reason: "It's withdrawn, so it can't join a series." }
    }
  }

  var next = 1
  if series_id is some(id) {
    if shop.places.find(it => it.number, (id, wanted.number)) is not none {
      fail Skip { reason: "{isolated(wanted.series)} already has a book {wanted.number}." }
    }

    next += shop.places.count_by(it => it.series, id)
  }

  if wanted.number != next {
    fail Skip { reason: "{isolated(wanted.series)} has no book {next}." }
  }
}

spec fn is_another_book(shop: Shop, book_id: Text, row: Row) -> Bool {
  shop.books.row(book_id) is some(book)
    and look_alike.key(book.title) != look_alike.key(row.book.title)
    and look_alike.key(book.author) != look_alike.key(row.book.author)
}

// Every book, series, place and ISBN is as it was, and nothing else has changed at all.
pub spec fn only_adds(was: Shop, now: Shop) -> Bool {
  identical(now, Shop {
    ..was,
    books: now.books,
    series: now.series,
    places: now.places,
    editions: now.editions,
  })
    and (every id: Text {
      if was.books.row(id) is some(book) { now.books.row(id) == book }
    })
    and (every id: Text {
      if was.series.row(id) is some(series) { now.series.row(id) == series }
    })
    and (every id: Text {
      if was.places.row(id) is some(place) { now.places.row(id) == place }
    })
    and every number: Isbn {
      if was.editions.row(number) is some(edition) { now.editions.row(number) == edition }
    }
}
