// How booksellers record each series and its order.
import calls { Edit, Seen }
import extra/text_order
import server/backend { Staff }
import ../share/direction { isolated }
import ./catalog { Jacket, jacket }
import ./names
import ./shop { Place, Series, SeriesName, Shop }
import ./slug
import ./state { State }

pub data SeriesOrder {
  key id: Text,
  name: SeriesName,
  books: List<Jacket>,
  withdrawn_ids: List<Text>,
}

fn order_of(shop: Shop, id: Str) -> SeriesOrder {
  book_ids = shop.books_in(id)
  books = book_ids.map(book_id => jacket(shop, book_id))
  withdrawn_ids = book_ids.filter(book_id => not shop.is_listed(book_id))
  SeriesOrder { id, name: shop.series_with(id).name, books, withdrawn_ids }
}

export query list(_: Staff, db: State) -> List<SeriesOrder> {
  var all = db.shop.series.all().keys().map(id => order_of(db.shop, id))
  text_order.sort_by(edit all, series => series.name)
  all
}

// Returns the first few books that fit the search, and could join a series.
export query loose_books(_: Staff, db: State, words: Text) -> List<Jacket> {
  found = catalog.matching_ids(db.shop, catalog.Search { words })
  found.filter(id => not db.shop.places.has(id)).first_items(20).map(id => jacket(db.shop, id))
}

// Returns the new series' id.
export mutation start(_: Staff, edit db: State, name: SeriesName) -> Text {
  id = slug.unused(name, "series", id => db.shop.series.has(id))
  db.shop.series.insert(id, names.checked_series(db.shop, Series { name }, saved: none))
  id
}

export mutation rename(_: Staff, edit db: State, id: Text, name: Edit<SeriesName>) -> SeriesName {
  saved = db.shop.series_with(id)
  series = names.checked_series(db.shop, Series { name: name.over(saved.name) }, saved)
  db.shop.series.put(id, series)
  series.name
}

// Its books stay in the catalog.
export mutation delete(_: Staff, edit db: State, seen: Seen<SeriesOrder>) {
  id = seen.value.id
  seen.check_unchanged(order_of(db.shop, id))
  set_order(edit db.shop, id, [])
  db.shop.series.remove(id)
}

// The book goes at the end.
export mutation add_book(_: Staff, edit db: State, id: Text, book_id: Text) {
  _ = db.shop.series_with(id)
  book = db.shop.book(book_id)
  if book.is_withdrawn {
    fail calls.invalid("{isolated(book.title)} has been withdrawn.")
  }

  if db.shop.places.get(book_id) is some(place) {
    fail calls.invalid(
      "{isolated(book.title)} is already in {isolated(db.shop.series_with(place.series_id).name)}."
    )
  }

  set_order(edit db.shop, id, db.shop.books_in(id) + [book_id])
}

// Puts a book just ahead of another, or else at the end. Since it names a neighbor and not a
// position, it still does what was meant if another bookseller has changed the series meanwhile.
export mutation move_book(_: Staff, edit db: State, id: Text, book_id: Text, ahead_of: Text?) {
  var order = order_without(db.shop, id, book_id)
  position = match ahead_of {
    some(neighbor) => order.find(neighbor) else fail series_has_changed()
    none => order.size
  }

  order.insert(position, book_id)
  set_order(edit db.shop, id, order)
}

export mutation remove_book(_: Staff, edit db: State, id: Text, book_id: Text) {
  set_order(edit db.shop, id, order_without(db.shop, id, book_id))
}

fn order_without(shop: Shop, id: Str, book_id: Text) -> List<Text> {
  order = shop.books_in(id)
  if not order.has(book_id) { fail series_has_changed() }
  order.filter(other => other != book_id)
}

fn series_has_changed() -> calls.CallError {
  calls.invalid("Another bookseller has just changed this series. Look again before you go on.")
}

fn set_order(edit shop: Shop, series_id: Str, book_ids: [Text]) {
  claim identical(shop, Shop { ..old shop, places: shop.places })
  claim has_order(shop, old shop, series_id, book_ids)

  for book_id in shop.books_in(series_id) { shop.places.remove(book_id) }
  prove has_order(shop, old shop, series_id, [])
  for i, book_id in book_ids { shop.places.put(book_id, Place { series_id, number: i + 1 }) }
}

// The series has just these books, numbered in this order, and other books are where they were.
spec fn has_order(shop: Shop, was: Shop, series_id: Str, book_ids: [Text]) -> Bool {
  every id: Text {
    if book_ids.has(id) {
      shop.places.row(id) is some(place)
        and place.series_id == series_id
        and 1 <= place.number <= book_ids.size
        and book_ids[place.number - 1] == id
    } else if was.places.row(id)?.series_id == series_id {
      shop.places.row(id) is none
    } else {
      shop.places.row(id) == was.places.row(id)
    }
  }
}
