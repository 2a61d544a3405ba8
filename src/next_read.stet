// Which book may be recommended to a reader. Every recommendation and staff pick goes through here.
import ./access { Viewer }
import ./shop { Shop }

// Returns what to recommend on the strength of `book_id`. That's the book itself, or the first of
// its series that the reader hasn't rated, or nothing.
pub fn in_place_of(shop: Shop, me: Viewer, book_id: Text) -> Text? {
  claim if result is some(id) { stands_in_for(shop, me, id, book_id) }
  claim if is_fit(shop, me, book_id) { result == book_id }
  claim if shop.has_clear_order() {
    every id: Text {
      if stands_in_for(shop, me, id, book_id) { result == id }
    }
  }

  if has_rated(shop, me, book_id) { return none }
  id = first_unrated_before(shop, me, book_id) else book_id
  if shop.is_listed(id) and me.notebook.marks.get(id) != :passed { id } else { none }
}

pub fn has_rated(shop: Shop, me: Viewer, book_id: Str) -> Bool {
  shop.ratings.has((me.id, book_id)) or me.notebook.ratings.has(book_id)
}

fn first_unrated_before(shop: Shop, me: Viewer, book_id: Text) -> Text? {
  claim if result is some(id) {
    comes_before(shop, id, book_id) and not is_rated(shop, me, id)
  }

  claim every other: Text {
    if comes_before(shop, other, book_id) and not is_rated(shop, me, other) {
      result is some(id) and not comes_before(shop, other, id)
    }
  }

  place = try shop.places.get(book_id)
  series = shop.places.all_with_key(it => it.series, place.series_id).to_list()
  unrated =
    series.filter(((id, other)) => other.number < place.number and not has_rated(shop, me, id))
  (try unrated.min_by(((_, other)) => other.number)).0
}

// ## The rules, in terms of the saved rows alone

// Whether a book may be recommended to this reader.
pub spec fn is_fit(shop: Shop, me: Viewer, id: Text) -> Bool {
  not is_rated(shop, me, id)
    and (every earlier: Text {
      if comes_before(shop, earlier, id) { is_rated(shop, me, earlier) }
    })
    and shop.books.row(id)?.is_withdrawn == false
    and me.notebook.marks.get(id) != :passed
}

// Whether `id` is what to recommend on the strength of `book_id`, which may be the same book.
pub spec fn stands_in_for(shop: Shop, me: Viewer, id: Text, book_id: Text) -> Bool {
  not is_rated(shop, me, book_id) and leads_to(shop, id, book_id) and is_fit(shop, me, id)
}

pub spec fn leads_to(shop: Shop, first: Text, second: Text) -> Bool {
  first == second or comes_before(shop, first, second)
}

spec fn is_rated(shop: Shop, me: Viewer, id: Text) -> Bool {
  shop.ratings.row((me.id, id)) is not none or me.notebook.ratings.get(id) is not none
}

spec fn comes_before(shop: Shop, first: Text, second: Text) -> Bool {
  shop.places.row(first) is some(a)
    and shop.places.row(second) is some(b)
    and a.series_id == b.series_id
    and a.number < b.number
}
