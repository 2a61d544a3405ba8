// Finds another book by each of the authors that a reader loved.
import extra/text_order
import ../share/taste_limits { loved_stars, max_by_authors }
import ./access { Viewer }
import ./catalog
import ./look_alike
import ./matching
import ./next_read { is_fit, stands_in_for }
import ./shop { Shop, Stars }

// A book that the reader gave four or five stars.
pub data Loved { book_id: Text, author_key: Text, stars: Stars }

// `book_id` is what to recommend. That's `theirs_id`, which is by the author of `loved`, or else an
// earlier book of its series, which may be by someone else.
pub data Lead { book_id: Text, theirs_id: Text, loved: Loved }

// `shown` has the books that are on the reader's screen already.
pub fn leads(shop: Shop, me: Viewer, shown: [Text]) -> List<Lead> {
  claim result.size <= 6
  claim every lead in result {
    comes_from_loved_author(shop, me, lead) and not shown.has(lead.book_id)
  }

  claim result.all_distinct(it => it.book_id) and result.all_distinct(it => it.loved.author_key)
  claim if shop.has_clear_order() and result.size < 6 {
    every loved_id: Text {
      if is_loved(shop, me, loved_id) and author_of(shop, loved_id) is some(author) {
        (any lead in result { lead.loved.author_key == author })
          or has_nothing_new(shop, me, author, shown + result.map(it => it.book_id))
      }
    }
  }

  var found = List<Lead>(), authors = Set<Text>(), taken = Taken { books: Set.of(shown) }
  all_loved = best_first(shop, me)
  for at, loved in all_loved {
    invariant found.size <= 6 and taken.skips_no_fit_book(shop, me)
    invariant every lead in found {
      comes_from_loved_author(shop, me, lead)
        and not shown.has(lead.book_id)
        and authors.has(lead.loved.author_key)
    }

    invariant found.all_distinct(it => it.book_id) and found.all_distinct(it => it.loved.author_key)
    invariant every id: Text {
      taken.books.has(id) == (shown.has(id) or any lead in found { lead.book_id == id })
    }

    invariant every done in all_loved[..at] { authors.has(done.author_key) }
    invariant if shop.has_clear_order() {
      every author: Text {
        if authors.has(author) and not (any lead in found { lead.loved.author_key == author }) {
          every id: Text {
            if offers(shop, me, author, id) { taken.books.has(id) }
          }
        }
      }
    }

    if found.size == max_by_authors { break }
    if authors.has(loved.author_key) { continue }
    authors.add(loved.author_key)
    if take_lead(shop, me, loved, edit taken) is some(lead) { found.push(lead) }
  }

  found
}

fn best_first(shop: Shop, me: Viewer) -> List<Loved> {
  claim every loved in result { is_as_rated(shop, me, loved) }
  claim every id: Text {
    if is_loved(shop, me, id) {
      any loved in result { loved.book_id == id }
    }
  }

  var ranked = matching.own_stars(shop, me).filter_map(((book_id, stars)) => {
    if stars < loved_stars { return none }
    book = shop.books.get(book_id) else panic("a rated book is in the catalog")
    rating = me.notebook.ratings.get(book_id) else shop.ratings.get((me.id, book_id)) else never
    order = (-stars, -rating.at.micros(), text_order.sort_key(book.title), copy book_id)
    (order, Loved { book_id, author_key: book.author_key(), stars })
  })

  ranked.sort_by(it => it.0)
  ranked.map(it => copy it.1)
}

// The books on the screen, and the series that have nothing more to offer. All of a series' unrated
// books lead to the same one, and finding that reads the whole series, so it's only done once.
type Taken { books: Set<Text>, series: Set<Text> = Set() }

fn take_lead(shop: Shop, me: Viewer, loved: Loved, edit taken: Taken) -> Lead? {
  proved require is_as_rated(shop, me, loved) and taken.skips_no_fit_book(shop, me)
  claim taken.skips_no_fit_book(shop, me)
  claim every id: Text {
    taken.books.has(id) == ((old taken).books.has(id) or result?.book_id == id)
  }

  claim if result is some(lead) {
    comes_from_loved_author(shop, me, lead)
      and lead.loved == loved
      and not (old taken).books.has(lead.book_id)
  }

  claim if shop.has_clear_order() and result is none {
    every id: Text {
      if offers(shop, me, loved.author_key, id) { taken.books.has(id) }
    }
  }

  theirs = catalog.best_loved_by(shop, loved.author_key)
  for at, theirs_id in theirs {
    invariant taken.skips_no_fit_book(shop, me) and identical(taken.books, (old taken).books)
    invariant if shop.has_clear_order() {
      every done in theirs[..at] {
        every id: Text {
          if stands_in_for(shop, me, id, done) { taken.books.has(id) }
        }
      }
    }

    prove if shop.has_clear_order()
        and not next_read.has_rated(shop, me, theirs_id)
        and shop.places.row(theirs_id) is some(place) {
      every id: Text {
        if shop.places.row(id)?.series_id == place.series_id and is_fit(shop, me, id) {
          stands_in_for(shop, me, id, theirs_id)
        }
      }
    }

    if next_read.has_rated(shop, me, theirs_id) { continue }
    if shop.places.get(theirs_id) is some(place) {
      if taken.series.has(place.series_id) { continue }
      taken.series.add(place.series_id)
    }

    book_id = next_read.in_place_of(shop, me, theirs_id) else continue
    if taken.books.has(book_id) { continue }
    taken.books.add(book_id)
    return Lead { book_id, theirs_id, loved }
  }

  none
}

// ## The rules, in terms of the saved rows alone

pub spec fn author_of(shop: Shop, book_id: Text) -> Text? {
  look_alike.key((try shop.books.row(book_id)).author)
}

pub spec fn is_loved(shop: Shop, me: Viewer, book_id: Text) -> Bool {
  matching.my_stars(shop, me, book_id) is some(stars) and stars >= 4
}

// The reader really gave the book these four or five stars, and this is its author.
spec fn is_as_rated(shop: Shop, me: Viewer, loved: Loved) -> Bool {
  loved.stars >= 4
    and matching.my_stars(shop, me, loved.book_id) == loved.stars
    and author_of(shop, loved.book_id) == loved.author_key
}

// The book may be recommended, and the loved book's author wrote it or a sequel.
pub spec fn comes_from_loved_author(shop: Shop, me: Viewer, lead: Lead) -> Bool {
  is_as_rated(shop, me, lead.loved)
    and author_of(shop, lead.theirs_id) == lead.loved.author_key
    and stands_in_for(shop, me, lead.book_id, lead.theirs_id)
}

// Whether this is what to recommend on the strength of one of the author's listed books.
spec fn offers(shop: Shop, me: Viewer, author: Text, book_id: Text) -> Bool {
  any theirs_id: Text {
    author_of(shop, theirs_id) == author
      and shop.books.row(theirs_id)?.is_withdrawn == false
      and stands_in_for(shop, me, book_id, theirs_id)
  }
}

pub spec fn has_nothing_new(shop: Shop, me: Viewer, author: Text, shown: [Text]) -> Bool {
  every id: Text {
    if offers(shop, me, author, id) { shown.has(id) }
  }
}

// No book that may be recommended is lost by passing over these series.
spec fn Taken.skips_no_fit_book(self, shop: Shop, me: Viewer) -> Bool {
  if shop.has_clear_order() {
    every id: Text {
      if shop.places.row(id) is some(place)
          and @series.has(place.series_id)
          and is_fit(shop, me, id) {
        @books.has(id)
      }
    }
  }
}
