// Finds another book by each of the authors that a reader loved.
import extra/text_order
import ../share/taste_limits { loved_stars }
import ./access { Viewer }
import ./catalog
import ./matching
import ./next_read
import ./shop { Shop, Stars }

// A book that the reader gave four or five stars.
pub data Loved { book_id: Text, author_key: Text, stars: Stars }

// `book_id` is what to recommend. That's `theirs_id`, which is by the author of `loved`, or else an
// earlier book of its series, which may be by someone else.
pub data Lead { book_id: Text, theirs_id: Text, loved: Loved }

const max_leads = 6

// `shown` has the books that are on the reader's screen already.
pub fn leads(shop: Shop, me: Viewer, shown: [Text]) -> List<Lead> {
  var found = List<Lead>(), authors = Set<Text>(), taken = Taken { books: Set.of(shown) }
  for loved in best_first(shop, me) {
    if found.size == max_leads { break }
    if authors.has(loved.author_key) { continue }
    authors.add(loved.author_key)
    if take_lead(shop, me, loved, edit taken) is some(lead) { found.push(lead) }
  }

  found
}

fn best_first(shop: Shop, me: Viewer) -> List<Loved> {
  var ranked = matching.own_stars(shop, me).filter_map(((book_id, stars)) => {
    if stars < loved_stars { return none }
    book = shop.books.get(book_id) else panic("a rated book is in the catalog")
    rating = me.notebook.ratings.get(book_id) else shop.ratings.get((me.id, book_id)) else never
    order = (-stars, -rating.at.micros(), text_order.sort_key(book.title), copy book_id)
    (order, Loved { book_id, author_key: book.author_key(), stars })
  })

  ranked.sort_by(it => it.0)
  ranked.map(it => copy it.1)
}

// The books on the screen, and the series that have nothing more to offer. All of a series' unrated
// books lead to the same one, and finding that reads the whole series, so it's only done once.
type Taken { books: Set<Text>, series: Set<Text> = Set() }

fn take_lead(shop: Shop, me: Viewer, loved: Loved, edit taken: Taken) -> Lead? {
  for theirs_id in catalog.best_loved_by(shop, loved.author_key) {
    if next_read.has_rated(shop, me, theirs_id) { continue }
    if shop.places.get(theirs_id) is some(place) {
      if taken.series.has(place.series_id) { continue }
      taken.series.add(place.series_id)
    }

    book_id = next_read.in_place_of(shop, me, theirs_id) else continue
    if taken.books.has(book_id) { continue }
    taken.books.add(book_id)
    return Lead { book_id, theirs_id, loved }
  }

  none
}
