// Browsing the catalog, and each book's own page.
import text_search
import extra/text_order
import server/backend { User }
import ../share/genres { Genre }
import ./access { Viewer }
import ./isbn
import ./notebook { Mark }
import ./picks { ShelfCard }
import ./ratings { Opinion }
import ./shop { Book, Shop }
import ./state { State }
import ./stock { Details }
import ./tally { Tally }

// What it takes to draw a book's cover and link to it.
pub data Jacket { key id: Text, title: Text, author: Text }

pub fn jacket(shop: Shop, id: Str) -> Jacket {
  book = shop.book(id)
  Jacket { id, title: book.title, author: book.author }
}

pub type Order = title | best_loved | most_rated

pub data Search {
  words: Text = "",
  genre: Genre? = none,
  only_picks: Bool = false,
  order: Order = :title,
  page: Int = 1,
}

pub data Tile { jacket: Jacket, tally: Tally, mine: Opinion?, is_pick: Bool }
pub data Results { books: List<Tile>, total: Size, page: Size, page_count: Size }

const page_size = 24

export query browse(user: User, db: State, search: Search) -> Results {
  results(db.shop, access.viewer(db, user), search)
}

fn results(shop: Shop, me: Viewer, search: Search) -> Results {
  found = matching_ids(shop, search)
  page_count = max(1, found.size.ceil_div(page_size))
  page = search.page.clamp(1, page_count)
  books = found.chunk_up_to(page - 1, page_size).map(id => tile(shop, me, id))
  Results { books, total: found.size, page, page_count }
}

fn tile(shop: Shop, me: Viewer, id: Str) -> Tile {
  Tile {
    jacket: jacket(shop, id),
    tally: tally.of_book(shop, id),
    mine: ratings.opinion_of(shop, me, id),
    is_pick: shop.picks.has(id),
  }
}

pub fn matching_ids(shop: Shop, search: Search) -> List<Text> {
  // Each word is folded once and kept once, so that a long search costs no more for each book.
  words = Set.of(text_search.fold(search.words).words().list().map(word => Text(word)))
  isbn_owner = if isbn.parse(search.words) is some(number) {
    shop.editions.get(number)?.book_id
  } else {
    none
  }

  // Only ids are kept, since a full catalog's blurbs are more than a request may hold.
  var found = List<Text>()
  for row in shop.books.all() {
    (id, book) = (row.key(), row.value())
    if is_listed_under(book, search.genre) and (id == isbn_owner or has_words(book, words)) {
      found.push(id)
    }
  }

  if search.only_picks { found.retain(id => shop.picks.has(id)) }
  ids_in_order(shop, found, search.order)
}

// Returns the ids of an author's listed books. `author_key` is from `Book.author_key`.
pub fn best_loved_by(shop: Shop, author_key: Text) -> List<Text> {
  claim every id: Text {
    result.has(id)
      == (shop.books.row(id) is some(book)
        and not book.is_withdrawn
        and book.author_key() == author_key)
  }

  theirs = shop.books.all_by(it => it.name).under(author_key).keys()
  prove every id in theirs {
    shop.books.row(id) is some(book) and book.author_key() == author_key
  }

  prove every id: Text {
    if shop.books.row(id) is some(book) and book.author_key() == author_key { theirs.has(id) }
  }

  ids_in_order(shop, theirs.filter(id => shop.is_listed(id)), :best_loved)
}

// Books that tie are in the order of their titles, and then of their ids.
fn ids_in_order(shop: Shop, ids: [Text], order: Order) -> List<Text> {
  claim every id: Text { result.has(id) == ids.has(id) }

  var ranked = ids.map(id => {
    book = shop.books.get(id) else panic("each id is a book's")
    (-rank(shop, id, order), text_order.sort_key(book.title), copy id)
  })

  ranked.sort()
  ranked.map(it => copy it.2)
}

// The best loved go by a count, since by the average one five-star rating would top the list.
fn rank(shop: Shop, id: Str, order: Order) -> Int {
  match order {
    :title => 0
    :best_loved => shop.ratings.count_by(it => it.loved, id)
    :most_rated => shop.ratings.count_by(it => it.book, id)
  }
}

fn is_listed_under(book: Book, genre: Genre?) -> Bool {
  not book.is_withdrawn and (genre is none or genre == book.genre)
}

fn has_words(book: Book, folded_words: Set<Text>) -> Bool {
  if folded_words.is_empty() { return true }
  text = text_search.fold("{book.title} {book.author}")
  folded_words.all(word => text.contains(word))
}

pub data SeriesShelf { name: Text, number: Int, books: List<Jacket> }

pub data BookPage {
  jacket: Jacket,
  details: Details,
  is_withdrawn: Bool,
  series: SeriesShelf?,
  pick: ShelfCard?,
  mark: Mark?,
  is_my_review_taken_down: Bool,
}

export query book(user: User, db: State, id: Text) -> BookPage {
  book_page(db.shop, access.viewer(db, user), id)
}

fn book_page(shop: Shop, me: Viewer, id: Str) -> BookPage {
  saved = shop.book(id)
  BookPage {
    jacket: jacket(shop, id),
    details: Details(shop, id),
    is_withdrawn: saved.is_withdrawn,
    series: series_shelf(shop, id),
    pick: picks.card_for(shop, id),
    mark: me.notebook.marks.get(id),
    is_my_review_taken_down: shop.ratings.get((me.id, id))?.is_taken_down == true,
  }
}

fn series_shelf(shop: Shop, book_id: Str) -> SeriesShelf? {
  place = try shop.places.get(book_id)
  books = shop.books_in(place.series_id).map(id => jacket(shop, id))
  SeriesShelf { name: shop.series_with(place.series_id).name, number: place.number, books }
}
