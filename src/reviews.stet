// Everyone's shared ratings. These never look in a notebook, so all readers see the same figures.
import calls { Seen }
import server/backend { Staff, User }
import ./catalog { Jacket, jacket }
import ./shop { Rating, Shop }
import ./state { State }
import ./tally { Tally }

pub data Post { reader_id: Text, reader: Text, book: Jacket, stars: Int, review: Text, at: Moment }

pub fn post(shop: Shop, key: (Text, Text), rating: Rating) -> Post {
  (reader_id, book_id) = key
  Rating { stars, review, at, .. } = rating
  Post {
    reader_id,
    reader: shop.name_of(reader_id),
    book: jacket(shop, book_id),
    stars,
    review,
    at,
  }
}

// `next` is what to pass as `before` for older posts, if there are any. `has_reviews` is about all
// of the pages.
pub data Board { posts: List<Post>, next: Text?, has_reviews: Bool }

const page_size = 18

// The ratings that have a review, newest first.
export query board(_: User, db: State, before: Text?) -> Board {
  board_page(db.shop, before else "")
}

fn board_page(shop: Shop, cursor: Str) -> Board {
  newest_first = shop.ratings.all_by(it => it.reviewed).reversed()
  page = newest_first.page(cursor, page_size, (key, rating) => post(shop, key, rating))
  has_reviews = shop.ratings.all_by(it => it.reviewed).limit(1).count() > 0
  Board { posts: page.items, next: page.next, has_reviews }
}

pub data BookReviews { tally: Tally, posts: List<Post> }

export query of_book(_: User, db: State, book_id: Text) -> BookReviews {
  book_reviews(db.shop, book_id)
}

// Those with words come first, and then the newest.
fn book_reviews(shop: Shop, book_id: Str) -> BookReviews {
  rows = shop.ratings.all_with_key(it => it.book, book_id).to_list()
  var posts = rows.map(((key, rating)) => post(shop, key, rating))
  posts.sort_by(it => (it.review.is_blank(), -it.at.ms()))
  BookReviews { tally: tally.of_book(shop, book_id), posts }
}

// The stars stay. A rating that's private gets the same answer as one that never existed.
export mutation take_down(_: Staff, edit db: State, seen: Seen<Post>) {
  key = (seen.value.reader_id, seen.value.book.id)
  rating = db.shop.ratings.get(key) else fail calls.not_found("That review is no longer shared.")
  seen.check_unchanged(post(db.shop, key, rating))
  if rating.review.is_blank() { return }
  db.shop.ratings.put(key, Rating { ..rating, review: "", is_taken_down: true })
}
