// How a book's shared ratings add up.
import ./shop { Shop, Stars }

// The average is in tenths of a star, and is 0 if nobody has rated the book. `counts` begins with
// the number of one-star ratings.
pub data Tally { total: Int, average_tenths: Int, counts: List<Int> }

pub fn of_book(shop: Shop, book_id: Str) -> Tally {
  of(shop.ratings.all_with_key(it => it.book, book_id).map(row => row.value().stars))
}

fn of(ratings: [Stars]) -> Tally {
  total = ratings.size
  sum = ratings.sum(stars => Int(stars))
  Tally {
    total,
    // to the nearest
    average_tenths: if total == 0 { 0 } else { (20 * sum + total) / (2 * total) },
    counts: List.filled_by(5, i => ratings.count(stars => stars == i + 1)),
  }
}

expect of([]) == Tally { total: 0, average_tenths: 0, counts: [0, 0, 0, 0, 0] }
expect of([5, 4, 5]) == Tally { total: 3, average_tenths: 47, counts: [0, 0, 0, 1, 2] }
expect of([1, 1, 2]).average_tenths == 13
