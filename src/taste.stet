// How alike two readers are, going by the books that they've both rated.
import ../share/taste_limits { loved_stars, min_overlap }
import ./shop { Stars }

// A book that both have rated.
pub data Pair { book_id: Text, mine: Stars, theirs: Stars }

pub fn Pair.gap(self) -> Int { (@mine - @theirs).abs() }

pub fn Pair.is_favorite(self) -> Bool {
  claim result == (@mine >= 4 and @theirs >= 4)

  min(@mine, @theirs) >= loved_stars
}

table points(gap: Int) -> Int {
  0    => 100
  1    => 75
  2    => 25
  else => 0
}

// Every comparison starts out with this many middling books, so that agreeing on twenty counts for
// more than agreeing on three.
const doubt_books = 2
const doubt_points = 50

// Returns how alike they are, out of 100, or none if they have too few books in common to tell.
pub fn match_percent(pairs: [Pair]) -> Int? {
  claim (result is none) == (pairs.size < 3)
  claim if result is some(percent) { percent == percent_for(pairs) and 0 <= percent < 100 }

  if pairs.size < min_overlap { return none }
  (pairs.sum(pair => points(pair.gap())) + doubt_books * doubt_points) / (pairs.size + doubt_books)
}

// Puts first the books that say most about a shared taste: favorites, and then the closest calls.
pub fn most_telling_first(pairs: [Pair]) -> List<Pair> {
  claim is_permutation(result, pairs)

  pairs.sorted_by(
    pair => (not pair.is_favorite(), pair.gap(), -pair.mine - pair.theirs, pair.book_id[..])
  )
}

// The rule as NOTES.md gives it, with its own copy of each number.
pub spec fn percent_for(pairs: [Pair]) -> Int {
  (pairs.sum(points_for) + 2 * 50) / (pairs.size + 2)
}

spec fn points_for(pair: Pair) -> Int {
  if pair.mine == pair.theirs { return 100 }
  if pair.mine == pair.theirs + 1 or pair.theirs == pair.mine + 1 { return 75 }
  if pair.mine == pair.theirs + 2 or pair.theirs == pair.mine + 2 { 25 } else { 0 }
}
