// Works out Ann's recommendations in the plainest way, from the words of NOTES.md, and compares
// them with the real ones in generated shops. It shares no code with them.
import random
import ./access { viewer_with_id }
import ./for_you { recommended_ids }
import ./sample { add_book, add_reader, add_saga, pass_on }
import ./state { State }

const book_count = 14
const reader_count = 14

// These hold books' numbers, in reading order.
const sagas: List<List<Int>> = [[3, 1, 2, 0], [7, 8, 6]]

// Ann is reader 0. Each row of `stars` is a reader's, and has 0 for a book that they haven't rated.
data World { stars: List<List<Int>>, is_private: List<List<Bool>>, passed: Int }

// Everyone's stars are near each book's own merit, so that there are plenty of matches.
fn random_world(seed: Int) -> World {
  var rng = random.new(seed)
  merit = List.filled_by(book_count, _ => 2 + rng.below(4))
  stars = List.filled_by(reader_count, _ => {
    merit.map(it => if rng.below(5) < 2 { 0 } else { (it + rng.below(3) - 1).clamp(1, 5) })
  })

  is_private = List.filled_by(reader_count, _ => List.filled_by(book_count, _ => rng.below(6) == 0))
  World { stars, is_private, passed: rng.below(book_count) }
}

fn id(number: Int) -> Text { number.zero_pad(2) }

fn World.saved(self) -> State {
  var db = State {}
  for book in 0..book_count { add_book(edit db, id(book)) }
  for i, saga in sagas { add_saga(edit db, id(i), saga.map(book => id(book))) }
  for reader, row in @stars {
    var ratings = ""
    for book, stars in row {
      if stars > 0 {
        ratings += "{id(book)} {stars} {if @is_private[reader][book] { "private" } else { "" }},"
      }
    }

    add_reader(edit db, id(reader), ratings)
  }

  pass_on(edit db, id(0), id(@passed))
  db
}

fn World.shared(self, reader: Int, book: Int) -> Int {
  if @is_private[reader][book] { 0 } else { @stars[reader][book] }
}

// Returns each one's percentage, overlap and number.
fn World.closest(self) -> List<(Int, Int, Int)> {
  var found = List<(Int, Int, Int)>()
  for reader in 1..reader_count {
    var points = 100, overlap = 0
    for book, mine in @stars[0] {
      if mine == 0 or @shared(reader, book) == 0 { continue }
      points += [100, 75, 25, 0, 0][(mine - @shared(reader, book)).abs()]
      overlap += 1
    }

    percent = points / (overlap + 2)
    if overlap >= 3 and percent >= 65 { found.push((percent, overlap, reader)) }
  }

  found.sorted_by(it => (-it.0, -it.1, it.2)).first_items(8)
}

fn World.replacement(self, book: Int) -> Int? {
  if @stars[0][book] > 0 { return none }
  saga = sagas.first_where(it => it.has(book)) else return book
  saga.first_where(it => @stars[0][it] == 0)
}

// Returns none if no match loved the book, or one that it replaces.
fn World.score(self, book: Int) -> Int? {
  var score = 0, has_fan = false
  for (percent, _, reader) in @closest() {
    own = @shared(reader, book)
    var best = 0
    for other in 0..book_count {
      if @replacement(other) == book { best = max(best, @shared(reader, other)) }
    }

    if best >= 4 {
      has_fan = true
      score += percent * ((if own >= 4 { own } else { best }) - 3)
    }

    if own == 1 or own == 2 { score -= percent * (3 - own) }
  }

  if has_fan { score } else { none }
}

test "the recommendations are those of the plain model" (seed: u32) {
  world = random_world(seed)
  var scored = List<(Int, Text)>()
  for book in 0..book_count {
    if book != world.passed and world.score(book) is some(score) { scored.push((-score, id(book))) }
  }

  db = world.saved()
  expect recommended_ids(db.shop, viewer_with_id(db, id(0))) == scored.sorted().map(it => copy it.1)
}
