// Works out Ann's first screen in the plainest way, from the words of NOTES.md, and compares it
// with the real one in generated shops. It shares no code with it.
import random
import ./disabled_accounts
import ./for_you { ForYou, first_screen }
import ./helpers/sample { add_book, add_mark, add_pick, add_rating, add_reader, add_saga, withdraw }
import ./shop { Stars }
import ./state { State }

const reader_count = 14

// These hold books' numbers, in reading order.
const sagas: List<List<Int>> = [[3, 1, 2, 0], [7, 8, 6]]

// Ann is reader 0. Each row of `stars` is a reader's, and has 0 for a book that they haven't rated.
// `picks` has the newest first. `passed` and `wanted` are Ann's. For each book, `authors` has its
// author's number, and `days` has when it was rated.
data World {
  book_count: Int,
  stars: List<List<Int>>,
  is_private: List<List<Bool>>,
  disabled: List<Int>,
  withdrawn: List<Int>,
  picks: List<Int>,
  passed: List<Int>,
  wanted: List<Int>,
  authors: List<Int>,
  days: List<Int>,
}

// Everyone's stars are near each book's own merit, so that there are plenty of matches. A small
// shop has ties and small overlaps, and a large one has more to recommend than fits.
fn random_world(seed: Int) -> World {
  var rng = random.new(seed)
  book_count = [14, 60][rng.below(2)]
  books = List.filled_by(book_count, book => book)
  merit = books.map(_ => 2 + rng.below(4))
  anns_share = [5, 20, 40, 60][rng.below(4)]
  stars = List.filled_by(reader_count, reader => {
    share = if reader == 0 { anns_share } else { 60 }
    merit.map(it => if rng.below(100) < share { (it + rng.below(3) - 1).clamp(1, 5) } else { 0 })
  })

  is_private = List.filled_by(reader_count, _ => books.map(_ => rng.below(6) == 0))
  withdrawn = books.filter(_ => rng.below(8) == 0)
  var picks = books.filter(book => not withdrawn.has(book) and rng.below(3) == 0)
  rng.shuffle(edit picks)
  passed = books.filter(book => stars[0][book] == 0 and rng.below(10) == 0)
  wanted = books.filter(book => stars[0][book] == 0 and not passed.has(book) and rng.below(10) == 0)
  disabled = List.filled_by(reader_count, it => it).filter(it => it != 0 and rng.below(8) == 0)
  author_count = book_count / [3, 5][rng.below(2)]
  (authors, days) = (books.map(_ => rng.below(author_count)), books.map(_ => rng.below(4)))
  World { book_count, stars, is_private, disabled, withdrawn, picks, passed, wanted, authors, days }
}

fn id(number: Int) -> Text { number.zero_pad(2) }

fn World.saved(self) -> State {
  var db = State {}
  for book, author in @authors {
    add_book(edit db, id(book), author: "{["O'Day", "O’DAY "][book % 2]} {author}")
  }

  for i, saga in sagas { add_saga(edit db, id(i), saga.map(book => id(book))) }
  for reader, row in @stars {
    add_reader(edit db, id(reader), "")
    for book, stars in row {
      if stars == 0 { continue }
      (at, is_private) = (Moment.epoch() + 24h * @days[book], @is_private[reader][book])
      add_rating(edit db, id(reader), id(book), Stars(stars), at, is_private)
    }
  }

  for reader in @disabled { disabled_accounts.set_ratings_aside(edit db, id(reader)) }
  for book in @withdrawn { withdraw(edit db, id(book)) }
  for age, book in @picks {
    add_pick(edit db, id(book), Moment.epoch() + 1h * (100 - age))
  }

  for book in @passed { add_mark(edit db, id(0), id(book), :passed) }
  for book in @wanted { add_mark(edit db, id(0), id(book), :wanted) }
  db
}

// ## The model

data Neighbor { reader: Int, percent: Int, overlap: Int, favorites: List<Int> }
data Fan { reader: Int, percent: Int, stars: Int }
data Choice { book: Int, fans: List<Fan> }
data Picked { book: Int, picked: Int }
data ByAuthor { book: Int, loved: Int, stars: Int, sequel: Int? }

data Screen {
  rated_count: Int,
  closest: List<Neighbor>,
  choices: List<Choice>,
  picks: List<Picked>,
  by_authors: List<ByAuthor> = [],
}

fn World.shared(self, reader: Int, book: Int) -> Int {
  if @is_private[reader][book] or @disabled.has(reader) { 0 } else { @stars[reader][book] }
}

// Returns everyone who is close enough, the closest first.
fn World.neighbors(self) -> List<Neighbor> {
  var found = List<Neighbor>()
  for reader in 1..reader_count {
    var points = 100, overlap = 0, favorites = List<Int>()
    for book, mine in @stars[0] {
      theirs = @shared(reader, book)
      if mine == 0 or theirs == 0 { continue }
      points += [100, 75, 25, 0, 0][(mine - theirs).abs()]
      overlap += 1
      if mine >= 4 and theirs >= 4 { favorites.push(book) }
    }

    percent = points / (overlap + 2)
    if overlap >= 3 and percent >= 65 {
      found.push(Neighbor { reader, percent, overlap, favorites })
    }
  }

  found.sorted_by(it => (-it.percent, -it.overlap, it.reader))
}

fn World.replacement(self, book: Int) -> Int? {
  if @stars[0][book] > 0 { return none }
  saga = sagas.first_where(it => it.has(book)) else [book]
  first = try saga.first_where(it => @stars[0][it] == 0)
  if @passed.has(first) or @withdrawn.has(first) { none } else { first }
}

// Returns every book that a match loved, or that replaces one, the best first.
fn World.choices(self, closest: [Neighbor]) -> List<Choice> {
  var scored = List<(Int, Choice)>()
  for book in 0..@book_count {
    replaced = List.filled_by(@book_count, other => other).filter(it => @replacement(it) == book)
    var score = 0, fans = List<Fan>()
    for Neighbor { reader, percent, .. } in closest {
      own = @shared(reader, book)
      best = replaced.map(other => @shared(reader, other)).max() else 0
      if best >= 4 {
        stars = if own >= 4 { own } else { best }
        fans.push(Fan { reader, percent, stars })
        score += percent * (stars - 3)
      }

      if own == 1 or own == 2 { score -= percent * (3 - own) }
    }

    if not fans.is_empty() { scored.push((score, Choice { book, fans })) }
  }

  scored.sorted_by(it => (-it.0, it.1.book)).map(it => copy it.1)
}

// A book is offered for its own pick, or else for the newest pick that it replaces.
fn World.offered_picks(self) -> List<Picked> {
  @picks.filter_map(picked => {
    book = try @replacement(picked)
    source = if @picks.has(book) {
      book
    } else {
      try @picks.first_where(it => @replacement(it) == book)
    }

    if source == picked { Picked { book, picked } } else { none }
  })
}

// Returns a book for each author that Ann loved and who has one to offer, however many there are.
fn World.by_authors(self, above: [Int]) -> List<ByAuthor> {
  books = List.filled_by(@book_count, book => book)
  if @stars[0].count(stars => stars > 0) < 3 { return [] }
  all_loved =
    books.filter(it => @stars[0][it] >= 4).sorted_by(it => (-@stars[0][it], -@days[it], it))
  most_loved = books.filter(it => not @withdrawn.has(it)).sorted_by(it => (-@fan_count(it), it))
  var found = List<ByAuthor>()
  for loved in all_loved {
    author = @authors[loved]
    if all_loved.first_where(it => @authors[it] == author) != loved { continue }
    theirs = most_loved.first_where(it => {
      @authors[it] == author
        and @replacement(it) is some(book)
        and not above.has(book)
        and not found.any(card => card.book == book)
    }) else continue

    book = @replacement(theirs) else never
    sequel: Int? = if @authors[book] == author { none } else { theirs }
    found.push(ByAuthor { book, loved, stars: @stars[0][loved], sequel })
  }

  found
}

fn World.fan_count(self, book: Int) -> Int {
  List.filled_by(reader_count, reader => @shared(reader, book)).count(stars => stars >= 4)
}

fn Screen.above(self) -> List<Int> { @choices.map(it => it.book) + @picks.map(it => it.book) }

fn World.screen(self) -> Screen {
  closest = @neighbors().first_items(8)
  choices = @choices(closest).first_items(20)
  picks: List<Picked> = if choices.is_empty() { @offered_picks() } else { [] }
  top = Screen { rated_count: @stars[0].count(stars => stars > 0), closest, choices, picks }
  Screen { ..top, by_authors: @by_authors(top.above()).first_items(6) }
}

// ## The comparison

fn number(text: Str) -> Int { text.to_int() else never }

fn screen_of(reply: ForYou) -> Screen {
  closest = reply.closest.map(it => Neighbor {
    reader: number(it.id),
    percent: it.percent,
    overlap: it.overlap,
    favorites: it.favorites.map(book => number(book.id)).sorted(),
  })

  choices = reply.recommendations.map(it => Choice {
    book: number(it.offer.book.id),
    fans: it.reasons.map(given => Fan {
      reader: number(given.reader_id),
      percent: given.percent,
      stars: given.stars,
    }),
  })

  picks =
    reply.picks.map(it => Picked { book: number(it.offer.book.id), picked: number(it.picked.id) })
  by_authors = reply.by_authors.map(it => ByAuthor {
    book: number(it.offer.book.id),
    loved: number(it.loved.id),
    stars: it.stars,
    sequel: it.sequel.map(book => number(book.id)),
  })

  Screen { rated_count: reply.rated_count, closest, choices, picks, by_authors }
}

test "the first screen is that of the plain model" (seed: u32) {
  world = random_world(seed)
  expect screen_of(first_screen(world.saved(), id(0))) == world.screen()
}

// Drawn seeds could miss a case, and the test above would pass without saying so.
test "the plain model agrees in shops that reach every limit and exception" {
  worlds = List.filled_by(60, seed => random_world(seed))
  for world in worlds {
    expect screen_of(first_screen(world.saved(), id(0))) == world.screen()
  }

  expect worlds.any(it => it.neighbors().size > 8)
  expect worlds.any(it => it.choices(it.screen().closest).size > 20)
  expect worlds.any(it => it.screen() != World { ..it, disabled: [] }.screen())
  expect worlds.any(it => it.is_loved(it.withdrawn))
  expect worlds.any(it => it.is_loved(it.held_back()))
  expect worlds.any(
    it => it.is_loved(it.withdrawn.filter(book => it.replacement(book) is not none))
  )
  expect worlds.any(it => it.picks.any(book => it.held_back().has(book)))
  expect worlds.any(it => it.is_loved(it.passed))
  expect worlds.any(it => it.is_loved(it.wanted))
  expect worlds.any(it => it.by_authors(it.screen().above()).size > 6)
  expect worlds.any(it => it.screen().by_authors.any(card => it.is_private[0][card.loved]))
  expect worlds.any(it => it.screen().by_authors.any(card => it.wanted.has(card.book)))

  screens = worlds.map(it => it.screen())
  expect screens.any(it => it.rated_count < 3 and not it.picks.is_empty())
  expect screens.any(it => it.rated_count >= 3 and not it.picks.is_empty())
  expect screens.any(it => it.picks.any(pick => pick.book != pick.picked))
  expect screens.any(it => not it.picks.is_empty() and not it.by_authors.is_empty())
  expect screens.any(it => it.by_authors.any(card => card.sequel is not none))
}

// Whether one of Ann's closest matches loved any of these books that she hasn't rated.
fn World.is_loved(self, books: [Int]) -> Bool {
  @screen().closest
    .any(it => books.any(book => @stars[0][book] == 0 and @shared(it.reader, book) >= 4))
}

// Returns the listed books of each series whose next book for Ann is withdrawn.
fn World.held_back(self) -> List<Int> {
  sagas
    .filter(
      saga => saga.first_where(it => @stars[0][it] == 0) is some(next) and @withdrawn.has(next)
    )
    .flat_map(saga => saga.filter(it => not @withdrawn.has(it)))
}
