// Finds a reader's closest matches. Their own side has all of their ratings, and the other side has
// only shared ones.
import ../share/taste_limits { max_matches, min_match_percent }
import ./access { Viewer }
import ./shop { Rating, Shop, Stars }
import ./taste { Pair }

// `pairs` has the most telling books first.
pub data Match { reader_id: Text, percent: Int, pairs: List<Pair> }

// Returns the viewer's stars for each book that they've rated, whether shared or private. No rating
// is saved as both, but if one were, it would still count once.
pub fn own_stars(shop: Shop, me: Viewer) -> List<(Text, Stars)> {
  claim lists_own_stars(shop, me, result)
  claim (result.size < 3) == is_newcomer(shop, me)

  only_shared(shop, me) + kept_private(me)
}

fn only_shared(shop: Shop, me: Viewer) -> List<(Text, Stars)> {
  claim result.all_distinct(own => own.0)
  claim every own in result {
    shared_stars(shop, me.id, own.0) == own.1 and not me.notebook.ratings.has(own.0)
  }

  claim every id: Text {
    if shared_stars(shop, me.id, id) is not none and not me.notebook.ratings.has(id) {
      any own in result { own.0 == id }
    }
  }

  rows = shop.ratings.all().under(me.id).to_list()
  prove rows.all_distinct(row => row.0)
  prove every row in rows { row.0.0 == me.id }
  prove every id: Text {
    if shared_stars(shop, me.id, id) is not none {
      any row in rows { row.0 == (me.id, id) }
    }
  }

  shared = rows.filter(((key, _)) => not me.notebook.ratings.has(key.1))
  prove shared.all_distinct(row => row.0)
  prove every row in shared { row.0.0 == me.id }
  prove every row in rows {
    if not me.notebook.ratings.has(row.0.1) {
      any kept in shared { kept.0 == row.0 }
    }
  }

  shared.map(((key, rating)) => (copy key.1, rating.stars))
}

fn kept_private(me: Viewer) -> List<(Text, Stars)> {
  claim result.all_distinct(own => own.0)
  claim every own in result { me.notebook.ratings.get(own.0)?.stars == own.1 }
  claim every id: Text {
    if me.notebook.ratings.has(id) {
      any own in result { own.0 == id }
    }
  }

  me.notebook.ratings.map((book_id, rating) => (copy book_id, rating.stars))
}

fn in_common(shop: Shop, me: Viewer, mine: [(Text, Stars)], reader_id: Str) -> List<Pair> {
  proved require lists_own_stars(shop, me, mine)
  claim is_overlap(shop, me, reader_id, result)

  taste.most_telling_first(mine.filter_map(((book_id, stars)) => {
    theirs = try shop.ratings.get((reader_id, book_id))
    Pair { book_id, mine: stars, theirs: theirs.stars }
  }))
}

// `mine` is the viewer's `own_stars`. Returns none if they have too few books in common.
pub fn compare(shop: Shop, me: Viewer, mine: [(Text, Stars)], reader_id: Str) -> Match? {
  proved require lists_own_stars(shop, me, mine)
  claim (result is not none) == is_comparable(shop, me, reader_id)
  claim if result is some(found) { found.reader_id == reader_id and is_sound(shop, me, found) }

  if reader_id == me.id { return none }
  pairs = in_common(shop, me, mine, reader_id)
  proof overlap_is_unique(shop, me, reader_id, pairs)
  prove if pairs.size >= 3 { not is_newcomer(shop, me) } by {
    prove every i in 0..3 { my_stars(shop, me, pairs[i].book_id) is not none }
    prove pairs[0].book_id != pairs[1].book_id
      and pairs[1].book_id != pairs[2].book_id
      and pairs[0].book_id != pairs[2].book_id
  }

  Match { reader_id, percent: try taste.match_percent(pairs), pairs }
}

// Returns everyone who can be compared with the viewer, the most alike first.
pub fn everyone(shop: Shop, me: Viewer) -> List<Match> {
  claim every found in result {
    is_sound(shop, me, found) and shop.names.row(found.reader_id) is not none
  }

  claim result.all_distinct(found => found.reader_id)
  claim every id: Text {
    if shop.names.row(id) is not none and is_comparable(shop, me, id) {
      any found in result { found.reader_id == id }
    }
  }

  claim every i in 0..result.size {
    every j in 0..i {
      not is_closer(shop, me, result[i].reader_id, result[j].reader_id)
    }
  }

  mine = own_stars(shop, me)
  reader_ids = shop.names.all().keys()
  prove reader_ids.all_distinct(id => id)  // These two steps shorten a long search.
  var compared = reader_ids.filter_map(id => compare(shop, me, mine, id))
  prove compared.all_distinct(found => found.reader_id)  // as above
  compared.sort_by(it => (-it.percent, -it.pairs.size))
  compared
}

pub fn closest(shop: Shop, me: Viewer) -> List<Match> {
  claim every found in result { is_sound(shop, me, found) }
  claim are_closest(shop, me, result.map(found => found.reader_id))
  claim if is_newcomer(shop, me) { result.is_empty() }

  everyone(shop, me).filter(it => it.percent >= min_match_percent).first_items(max_matches)
}

// ## The rules, in terms of the saved rows alone

pub spec fn my_stars(shop: Shop, me: Viewer, book_id: Str) -> Stars? {
  if me.notebook.ratings.get(book_id) is some(rating) { return rating.stars }
  shared_stars(shop, me.id, book_id)
}

pub spec fn shared_stars(shop: Shop, reader_id: Str, book_id: Str) -> Stars? {
  shop.ratings.row((reader_id, book_id))?.stars
}

// Whether this has each book that the viewer has rated, once, and no other.
pub spec fn lists_own_stars(shop: Shop, me: Viewer, mine: [(Text, Stars)]) -> Bool {
  mine.all_distinct(own => own.0)
    and (every own in mine { my_stars(shop, me, own.0) == own.1 })
    and every id: Text {
      if my_stars(shop, me, id) is not none {
        any own in mine { own.0 == id }
      }
    }
}

// Whether the viewer has yet to rate three different books.
pub spec fn is_newcomer(shop: Shop, me: Viewer) -> Bool {
  opaque

  not any a: Text {
    any b: Text {
      any c: Text {
        a != b
          and b != c
          and a != c
          and my_stars(shop, me, a) is not none
          and my_stars(shop, me, b) is not none
          and my_stars(shop, me, c) is not none
      }
    }
  }
}

// Whether both readers really gave the book these stars.
pub spec fn is_true_pair(shop: Shop, me: Viewer, reader_id: Str, pair: Pair) -> Bool {
  my_stars(shop, me, pair.book_id) == pair.mine
    and shared_stars(shop, reader_id, pair.book_id) == pair.theirs
}

// Whether this has each book that both have rated, once, and no other.
pub spec fn is_overlap(shop: Shop, me: Viewer, reader_id: Str, pairs: [Pair]) -> Bool {
  pairs.all_distinct(pair => pair.book_id)
    and (every pair in pairs { is_true_pair(shop, me, reader_id, pair) })
    and every id: Text {
      if my_stars(shop, me, id) is not none and shared_stars(shop, reader_id, id) is not none {
        any pair in pairs { pair.book_id == id }
      }
    }
}

// A match is someone else, and rests on at least three different books that both have rated.
pub spec fn is_sound(shop: Shop, me: Viewer, found: Match) -> Bool {
  opaque

  found.reader_id != me.id
    and not is_newcomer(shop, me)
    and found.pairs.size >= 3
    and found.pairs.size == overlap(shop, me, found.reader_id)
    and found.percent == likeness(shop, me, found.reader_id)
    and is_overlap(shop, me, found.reader_id, found.pairs)
}

spec fn both_rated(shop: Shop, me: Viewer, reader_id: Str) -> [Pair] {
  shop.ratings.entries().filter_map(row => pair_in(shop, me, reader_id, row))
}

spec fn pair_in(shop: Shop, me: Viewer, reader_id: Str, row: ((Text, Text), Rating)) -> Pair? {
  ((rater_id, book_id), rating) = row
  if rater_id != reader_id { return none }
  Pair { book_id, mine: try my_stars(shop, me, book_id), theirs: rating.stars }
}

pub spec fn overlap(shop: Shop, me: Viewer, reader_id: Str) -> Int {
  opaque
  both_rated(shop, me, reader_id).size
}

pub spec fn likeness(shop: Shop, me: Viewer, reader_id: Str) -> Int {
  opaque
  taste.percent_for(both_rated(shop, me, reader_id))
}

pub spec fn is_comparable(shop: Shop, me: Viewer, reader_id: Str) -> Bool {
  reader_id != me.id and overlap(shop, me, reader_id) >= 3
}

spec fn is_close(shop: Shop, me: Viewer, reader_id: Str) -> Bool {
  shop.names.row(reader_id) is not none
    and is_comparable(shop, me, reader_id)
    and likeness(shop, me, reader_id) >= 65
}

spec fn is_closer(shop: Shop, me: Viewer, one: Str, other: Str) -> Bool {
  likeness(shop, me, one) > likeness(shop, me, other)
    or (likeness(shop, me, one) == likeness(shop, me, other)
      and overlap(shop, me, one) > overlap(shop, me, other))
}

// Whether these are the best eight of those who are close, in order. Someone who is close is only
// left out for eight who are at least as close.
pub spec fn are_closest(shop: Shop, me: Viewer, ids: [Text]) -> Bool {
  ids.size <= 8
    and ids.all_distinct(id => id)
    and (every id in ids { is_close(shop, me, id) })
    and (every i in 0..ids.size {
      every j in 0..i { not is_closer(shop, me, ids[i], ids[j]) }
    })
    and every other: Text {
      if is_close(shop, me, other) and not ids.has(other) {
        ids.size == 8 and every id in ids { not is_closer(shop, me, other, id) }
      }
    }
}

proof fn overlap_is_unique(shop: Shop, me: Viewer, reader_id: Str, pairs: [Pair]) {
  require is_overlap(shop, me, reader_id, pairs)
  claim pairs.size == overlap(shop, me, reader_id)
  claim taste.percent_for(pairs) == likeness(shop, me, reader_id)

  spec all = both_rated(shop, me, reader_id)
  prove shop.ratings.entries().all_distinct(row => row.0)
  each_book_once(shop, me, reader_id, shop.ratings.entries())
  prove all.all_distinct(pair => pair.book_id)
  prove is_overlap(shop, me, reader_id, all)
  prove is_permutation(pairs, all)
}

proof fn each_book_once(shop: Shop, me: Viewer, reader_id: Str, rows: [((Text, Text), Rating)]) {
  require rows.all_distinct(row => row.0)
  claim rows.filter_map(row => pair_in(shop, me, reader_id, row)).all_distinct(pair => pair.book_id)

  prove every i in 0..rows.size {
    every j in 0..i {
      if pair_in(shop, me, reader_id, rows[i]) is some(a)
          and pair_in(shop, me, reader_id, rows[j]) is some(b) {
        a.book_id != b.book_id
      }
    }
  }
}
