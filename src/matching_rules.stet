// Who counts as a match, in terms of the saved rows alone. None of this runs, and it has its own
// copy of each number in NOTES.md.
part of matching

pub spec fn my_stars(shop: Shop, me: Viewer, book_id: Str) -> Stars? {
  if me.notebook.ratings.get(book_id) is some(rating) { return rating.stars }
  shared_stars(shop, me.id, book_id)
}

pub spec fn shared_stars(shop: Shop, reader_id: Str, book_id: Str) -> Stars? {
  shop.ratings.row((reader_id, book_id))?.stars
}

// Whether this has each book that the viewer has rated, once, and no other.
pub spec fn lists_own_stars(shop: Shop, me: Viewer, mine: [(Text, Stars)]) -> Bool {
  mine.all_distinct(own => own.0)
    and (every own in mine { my_stars(shop, me, own.0) == own.1 })
    and every id: Text {
      if my_stars(shop, me, id) is not none {
        any own in mine { own.0 == id }
      }
    }
}

// Whether the viewer has yet to rate three different books.
pub spec fn is_newcomer(shop: Shop, me: Viewer) -> Bool {
  opaque

  not any a: Text {
    any b: Text {
      any c: Text {
        a != b
          and b != c
          and a != c
          and my_stars(shop, me, a) is not none
          and my_stars(shop, me, b) is not none
          and my_stars(shop, me, c) is not none
      }
    }
  }
}

// Whether both readers really gave the book these stars.
pub spec fn is_true_pair(shop: Shop, me: Viewer, reader_id: Str, pair: Pair) -> Bool {
  my_stars(shop, me, pair.book_id) == pair.mine
    and shared_stars(shop, reader_id, pair.book_id) == pair.theirs
}

// Whether this has each book that both have rated, once, and no other.
pub spec fn is_overlap(shop: Shop, me: Viewer, reader_id: Str, pairs: [Pair]) -> Bool {
  pairs.all_distinct(pair => pair.book_id)
    and (every pair in pairs { is_true_pair(shop, me, reader_id, pair) })
    and every id: Text {
      if my_stars(shop, me, id) is not none and shared_stars(shop, reader_id, id) is not none {
        any pair in pairs { pair.book_id == id }
      }
    }
}

// A match is someone else, and rests on at least three different books that both have rated.
pub spec fn is_true_match(shop: Shop, me: Viewer, found: Match) -> Bool {
  opaque

  found.reader_id != me.id
    and not is_newcomer(shop, me)
    and found.pairs.size >= 3
    and found.pairs.size == overlap(shop, me, found.reader_id)
    and found.percent == likeness(shop, me, found.reader_id)
    and is_overlap(shop, me, found.reader_id, found.pairs)
}

// The books that both have rated. `overlap` counts them, and `likeness` is their percentage.
spec fn both_rated(shop: Shop, me: Viewer, reader_id: Str) -> [Pair] {
  shop.ratings.entries().filter_map(row => pair_in(shop, me, reader_id, row))
}

spec fn pair_in(shop: Shop, me: Viewer, reader_id: Str, row: ((Text, Text), Rating)) -> Pair? {
  ((rater_id, book_id), rating) = row
  if rater_id != reader_id { return none }
  Pair { book_id, mine: try my_stars(shop, me, book_id), theirs: rating.stars }
}

pub spec fn overlap(shop: Shop, me: Viewer, reader_id: Str) -> Int {
  opaque
  both_rated(shop, me, reader_id).size
}

pub spec fn likeness(shop: Shop, me: Viewer, reader_id: Str) -> Int {
  opaque
  taste.percent_for(both_rated(shop, me, reader_id))
}

pub spec fn is_comparable(shop: Shop, me: Viewer, reader_id: Str) -> Bool {
  reader_id != me.id and overlap(shop, me, reader_id) >= 3
}

spec fn is_close(shop: Shop, me: Viewer, reader_id: Str) -> Bool {
  shop.names.row(reader_id) is not none
    and is_comparable(shop, me, reader_id)
    and likeness(shop, me, reader_id) >= 65
}

spec fn is_closer(shop: Shop, me: Viewer, one: Str, other: Str) -> Bool {
  likeness(shop, me, one) > likeness(shop, me, other)
    or (likeness(shop, me, one) == likeness(shop, me, other)
      and overlap(shop, me, one) > overlap(shop, me, other))
}

// Whether these are the best eight of those who are close, in order. Someone who is close is only
// left out for eight who are at least as close.
pub spec fn are_closest(shop: Shop, me: Viewer, ids: [Text]) -> Bool {
  ids.size <= 8
    and ids.all_distinct(id => id)
    and (every id in ids { is_close(shop, me, id) })
    and (every i in 0..ids.size {
      every j in 0..i { not is_closer(shop, me, ids[i], ids[j]) }
    })
    and every other: Text {
      if is_close(shop, me, other) and not ids.has(other) {
        ids.size == 8 and every id in ids { not is_closer(shop, me, other, id) }
      }
    }
}

// ## Lemmas

// However the books in common are ordered, they give the same figures.
proof fn overlap_is_unique(shop: Shop, me: Viewer, reader_id: Str, pairs: [Pair]) {
  require is_overlap(shop, me, reader_id, pairs)
  claim pairs.size == overlap(shop, me, reader_id)
  claim taste.percent_for(pairs) == likeness(shop, me, reader_id)

  spec all = both_rated(shop, me, reader_id)
  each_book_once(shop, me, reader_id, shop.ratings.entries())
  prove all.all_distinct(pair => pair.book_id)
  prove is_overlap(shop, me, reader_id, all)
  prove is_permutation(pairs, all)
}

proof fn each_book_once(shop: Shop, me: Viewer, reader_id: Str, rows: [((Text, Text), Rating)]) {
  require rows.all_distinct(row => row.0)
  claim rows.filter_map(row => pair_in(shop, me, reader_id, row)).all_distinct(pair => pair.book_id)
}
