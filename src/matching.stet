// Finds a reader's closest matches. Their own side has all of their ratings, and the other side has
// only shared ones. matching_rules.stet has the terms that the claims use.
part matching_rules

import ../share/taste_limits { max_matches, min_match_percent }
import ./access { Viewer }
import ./shop { Rating, Shop, Stars }
import ./taste { Pair }

// `pairs` has the most telling books first.
pub data Match { reader_id: Text, percent: Int, pairs: List<Pair> }

// Returns the viewer's stars for each book that they've rated, whether shared or private. No rating
// is saved as both, but if one were, it would still count once.
pub fn own_stars(shop: Shop, me: Viewer) -> List<(Text, Stars)> {
  claim lists_own_stars(shop, me, result)
  claim (result.size < 3) == is_newcomer(shop, me)

  only_shared(shop, me) + kept_private(me)
}

fn only_shared(shop: Shop, me: Viewer) -> List<(Text, Stars)> {
  claim result.all_distinct(own => own.0)
  claim every own in result {
    shared_stars(shop, me.id, own.0) == own.1 and not me.notebook.ratings.has(own.0)
  }

  claim every id: Text {
    if shared_stars(shop, me.id, id) is not none and not me.notebook.ratings.has(id) {
      any own in result { own.0 == id }
    }
  }

  rows = shop.ratings.all().under(me.id).to_list()
  prove every row in rows { row.0.0 == me.id }
  prove every id: Text {
    if shared_stars(shop, me.id, id) is not none {
      any row in rows { row.0 == (me.id, id) }
    }
  }

  shared = rows.filter(((key, _)) => not me.notebook.ratings.has(key.1))

  shared.map(((key, rating)) => (copy key.1, rating.stars))
}

fn kept_private(me: Viewer) -> List<(Text, Stars)> {
  claim result.all_distinct(own => own.0)
  claim every own in result { me.notebook.ratings.get(own.0)?.stars == own.1 }
  claim every id: Text {
    if me.notebook.ratings.has(id) {
      any own in result { own.0 == id }
    }
  }

  me.notebook.ratings.map((book_id, rating) => (copy book_id, rating.stars))
}

fn in_common(shop: Shop, me: Viewer, mine: [(Text, Stars)], reader_id: Str) -> List<Pair> {
  proved require lists_own_stars(shop, me, mine)
  claim is_overlap(shop, me, reader_id, result)

  taste.most_telling_first(mine.filter_map(((book_id, stars)) => {
    theirs = try shop.ratings.get((reader_id, book_id))
    Pair { book_id, mine: stars, theirs: theirs.stars }
  }))
}

// `mine` is the viewer's `own_stars`. Returns none if they have too few books in common.
pub fn compare(shop: Shop, me: Viewer, mine: [(Text, Stars)], reader_id: Str) -> Match? {
  proved require lists_own_stars(shop, me, mine)
  claim (result is not none) == is_comparable(shop, me, reader_id)
  claim if result is some(found) {
    found.reader_id == reader_id and is_true_match(shop, me, found)
  }

  if reader_id == me.id { return none }
  pairs = in_common(shop, me, mine, reader_id)
  proof overlap_is_unique(shop, me, reader_id, pairs)
  prove if pairs.size >= 3 { not is_newcomer(shop, me) } by {
    prove every i in 0..3 { my_stars(shop, me, pairs[i].book_id) is not none }
  }

  Match { reader_id, percent: try taste.match_percent(pairs), pairs }
}

// Returns everyone who can be compared with the viewer, the most alike first.
pub fn everyone(shop: Shop, me: Viewer) -> List<Match> {
  claim every found in result {
    is_true_match(shop, me, found) and shop.names.row(found.reader_id) is not none
  }

  claim result.all_distinct(found => found.reader_id)
  claim every id: Text {
    if shop.names.row(id) is not none and is_comparable(shop, me, id) {
      any found in result { found.reader_id == id }
    }
  }

  claim every i in 0..result.size {
    every j in 0..i {
      not is_closer(shop, me, result[i].reader_id, result[j].reader_id)
    }
  }

  mine = own_stars(shop, me)
  reader_ids = shop.names.all().keys()
  prove reader_ids.all_distinct(id => id)  // The steps in this function shorten a long search.
  var compared = reader_ids.filter_map(id => compare(shop, me, mine, id))
  prove compared.all_distinct(found => found.reader_id)
  prove every id in reader_ids {
    if is_comparable(shop, me, id) {
      any found in compared { found.reader_id == id }
    }
  }

  compared.sort_by(it => (-it.percent, -it.pairs.size))
  prove every found in compared {
    found.percent == likeness(shop, me, found.reader_id)
      and found.pairs.size == overlap(shop, me, found.reader_id)
  }

  compared
}

pub fn closest(shop: Shop, me: Viewer) -> List<Match> {
  claim every found in result { is_true_match(shop, me, found) }
  claim are_closest(shop, me, result.map(found => found.reader_id))
  claim if is_newcomer(shop, me) { result.is_empty() }

  everyone(shop, me).filter(it => it.percent >= min_match_percent).first_items(max_matches)
}
