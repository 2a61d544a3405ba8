// Finds a reader's closest matches. Their own side has all of their ratings, and the other side has
// only shared ones.
import ../share/taste_limits { max_matches, min_match_percent }
import ./access { Viewer }
import ./shop { Shop, Stars }
import ./taste { Pair }

// `pairs` has the most telling books first.
pub data Match { reader_id: Text, percent: Int, pairs: List<Pair> }

// Returns the viewer's stars for each book that they've rated, whether shared or private.
pub fn own_stars(shop: Shop, me: Viewer) -> List<(Text, Stars)> {
  claim every own in result { has_given(shop, me, own.0, own.1) }

  shared =
    shop.ratings.all().under(me.id).to_list().map(((key, rating)) => (copy key.1, rating.stars))
  shared + me.notebook.ratings.map((book_id, rating) => (copy book_id, rating.stars))
}

pub spec fn has_given(shop: Shop, me: Viewer, book_id: Text, stars: Int) -> Bool {
  shop.ratings.row((me.id, book_id))?.stars == stars
    or me.notebook.ratings.get(book_id)?.stars == stars
}

// Whether both readers really gave the book these stars.
pub spec fn is_true_pair(shop: Shop, me: Viewer, reader_id: Text, pair: Pair) -> Bool {
  has_given(shop, me, pair.book_id, pair.mine)
    and shop.ratings.row((reader_id, pair.book_id))?.stars == pair.theirs
}

fn in_common(shop: Shop, mine: [(Text, Stars)], reader_id: Str) -> List<Pair> {
  taste.most_telling_first(mine.filter_map(((book_id, stars)) => {
    theirs = try shop.ratings.get((reader_id, book_id))
    Pair { book_id, mine: stars, theirs: theirs.stars }
  }))
}

// `mine` is the viewer's `own_stars`. Returns none if they have too few books in common.
pub fn compare(shop: Shop, me: Viewer, mine: [(Text, Stars)], reader_id: Str) -> Match? {
  if reader_id == me.id { return none }
  pairs = in_common(shop, mine, reader_id)
  Match { reader_id, percent: try taste.match_percent(pairs), pairs }
}

// Returns everyone who can be compared with the viewer, the most alike first.
pub fn everyone(shop: Shop, me: Viewer) -> List<Match> {
  claim every found in result { is_sound(shop, me, found) }

  mine = own_stars(shop, me)
  var compared = shop.names.all().keys().filter_map(id => compare(shop, me, mine, id))
  compared.sort_by(it => (-it.percent, -it.pairs.size))
  compared
}

pub fn closest(shop: Shop, me: Viewer) -> List<Match> {
  claim every found in result { is_sound(shop, me, found) }

  everyone(shop, me).filter(it => it.percent >= min_match_percent).first_items(max_matches)
}

// A match is someone else, and rests on at least three books that both have rated.
pub spec fn is_sound(shop: Shop, me: Viewer, found: Match) -> Bool {
  found.reader_id != me.id
    and found.pairs.size >= 3
    and every pair in found.pairs { is_true_pair(shop, me, found.reader_id, pair) }
}
