// The other readers, and how each compares with the one who is asking.
import calls
import fields
import extra/text_order
import server/backend { User }
import ./access { Viewer }
import ./catalog { Jacket, jacket }
import ./matching { Match }
import ./reviews { Post }
import ./shop { Shop }
import ./state { State }
import ./taste

// One of the viewer's closest matches.
pub data Kindred { key id: Text, name: Text, percent: Int, overlap: Int, favorites: List<Jacket> }

pub fn kindreds(shop: Shop, me: Viewer, matches: [Match]) -> List<Kindred> {
  proved require every found in matches { matching.is_true_match(shop, me, found) }
  claim if shop.is_valid() { succeeds }
  claim if succeeds {
    result.map(it => it.id) == matches.map(found => found.reader_id)
  }

  claim if succeeds {
    every it in result { is_true_kindred(shop, me, it) }
  }

  matches.map(found => kindred(shop, me, found))
}

fn kindred(shop: Shop, me: Viewer, found: Match) -> Kindred {
  proved require matching.is_true_match(shop, me, found)
  claim if shop.is_valid() { succeeds }
  claim if succeeds {
    result.id == found.reader_id and is_true_kindred(shop, me, result)
  }

  favorites = found.pairs.filter(pair => pair.is_favorite()).map(pair => jacket(shop, pair.book_id))
  id = found.reader_id
  Kindred {
    id,
    name: shop.name_of(id),
    percent: found.percent,
    overlap: found.pairs.size,
    favorites,
  }
}

// `percent` is none if they have too few books in common with the viewer.
pub data Regular { key id: Text, name: Text, rating_count: Int, percent: Int? }
pub data Regulars { closest: List<Kindred>, others: List<Regular> }

export query list(user: User, db: State) -> Regulars {
  claim if db.shop.is_valid() { succeeds }
  claim if succeeds { is_true_list(db.shop, access.viewer(db, user), result) }

  regulars(db.shop, access.viewer(db, user))
}

// Someone is only listed once they've shared a rating.
fn regulars(shop: Shop, me: Viewer) -> Regulars {
  claim if shop.is_valid() { succeeds }
  claim if succeeds { is_true_list(shop, me, result) }

  closest = kindreds(shop, me, matching.closest(shop, me))
  percents = percents_by_reader(shop, me)
  var others = shop.names.all().to_list().filter_map(((id, name)) => {
    rating_count = shop.ratings.count_under(id)
    if id == me.id or rating_count == 0 or closest.any(it => it.id == id) { return none }
    Regular { id, name, rating_count, percent: percents.get(id) }
  })

  others.sort_by(it => (-(it.percent else 0), text_order.sort_key(it.name)))
  Regulars { closest, others }
}

fn percents_by_reader(shop: Shop, me: Viewer) -> Map<Text, Int> {
  claim every id: Text {
    if shop.names.row(id) is not none { is_true_percent(shop, me, id, result.get(id)) }
  }

  Map.of(matching.everyone(shop, me), found => (copy found.reader_id, found.percent))
}

pub data CommonBook {
  key id: Text,
  title: Text,
  mine: Int,
  theirs: Int,
  is_favorite: Bool,
  is_private: Bool,
}

pub CommonBook is fields.Fields

pub data Comparison { percent: Int, books: List<CommonBook> }
pub data Profile { name: Text, is_me: Bool, comparison: Comparison?, posts: List<Post> }

export query one(user: User, db: State, id: Text) -> Profile {
  claim if succeeds {
    is_true_comparison(db.shop, access.viewer(db, user), id, result.comparison)
  }

  profile(db.shop, access.viewer(db, user), id)
}

fn profile(shop: Shop, me: Viewer, id: Str) -> Profile {
  claim if succeeds { is_true_comparison(shop, me, id, result.comparison) }

  name = shop.names.get(id) else fail calls.not_found("There's no such regular.")
  var posts = shop.ratings.all().under(id).to_list().map(((key, it)) => reviews.post(shop, key, it))
  posts.sort_by(post => -post.at.ms())
  Profile { name, is_me: id == me.id, comparison: compare(shop, me, id), posts }
}

fn compare(shop: Shop, me: Viewer, id: Str) -> Comparison? {
  claim if succeeds { is_true_comparison(shop, me, id, result) }

  found = try matching.compare(shop, me, matching.own_stars(shop, me), id)
  Comparison { percent: found.percent, books: found.pairs.map(pair => common_book(shop, me, pair)) }
}

pub fn common_book(shop: Shop, me: Viewer, pair: taste.Pair) -> CommonBook {
  CommonBook {
    id: pair.book_id,
    title: shop.book(pair.book_id).title,
    mine: pair.mine,
    theirs: pair.theirs,
    is_favorite: pair.is_favorite(),
    is_private: me.notebook.ratings.has(pair.book_id),
  }
}

// ## What's proved of the replies

spec fn is_true_list(shop: Shop, me: Viewer, reply: Regulars) -> Bool {
  shows_closest(shop, me, reply.closest)
    and every it in reply.others { is_true_percent(shop, me, it.id, it.percent) }
}

// There's a percentage just when they have three different books in common.
spec fn is_true_percent(shop: Shop, me: Viewer, reader_id: Str, shown: Int?) -> Bool {
  percent = shown else return not matching.is_comparable(shop, me, reader_id)
  matching.is_comparable(shop, me, reader_id) and percent == matching.likeness(shop, me, reader_id)
}

spec fn is_true_comparison(shop: Shop, me: Viewer, reader_id: Str, shown: Comparison?) -> Bool {
  is_true_percent(shop, me, reader_id, shown?.percent)
    and if shown is some(it) {
      it.books.size == matching.overlap(shop, me, reader_id)
        and are_in_common(shop, me, reader_id, it.books)
    }
}

// They're different books, and both readers gave each of them the stars that are shown.
pub spec fn are_in_common(shop: Shop, me: Viewer, reader_id: Str, books: [CommonBook]) -> Bool {
  books.all_distinct(book => book.id) and every book in books {
    matching.my_stars(shop, me, book.id) == book.mine
      and matching.shared_stars(shop, reader_id, book.id) == book.theirs
      and book.is_favorite == (book.mine >= 4 and book.theirs >= 4)
  }
}

pub spec fn shows_closest(shop: Shop, me: Viewer, shown: [Kindred]) -> Bool {
  matching.are_closest(shop, me, shown.map(it => it.id))
    and every it in shown { is_true_kindred(shop, me, it) }
}

// The figures are right, and the favorites are just the books that both love, once each.
pub spec fn is_true_kindred(shop: Shop, me: Viewer, it: Kindred) -> Bool {
  it.name == (shop.names.row(it.id) else "")
    and it.percent == matching.likeness(shop, me, it.id)
    and it.overlap == matching.overlap(shop, me, it.id)
    and it.favorites.all_distinct(book => book.id)
    and (every book in it.favorites { both_love(shop, me, it.id, book.id) })
    and every id: Text {
      if both_love(shop, me, it.id, id) {
        any book in it.favorites { book.id == id }
      }
    }
}

spec fn both_love(shop: Shop, me: Viewer, reader_id: Text, book_id: Text) -> Bool {
  (matching.my_stars(shop, me, book_id) else 0) >= 4
    and (matching.shared_stars(shop, reader_id, book_id) else 0) >= 4
}
