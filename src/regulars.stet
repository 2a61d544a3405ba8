// The other readers, and how each compares with the one who is asking.
import calls
import fields
import extra/text_order
import server/backend { User }
import ./access { Viewer }
import ./catalog { Jacket, jacket }
import ./matching { Match }
import ./reviews { Post }
import ./shop { Shop }
import ./state { State }
import ./taste

// One of the viewer's closest matches.
pub data Kindred { key id: Text, name: Text, percent: Int, overlap: Int, favorites: List<Jacket> }

pub fn kindreds(shop: Shop, me: Viewer, matches: [Match]) -> List<Kindred> {
  proved require every found in matches { matching.is_sound(shop, me, found) }
  claim if succeeds {
    result.map(it => it.id) == matches.map(found => found.reader_id)
  }

  claim if succeeds {
    every it in result { is_true_kindred(shop, me, it) }
  }

  matches.map(found => kindred(shop, me, found))
}

fn kindred(shop: Shop, me: Viewer, found: Match) -> Kindred {
  proved require matching.is_sound(shop, me, found)
  claim if succeeds {
    result.id == found.reader_id and is_true_kindred(shop, me, result)
  }

  favorites = found.pairs.filter(pair => pair.is_favorite()).map(pair => jacket(shop, pair.book_id))
  id = found.reader_id
  Kindred {
    id,
    name: shop.name_of(id),
    percent: found.percent,
    overlap: found.pairs.size,
    favorites,
  }
}

// `percent` is none if they have too few books in common with the viewer.
pub data Regular { key id: Text, name: Text, rating_count: Int, percent: Int? }
pub data Regulars { closest: List<Kindred>, others: List<Regular> }

export query list(user: User, db: State) -> Regulars {
  claim if succeeds {
    shows_closest(db.shop, access.viewer(db, user), result.closest)
  }

  regulars(db.shop, access.viewer(db, user))
}

// Someone is only listed once they've shared a rating.
fn regulars(shop: Shop, me: Viewer) -> Regulars {
  claim if succeeds { shows_closest(shop, me, result.closest) }

  closest = kindreds(shop, me, matching.closest(shop, me))
  percents = Map.of(matching.everyone(shop, me), found => (copy found.reader_id, found.percent))
  var others = shop.names.all().to_list().filter_map(((id, name)) => {
    rating_count = shop.ratings.count_under(id)
    if id == me.id or rating_count == 0 or closest.any(it => it.id == id) { return none }
    Regular { id, name, rating_count, percent: percents.get(id) }
  })

  others.sort_by(it => (-(it.percent else 0), text_order.sort_key(it.name)))
  Regulars { closest, others }
}

pub data CommonBook {
  key id: Text,
  title: Text,
  mine: Int,
  theirs: Int,
  is_favorite: Bool,
  is_private: Bool,
}

pub CommonBook is fields.Fields

pub data Comparison { percent: Int, books: List<CommonBook> }
pub data Profile { name: Text, is_me: Bool, comparison: Comparison?, posts: List<Post> }

export query one(user: User, db: State, id: Text) -> Profile {
  profile(db.shop, access.viewer(db, user), id)
}

fn profile(shop: Shop, me: Viewer, id: Str) -> Profile {
  name = shop.names.get(id) else fail calls.not_found("There's no such regular.")
  var posts = shop.ratings.all().under(id).to_list().map(((key, it)) => reviews.post(shop, key, it))
  posts.sort_by(post => -post.at.ms())
  Profile { name, is_me: id == me.id, comparison: compare(shop, me, id), posts }
}

fn compare(shop: Shop, me: Viewer, id: Str) -> Comparison? {
  found = try matching.compare(shop, me, matching.own_stars(shop, me), id)
  Comparison { percent: found.percent, books: found.pairs.map(pair => common_book(shop, me, pair)) }
}

pub fn common_book(shop: Shop, me: Viewer, pair: taste.Pair) -> CommonBook {
  CommonBook {
    id: pair.book_id,
    title: shop.book(pair.book_id).title,
    mine: pair.mine,
    theirs: pair.theirs,
    is_favorite: pair.is_favorite(),
    is_private: me.notebook.ratings.has(pair.book_id),
  }
}

// ## What's proved of the replies

pub spec fn shows_closest(shop: Shop, me: Viewer, shown: [Kindred]) -> Bool {
  matching.are_closest(shop, me, shown.map(it => it.id))
    and every it in shown { is_true_kindred(shop, me, it) }
}

// The figures are right, and the favorites are just the books that both love, once each.
pub spec fn is_true_kindred(shop: Shop, me: Viewer, it: Kindred) -> Bool {
  it.name == (shop.names.row(it.id) else "")
    and it.percent == matching.likeness(shop, me, it.id)
    and it.overlap == matching.overlap(shop, me, it.id)
    and it.favorites.all_distinct(book => book.id)
    and (every book in it.favorites { both_love(shop, me, it.id, book.id) })
    and every id: Text {
      if both_love(shop, me, it.id, id) {
        any book in it.favorites { book.id == id }
      }
    }
}

spec fn both_love(shop: Shop, me: Viewer, reader_id: Text, book_id: Text) -> Bool {
  (matching.my_stars(shop, me, book_id) else 0) >= 4
    and (matching.shared_stars(shop, reader_id, book_id) else 0) >= 4
}
