// The other readers, and how each compares with the one who is asking.
import calls
import fields
import extra/text_order
import server/backend { User }
import ./access { Viewer }
import ./catalog { Jacket, jacket }
import ./matching { Match }
import ./reviews { Post }
import ./shop { Shop }
import ./state { State }
import ./taste

// One of the viewer's closest matches.
pub data Kindred { key id: Text, name: Text, percent: Int, overlap: Int, favorites: List<Jacket> }

pub fn kindred(shop: Shop, found: Match) -> Kindred {
  favorites = found.pairs.filter(pair => pair.is_favorite()).map(pair => jacket(shop, pair.book_id))
  id = found.reader_id
  Kindred {
    id,
    name: shop.name_of(id),
    percent: found.percent,
    overlap: found.pairs.size,
    favorites,
  }
}

// `percent` is none if they have too few books in common with the viewer.
pub data Regular { key id: Text, name: Text, rating_count: Int, percent: Int? }
pub data Regulars { closest: List<Kindred>, others: List<Regular> }

export query list(user: User, db: State) -> Regulars { regulars(db.shop, access.viewer(db, user)) }

// Someone is only listed once they've shared a rating.
fn regulars(shop: Shop, me: Viewer) -> Regulars {
  closest = matching.closest(shop, me).map(found => kindred(shop, found))
  percents = Map.of(matching.everyone(shop, me), found => (copy found.reader_id, found.percent))
  var others = shop.names.all().to_list().filter_map(((id, name)) => {
    rating_count = shop.ratings.count_under(id)
    if id == me.id or rating_count == 0 or closest.any(it => it.id == id) { return none }
    Regular { id, name, rating_count, percent: percents.get(id) }
  })

  others.sort_by(it => (-(it.percent else 0), text_order.sort_key(it.name)))
  Regulars { closest, others }
}

pub data CommonBook {
  key id: Text,
  title: Text,
  mine: Int,
  theirs: Int,
  is_favorite: Bool,
  is_private: Bool,
}

pub CommonBook is fields.Fields

pub data Comparison { percent: Int, books: List<CommonBook> }
pub data Profile { name: Text, is_me: Bool, comparison: Comparison?, posts: List<Post> }

export query one(user: User, db: State, id: Text) -> Profile {
  profile(db.shop, access.viewer(db, user), id)
}

fn profile(shop: Shop, me: Viewer, id: Str) -> Profile {
  name = shop.names.get(id) else fail calls.not_found("There's no such regular.")
  var posts = shop.ratings.all().under(id).to_list().map(((key, it)) => reviews.post(shop, key, it))
  posts.sort_by(post => -post.at.ms())
  Profile { name, is_me: id == me.id, comparison: compare(shop, me, id), posts }
}

fn compare(shop: Shop, me: Viewer, id: Str) -> Comparison? {
  found = try matching.compare(shop, me, matching.own_stars(shop, me), id)
  Comparison { percent: found.percent, books: found.pairs.map(pair => common_book(shop, me, pair)) }
}

pub fn common_book(shop: Shop, me: Viewer, pair: taste.Pair) -> CommonBook {
  CommonBook {
    id: pair.book_id,
    title: shop.book(pair.book_id).title,
    mine: pair.mine,
    theirs: pair.theirs,
    is_favorite: pair.is_favorite(),
    is_private: me.notebook.ratings.has(pair.book_id),
  }
}
