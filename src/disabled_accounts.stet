// While an account is disabled, its shared ratings are kept out of the shop. Replies are made from
// the shop, so none of them has to know who is disabled.
import server/rules
import server/store
import ./access
import ./shop { Rating, Shop }
import ./state { database, State }

// By reader and book. The table is private to this file, so that no query can show it.
pub type SetAside { ratings: store.Table<(Text, Text), Rating> = store.Table() }

pub SetAside is store.Tables

pub fn SetAside.new() -> SetAside { SetAside {} }

// The shop is then just as it would be if they had rated nothing.
pub fn set_ratings_aside(edit db: State, reader_id: Str) {
  claim identical(db.shop, Shop { ..(old db).shop, ratings: db.shop.ratings })
  claim every key: (Text, Text) {
    db.shop.ratings.row(key)
      == if key.0 == reader_id { none } else { (old db).shop.ratings.row(key) }
  }

  move(edit db.shop.ratings, edit db.set_aside.ratings, reader_id)
}

pub fn bring_ratings_back(edit db: State, reader_id: Str) {
  claim every key: (Text, Text) {
    if key.0 == reader_id and (old db).set_aside.ratings.row(key) is some(rating) {
      db.shop.ratings.row(key) == rating
    }
  }

  keys = db.set_aside.ratings.all().under(reader_id).keys()
  if keys.any(key => not db.shop.books.has(key.1)) { panic("a book is never deleted") }
  if keys.any(key => access.is_rated_privately(db, key)) { panic("a disabled account can't rate") }
  move(edit db.set_aside.ratings, edit db.shop.ratings, reader_id)
}

type Ratings<By: store.Indexes<(Text, Text), Rating>> =
  store.Table<(Text, Text), Rating, store.InMemory, By>

fn move<From: store.Indexes<(Text, Text), Rating>, To: store.Indexes<(Text, Text), Rating>>(
  edit from: Ratings<From>,
  edit to: Ratings<To>,
  reader_id: Str,
) {
  claim every key: (Text, Text) {
    if key.0 == reader_id and (old from).row(key) is not none {
      from.row(key) is none and (old to).row(key) is none and to.row(key) == (old from).row(key)
    } else {
      from.row(key) == (old from).row(key) and to.row(key) == (old to).row(key)
    }
  }

  rows = from.all().under(reader_id).to_list()
  for at, (moved, rating) in rows {
    invariant every key: (Text, Text) {
      if rows[..at].any(row => row.0 == key) {
        from.row(key) is none and (old to).row(key) is none and to.row(key) == (old from).row(key)
      } else {
        from.row(key) == (old from).row(key) and to.row(key) == (old to).row(key)
      }
    }

    from.remove(moved)
    to.insert(moved, rating)
  }
}

// Earlier releases left a disabled account's ratings in the shop. Each account is moved in a change
// of its own, so after a crash the next start goes on with the rest.
pub fn set_aside_at_start() {
  for member in database.members().list().items {
    if member.disabled and database.state().shop.ratings.count_under(member.id) > 0 {
      database.change(rules.no_caller(), (db, _) => set_ratings_aside(edit db, member.id))
    }
  }
}

// ## For State.rules

// Whether this rating has gone from the shop to here, or back, exactly as it was.
pub fn is_moved(before: State, after: State, key: (Text, Text)) -> Bool {
  after.shop.ratings.get(key) == before.set_aside.ratings.get(key)
    and after.set_aside.ratings.get(key) == before.shop.ratings.get(key)
}

pub fn are_all_changes_moves(before: State, after: State) -> Bool {
  after.set_aside.ratings.all_changes(
    before.set_aside.ratings,
    (key, _, _) => is_moved(before, after, key),
  )
}

pub fn are_only_disabled_set_aside(
  before: State,
  after: State,
  is_disabled: fn(Str) -> Bool,
) -> Bool {
  after.set_aside.ratings.all_changes(
    before.set_aside.ratings,
    (key, _, row) => row is none or is_disabled(key.0),
  )
    and after.shop.ratings.all_changes(
      before.shop.ratings,
      (key, _, row) => row is none or not is_disabled(key.0),
    )
}
