// Proves that nothing in one reader's notebook affects what anyone else is sent. Nothing calls this
// code. Add each new query to `Replies`, or if it's for booksellers, to `DeskReplies`.
import calls { CallError, Edit, Seen }
import error
import server/backend { Now, Staff, User }
import ./access
import ./account
import ./catalog { Search }
import ./for_you
import ./import_preview
import ./imports
import ./notebook { Note }
import ./ratings { Opinion }
import ./reading_list
import ./regulars
import ./reviews
import ./series
import ./shelf
import ./state { State }
import ./stock
import ./stock_list { StockList }

type Outcome<T> = replied(T) | refused(CallError) | failed(error.Error)

fn outcome<T>(query: fn() -> T fails CallError | error.Error) -> Outcome<T> {
  reply = query() catch failure {
    return match failure {
      CallError(refusal) => :refused(refusal)
      error.Error(cause) => :failed(cause)
    }
  }

  :replied(reply)
}

// Everything that a reader can ask for, or the refusal.
type Replies {
  name: Outcome<Text>,
  for_you: Outcome<for_you.ForYou>,
  regulars: Outcome<regulars.Regulars>,
  profile: Outcome<regulars.Profile>,
  wall: Outcome<catalog.Results>,
  book: Outcome<catalog.BookPage>,
  reviews: Outcome<reviews.BookReviews>,
  board: Outcome<reviews.Board>,
  rating: Outcome<ratings.Opinion?>,
  shelf: Outcome<List<shelf.RatedRow>>,
  reading_list: Outcome<reading_list.ReadingList>,
}

fn replies(user: User, db: State, id: Text, cursor: Text?, search: Search) -> Replies {
  Replies {
    name: outcome(() => account.my_name(user, db)),
    for_you: outcome(() => for_you.page(user, db)),
    regulars: outcome(() => regulars.list(user, db)),
    profile: outcome(() => regulars.one(user, db, id)),
    wall: outcome(() => catalog.browse(user, db, search)),
    book: outcome(() => catalog.book(user, db, id)),
    reviews: outcome(() => reviews.of_book(user, db, id)),
    board: outcome(() => reviews.board(user, db, cursor)),
    rating: outcome(() => ratings.mine(user, db, id)),
    shelf: outcome(() => shelf.rated(user, db)),
    reading_list: outcome(() => reading_list.mine(user, db)),
  }
}

// Adding, replacing or removing any of someone else's notes changes none of them.
pub fn notebooks_change_no_reply(
  edit db: State,
  user: User,
  owner: Text,
  book_id: Text,
  note: Note?,
  id: Text,
  cursor: Text?,
  search: Search,
) -> ProofOnly<Bool> fails nothing {
  claim result

  if owner == user.id { return proof_only(true) }
  (before, me) = (replies(user, db, id, cursor, search), access.viewer(db, user))
  access.set_note(edit db, owner, book_id, note)
  prove identical(access.saved_rows(db, user.id), access.saved_rows(old db, user.id))
  me_after = access.viewer(db, user)
  prove identical(me, me_after)
  prove identical(access.saved_note(db, user.id, id), access.saved_note(old db, user.id, id))
  after = replies(user, db, id, cursor, search)

  // These steps shorten a long search.
  prove identical(before.regulars, after.regulars)
  prove identical(before.profile, after.profile)
  prove identical(before.wall, after.wall)
  prove identical(before.book, after.book)
  prove identical(before.rating, after.rating)
  prove identical(before.shelf, after.shelf)
  prove identical(before.reading_list, after.reading_list)
  prove identical(before.for_you, after.for_you)
  proof_only(identical(before, after))
}

// What a bookseller can also ask for. The list of people is left out, since it comes from the
// store's own accounts.
type DeskReplies {
  stock: Outcome<List<stock.StockRow>>,
  series: Outcome<List<series.SeriesOrder>>,
  loose_books: Outcome<List<catalog.Jacket>>,
  catalog_size: Outcome<Size>,
  preview: Outcome<import_preview.Preview>,
}

fn desk_replies(staff: Staff, db: State, words: Text, list: StockList) -> DeskReplies {
  DeskReplies {
    stock: outcome(() => stock.list(staff, db)),
    series: outcome(() => series.list(staff, db)),
    loose_books: outcome(() => series.loose_books(staff, db, words)),
    catalog_size: outcome(() => imports.catalog_size(staff, db)),
    preview: outcome(() => import_preview.of(db.shop, list)),
  }
}

pub fn notebooks_change_no_desk_reply(
  edit db: State,
  staff: Staff,
  owner: Text,
  book_id: Text,
  note: Note?,
  words: Text,
  list: StockList,
) -> ProofOnly<Bool> fails nothing {
  claim result

  before = desk_replies(staff, db, words, list)
  access.set_note(edit db, owner, book_id, note)
  after = desk_replies(staff, db, words, list)
  proof_only(identical(before, after))
}

// So others can only learn from the shop. ratings.stet and reading_list.stet claim that a private
// change leaves it alone. And making a shared rating private leaves it just as removing that would.
pub fn made_private_is_as_removed(
  edit db: State,
  owner: User,
  now: Now,
  book_id: Text,
  change: Edit<Opinion?>,
  seen: Seen<Opinion?>,
) -> ProofOnly<Bool> fails nothing {
  claim result

  was = ratings.mine(owner, db, book_id) catch _ { return proof_only(true) }
  var other = copy db
  saved = ratings.save(owner, edit db, now, book_id, change) catch _ { return proof_only(true) }
  if was?.is_private != false or saved?.is_private != true { return proof_only(true) }

  // allow(lost-edit): this copy is only there to be compared.
  ratings.remove(owner, edit other, book_id, seen) catch _ { return proof_only(true) }
  proof_only(identical(db.shop, other.shop))
}
