// Proves that nothing in one reader's notebook affects what anyone else is sent. Nothing calls this
// code. Add each new query for readers to `Replies`.
import calls { CallError }
import error
import server/backend { User }
import server/private_rows { Private }
import ./catalog { Search }
import ./for_you
import ./notebook { Notebook }
import ./ratings
import ./reading_list
import ./regulars
import ./reviews
import ./shelf
import ./state { State }

type Outcome<T> = replied(T) | refused(CallError) | failed(error.Error)

fn outcome<T>(query: fn() -> T fails CallError | error.Error) -> Outcome<T> {
  reply = query() catch failure {
    return match failure {
      CallError(refusal) => :refused(refusal)
      error.Error(cause) => :failed(cause)
    }
  }

  :replied(reply)
}

// Everything that a reader can ask for, or the refusal.
type Replies {
  for_you: Outcome<for_you.ForYou>,
  regulars: Outcome<regulars.Regulars>,
  profile: Outcome<regulars.Profile>,
  wall: Outcome<catalog.Results>,
  book: Outcome<catalog.BookPage>,
  reviews: Outcome<reviews.BookReviews>,
  board: Outcome<reviews.Board>,
  rating: Outcome<ratings.Opinion?>,
  shelf: Outcome<List<shelf.RatedRow>>,
  reading_list: Outcome<reading_list.ReadingList>,
}

fn replies(user: User, db: State, id: Text, cursor: Text?, search: Search) -> Replies {
  Replies {
    for_you: outcome(() => for_you.page(user, db)),
    regulars: outcome(() => regulars.list(user, db)),
    profile: outcome(() => regulars.one(user, db, id)),
    wall: outcome(() => catalog.browse(user, db, search)),
    book: outcome(() => catalog.book(user, db, id)),
    reviews: outcome(() => reviews.of_book(user, db, id)),
    board: outcome(() => reviews.board(user, db, cursor)),
    rating: outcome(() => ratings.mine(user, db, id)),
    shelf: outcome(() => shelf.rated(user, db)),
    reading_list: outcome(() => reading_list.mine(user, db)),
  }
}

// Adding, replacing or removing someone else's notebook changes none of them.
pub fn notebooks_change_no_reply(
  edit db: State,
  user: User,
  owner: Text,
  notebook: Private<Notebook>?,
  id: Text,
  cursor: Text?,
  search: Search,
) -> ProofOnly<Bool> fails nothing {
  claim result

  if owner == user.id { return proof_only(true) }
  before = replies(user, db, id, cursor, search)
  match notebook {
    some(row) => db.notebooks.put(owner, row)
    none => db.notebooks.remove(owner)
  }

  after = replies(user, db, id, cursor, search)
  proof_only(identical(before, after))
}
