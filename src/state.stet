// What the server saves, and the rules that it follows. Rows are held in memory, and each change is
// synced to a log on disk before the reply is sent.
import system
import server/members
import server/private_rows { Private }
import server/saved_state
import server/store
import ./access { Notebooks }
import ./disabled_accounts { SetAside }
import ./look_alike { has_visible }
import ./notebook { Notebook }
import ./roles { Role }
import ./shop { Rating, Shop }

pub type State {
  pub shop: Shop = Shop {},
  pub notebooks: Notebooks = Notebooks(),
  pub set_aside: SetAside = SetAside(),

  // By reader. This is empty once the server has started (old_notebooks.stet).
  pub old_notebooks: store.Table<Text, Private<Notebook>> = store.Table(),
}

pub State is store.Tables {
  notebooks as "private"
  old_notebooks as "notebooks"
}

pub const database = saved_state.Database<State>.new()

// Users sign in with an email address that they've shown is theirs. Their session is in a cookie.
pub const store_options: saved_state.Options = saved_state.Options {
  members: members.Options {
    token_transport: :cookie,
    names: :confirmed_emails,
    // So that an admin who leaves can be removed by another.
    top_role: Role.admin.rank(),
  },
  // Disabling an account moves all of its shared ratings at once, however many there are.
  max_change_bytes: system.no_limit,
}

pub State is saved_state.Stored {
  keeps_members = true
  keeps_jobs = true
  staff_role = Role.staff.rank()  // The lowest rank for an export that takes `Staff`.

  // This runs after every change, whichever mutation, job or sign-up made it. If a rule is broken,
  // nothing is saved. state.tests breaks each one on purpose.
  fn rules(before: State, after: State, edit tx: saved_state.Tx) {
    // A new table won't compile until it's listed here. Give it its rules below.
    State {
      shop: Shop { names: _, books: _, series: _, places: _, picks: _, editions: _, ratings: _ },
      notebooks: _,
      set_aside: _,
      old_notebooks: _,
    } = after

    name_rules(before.shop, after.shop, edit tx)
    catalog_rules(before.shop, after.shop, edit tx)
    rating_rules(before, after, edit tx)

    // These are proved of every change. The rules and the invariants test them too.
    if not tx.skips_proof {
      proved require if before.shop.is_valid() { after.shop.is_valid() }
      proved require if before.has_one_rating_each() { after.has_one_rating_each() }
    }
  }

  // These run after every change too, and a new release tests them on all the rows that it finds.
  fn invariants(before: State, after: State, edit checks: saved_state.Checks) {
    Shop { books, series, places, picks, editions, ratings, .. } = after.shop

    series_exists = places.all_new_values(
      before.shop.places,
      it => it.series_id,
      id => series.has(id),
    )
      and series.all_changes(before.shop.series, (id, _, _) => {
        series.has(id) or places.count_by(it => it.series, id) == 0
      })

    checks.guard_rule("a book's series exists", series_exists)

    is_listed_if_picked = picks.all_changes(
      before.shop.picks,
      (id, _, _) => is_listed_or_unpicked(after.shop, id),
    ) and books.all_changes(before.shop.books, (id, _, _) => is_listed_or_unpicked(after.shop, id))
    checks.guard_rule("a staff pick is listed", is_listed_if_picked)

    // `catalog_rules` stops a book from being deleted.
    book_exists =
      ratings.all_changes(before.shop.ratings, (key, _, row) => row is none or books.has(key.1))
    checks.guard_rule("a shared rating's book is in the catalog", book_exists)

    placed_book_exists =
      places.all_changes(before.shop.places, (id, _, place) => place is none or books.has(id))
    checks.guard_rule("a book in a series is in the catalog", placed_book_exists)

    isbn_has_book =
      editions.all_new_values(before.shop.editions, it => it.book_id, id => books.has(id))
    checks.guard_rule("an ISBN's book is in the catalog", isbn_has_book)
  }
}

fn is_listed_or_unpicked(shop: Shop, book_id: Str) -> Bool {
  shop.is_listed(book_id) or not shop.picks.has(book_id)
}

// ## The rules
// The server checks all of these on every change, and that's all that `guard_rule` does. One with
// `keeps_rule` and `proved require` is also proved: no change in this program can break it.

fn name_rules(before: Shop, after: Shop, edit tx: saved_state.Tx) {
  Shop { names, books, series, .. } = after

  may_set_names =
    names.all_changes(before.names, (id, _, _) => id == tx.user_id) or is_bookseller(tx)
  kept_own_name = tx.keeps_rule("only a bookseller sets someone else's name", may_set_names)
  proved require kept_own_name

  // The rest are only about new names, since earlier releases saved some that break them.
  are_user_names_distinct = names.all_new_values(
    before.names,
    name => copy name,
    name => names.count_by(it => it.name, look_alike.key(name)) == 1,
  )

  kept_user_names_distinct =
    tx.keeps_rule("nobody takes a name that looks like another's", are_user_names_distinct)
  proved require kept_user_names_distinct

  are_book_names_distinct = books.all_new_values(
    before.books,
    it => it.name_key(),
    key => books.count_by(it => it.name, key) == 1,
  )
  are_series_names_distinct = series.all_new_values(
    before.series,
    it => it.name_key(),
    key => series.count_by(it => it.name, key) == 1,
  )
  tx.guard_rule(
    "no book or series takes another's name",
    are_book_names_distinct and are_series_names_distinct,
  )

  are_user_names_visible = names.all_new_values(before.names, it => copy it, has_visible)
  are_book_names_visible = books.all_new_values(before.books, it => it.title, has_visible)
    and books.all_new_values(before.books, it => it.author, has_visible)
  are_series_names_visible = series.all_new_values(before.series, it => it.name, has_visible)
  tx.guard_rule(
    "a name, a title or an author has something visible in it",
    are_user_names_visible and are_book_names_visible and are_series_names_visible,
  )
}

fn catalog_rules(before: Shop, after: Shop, edit tx: saved_state.Tx) {
  Shop { books, series, places, picks, editions, .. } = after

  is_unchanged = books.all_changes(before.books, (_, _, _) => false)
    and series.all_changes(before.series, (_, _, _) => false)
    and places.all_changes(before.places, (_, _, _) => false)
    and picks.all_changes(before.picks, (_, _, _) => false)
    and editions.all_changes(before.editions, (_, _, _) => false)
  kept_catalog =
    tx.keeps_rule("only a bookseller changes the catalog", is_unchanged or is_bookseller(tx))
  proved require kept_catalog

  no_book_is_deleted = books.all_changes(before.books, (_, _, book) => book is not none)
  kept_books = tx.keeps_rule("a book is never deleted", no_book_is_deleted)
  proved require kept_books

  // This has its own number on purpose, so that a slip in `max_books` fails the proof. A shop that
  // had more before there was a limit keeps them.
  has_room = books.size() <= max(100_000, before.books.size())
  kept_room = tx.keeps_rule("the catalog doesn't grow past 100,000 books", has_room)
  proved require kept_room

  no_isbn_is_taken =
    editions.all_changes(before.editions, (_, was, now) => was is none or now is none)
  kept_isbns = tx.keeps_rule("no book takes another's ISBN", no_isbn_is_taken)
  proved require kept_isbns

  joins_only_if_listed = places.all_changes(before.places, (id, was, now) => {
    now is none or now?.series_id == was?.series_id or books.get(id)?.is_withdrawn != true
  })

  tx.guard_rule("a withdrawn book isn't added to a series", joins_only_if_listed)
}

fn rating_rules(before: State, after: State, edit tx: saved_state.Tx) {
  may_take_down = is_bookseller(tx)
  only_own_ratings = after.shop.ratings.all_changes(before.shop.ratings, (key, was, now) => {
    key.0 == tx.user_id
      or (may_take_down
        and was is some(rating)
        and now == Rating { ..rating, review: "", is_taken_down: true })
      or disabled_accounts.is_moved(before, after, key)
  }) and disabled_accounts.are_all_changes_moves(before, after)

  kept_ratings = tx.keeps_rule(
    "only its owner changes a rating, though a bookseller may take down its words",
    only_own_ratings,
  )
  proved require kept_ratings

  is_in_its_place = disabled_accounts.are_only_disabled_set_aside(
    before,
    after,
    id => tx.members.get(id)?.disabled == true,
  )
  tx.guard_rule("a rating is set aside just while its owner is disabled", is_in_its_place)

  only_own_notebook = access.are_only_own_notes_changed(before, after, tx.user_id)
    and after.old_notebooks.all_changes(before.old_notebooks, (id, _, _) => id == tx.user_id)
  kept_notebooks = tx.keeps_rule("only its owner changes a notebook", only_own_notebook)
  proved require kept_notebooks

  is_never_both = access.are_changed_books_rated_once(before, after)
  tx.guard_rule("a private rating isn't shared too", is_never_both)
}

fn is_bookseller(tx: saved_state.Tx) -> Bool { tx.role >= Role.staff.rank() }

// ## For claims

pub spec fn State.private_rating(self, reader_id: Text, book_id: Text) -> Rating? {
  access.saved_note(self, reader_id, book_id)?.rating()
}

// No rating is both private and shared.
pub spec fn State.has_one_rating_each(self) -> Bool {
  every key: (Text, Text) {
    @shop.ratings.row(key) is none or @private_rating(key.0, key.1) is none
  }
}

pub proof fn new_state_is_valid() {
  claim State {}.shop.is_valid() and State {}.has_one_rating_each()
}
