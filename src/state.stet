// What the server saves, and the rules that it follows. Rows are held in memory, and each change is
// synced to a log on disk before the reply is sent.
import system
import server/members
import server/private_rows { Private }
import server/saved_state
import server/store
import ./access { Notebooks }
import ./disabled_accounts { SetAside }
import ./look_alike { has_visible }
import ./notebook { Notebook }
import ./roles { Role }
import ./shop { Rating, Shop }

pub type State {
  pub shop: Shop = Shop {},
  pub notebooks: Notebooks = Notebooks(),
  pub set_aside: SetAside = SetAside(),

  // By reader. This is empty once the server has started (old_notebooks.stet).
  pub old_notebooks: store.Table<Text, Private<Notebook>> = store.Table(),
}

pub State is store.Tables {
  notebooks as "private"
  old_notebooks as "notebooks"
}

pub const database = saved_state.Database<State>.new()

// Users sign in with an email address that they've shown is theirs. Their session is in a cookie.
pub const store_options: saved_state.Options = saved_state.Options {
  members: members.Options {
    token_transport: :cookie,
    names: :confirmed_emails,
    // So that an admin who leaves can be removed by another.
    top_role: Role.admin.rank(),
  },
  // Disabling an account moves all of its shared ratings at once, however many there are.
  max_change_bytes: system.no_limit,
}

pub State is saved_state.Stored {
  keeps_members = true
  keeps_jobs = true
  staff_role = Role.staff.rank()  // The lowest rank for an export that takes `Staff`.

  // This runs after every change, whichever mutation, job or sign-up made it. If a rule is broken,
  // nothing is saved. state.tests breaks each one on purpose.
  fn rules(before: State, after: State, edit tx: saved_state.Tx) {
    // A new table won't compile until it's listed here.
    State {
      shop: Shop { names, books, series, places, picks, editions, ratings },
      notebooks: _,
      set_aside: _,
      old_notebooks,
    } = after

    is_bookseller = tx.role >= Role.staff.rank()

    only_own_name = names.all_changes(before.shop.names, (id, _, _) => id == tx.user_id)
    kept_names =
      tx.keeps_rule("only a bookseller sets someone else's name", only_own_name or is_bookseller)
    proved require kept_names

    // Two people who shared a name under an earlier release keep it until one of them changes it.
    are_names_free = names.all_new_values(
      before.shop.names,
      name => copy name,
      name => names.count_by(it => it.name, look_alike.key(name)) == 1,
    )

    kept_names_apart =
      tx.keeps_rule("nobody takes a name that looks like another's", are_names_free)
    proved require kept_names_apart

    is_catalog_unchanged = books.all_changes(before.shop.books, (_, _, _) => false)
      and series.all_changes(before.shop.series, (_, _, _) => false)
      and places.all_changes(before.shop.places, (_, _, _) => false)
      and picks.all_changes(before.shop.picks, (_, _, _) => false)
      and editions.all_changes(before.shop.editions, (_, _, _) => false)
    kept_catalog =
      tx.keeps_rule("only a bookseller changes the catalog", is_catalog_unchanged or is_bookseller)
    proved require kept_catalog

    no_book_is_deleted = books.all_changes(before.shop.books, (_, _, book) => book is not none)
    kept_books = tx.keeps_rule("a book is never deleted", no_book_is_deleted)
    proved require kept_books

    // A shop that had more before there was a limit keeps them.
    has_room = books.size() <= max(100_000, before.shop.books.size())
    kept_room = tx.keeps_rule("the catalog doesn't grow past 100,000 books", has_room)
    proved require kept_room

    no_isbn_is_taken =
      editions.all_changes(before.shop.editions, (_, was, now) => was is none or now is none)
    kept_isbns = tx.keeps_rule("no book takes another's ISBN", no_isbn_is_taken)
    proved require kept_isbns

    joins_only_if_listed = places.all_changes(before.shop.places, (id, was, now) => {
      now is none or now?.series_id == was?.series_id or books.get(id)?.is_withdrawn != true
    })

    tx.guard_rule("a withdrawn book isn't added to a series", joins_only_if_listed)

    are_names_new = books.all_new_values(
      before.shop.books,
      it => it.name_key(),
      key => books.count_by(it => it.name, key) == 1,
    )
      and series.all_new_values(
        before.shop.series,
        it => it.name_key(),
        key => series.count_by(it => it.name, key) == 1,
      )
    tx.guard_rule("no book or series takes another's name", are_names_new)

    // A type can't say this, since an earlier release saved some that aren't.
    are_names_visible = names.all_new_values(before.shop.names, it => copy it, has_visible)
      and books.all_new_values(before.shop.books, it => it.title, has_visible)
      and books.all_new_values(before.shop.books, it => it.author, has_visible)
      and series.all_new_values(before.shop.series, it => it.name, has_visible)
    tx.guard_rule("a name, a title or an author has something visible in it", are_names_visible)

    only_own_ratings = ratings.all_changes(before.shop.ratings, (key, was, now) => {
      key.0 == tx.user_id
        or (is_bookseller
          and was is some(rating)
          and now == Rating { ..rating, review: "", is_taken_down: true })
        or disabled_accounts.is_moved(before, after, key)
    }) and disabled_accounts.are_all_changes_moves(before, after)

    kept_ratings = tx.keeps_rule(
      "only its owner changes a rating, though a bookseller may take down its words",
      only_own_ratings,
    )
    proved require kept_ratings

    is_in_its_place = disabled_accounts.are_only_disabled_set_aside(
      before,
      after,
      id => tx.members.get(id)?.disabled == true,
    )
    tx.guard_rule("a rating is set aside just while its owner is disabled", is_in_its_place)

    only_own_notebook = access.are_only_own_notes_changed(before, after, tx.user_id)
      and old_notebooks.all_changes(before.old_notebooks, (id, _, _) => id == tx.user_id)
    kept_notebooks = tx.keeps_rule("only its owner changes a notebook", only_own_notebook)
    proved require kept_notebooks

    is_never_both = access.are_changed_books_rated_once(before, after)
    tx.guard_rule("a private rating isn't shared too", is_never_both)

    // These are proved of every change. The rule above and the invariants below test them too.
    if not tx.skips_proof {
      proved require if before.shop.is_valid() { after.shop.is_valid() }
      proved require if before.has_one_rating_each() { after.has_one_rating_each() }
    }
  }

  // These run after every change too, and a new release tests them on all the rows that it finds.
  fn invariants(before: State, after: State, edit checks: saved_state.Checks) {
    Shop { books, series, places, picks, editions, ratings, .. } = after.shop

    series_exists = places.all_new_values(
      before.shop.places,
      it => it.series_id,
      id => series.has(id),
    )
      and series.all_changes(before.shop.series, (id, _, _) => {
        series.has(id) or places.count_by(it => it.series, id) == 0
      })

    checks.guard_rule("a book's series exists", series_exists)

    is_listed_if_picked = picks.all_changes(
      before.shop.picks,
      (id, _, _) => is_listed_or_unpicked(after.shop, id),
    ) and books.all_changes(before.shop.books, (id, _, _) => is_listed_or_unpicked(after.shop, id))
    checks.guard_rule("a staff pick is listed", is_listed_if_picked)

    // A rule above stops a book from being deleted.
    book_exists =
      ratings.all_changes(before.shop.ratings, (key, _, row) => row is none or books.has(key.1))
    checks.guard_rule("a shared rating's book is in the catalog", book_exists)

    placed_book_exists =
      places.all_changes(before.shop.places, (id, _, place) => place is none or books.has(id))
    checks.guard_rule("a book in a series is in the catalog", placed_book_exists)

    isbn_has_book =
      editions.all_new_values(before.shop.editions, it => it.book_id, id => books.has(id))
    checks.guard_rule("an ISBN's book is in the catalog", isbn_has_book)
  }
}

fn is_listed_or_unpicked(shop: Shop, book_id: Str) -> Bool {
  shop.is_listed(book_id) or not shop.picks.has(book_id)
}

pub spec fn State.private_rating(self, reader_id: Text, book_id: Text) -> Rating? {
  access.saved_note(self, reader_id, book_id)?.rating()
}

// No rating is both private and shared.
pub spec fn State.has_one_rating_each(self) -> Bool {
  every key: (Text, Text) {
    @shop.ratings.row(key) is none or @private_rating(key.0, key.1) is none
  }
}

pub proof fn new_state_is_valid() {
  claim State {}.shop.is_valid() and State {}.has_one_rating_each()
}
