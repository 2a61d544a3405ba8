// Starts the server on rows that an earlier release allowed, and that `State.rules` now refuses.
import server/members
import server/rules
import server/saved_state
import server/scenarios { kill, run_command, start }
import server/store
import ./account
import ./catalog
import ./helpers/actions { edit_book, import_file, rate }
import ./helpers/clients { id_of, joined, name_is_taken, rename_to, signed_in }
import ./helpers/stock_lists { upload_of }
import ./main { play_with }
import ./people
import ./reviews
import ./shop { Book, Rating, Title, UserName }
import ./state
import ./stock { Details }

// The tables that these tests fill, from before there were ISBNs.
type OldShop {
  names: store.Table<Text, UserName> = store.Table(),
  books: store.Table<Text, Book> = store.Table(),
  ratings: store.Table<(Text, Text), Rating> = store.Table(),
}

OldShop is store.Tables

// A shop with no rules.
type LaxState { shop: OldShop = OldShop {} }

LaxState is store.Tables

LaxState is saved_state.Stored {
  keeps_members = true

  fn rules(_before: LaxState, _after: LaxState, edit _tx: saved_state.Tx) {}
}

const lax_database = saved_state.Database<LaxState>.new()

// By the login that `signed_in` takes.
const old_names: List<(Text, UserName)> = [
  ("first", "Admin"), ("ann", "Ann Lee"), ("lee", "Ann Lee"), ("bo", "Bo"),
  ("june", "June Park"), ("double", "June Park\u{fffc}"), ("nobody", "\u{200e}"),
]

const geniuses: List<(Text, Title)> = [("genius", `The "Genius"`), ("genius-2", "The „Genius“")]

const advertisement = Rating { stars: 5, review: "Buy it at my site", at: Moment.epoch() }

// Bo is disabled, and has a shared review.
fn save_old_shop() {
  var opened = lax_database.open(state.store_options)
  with saved_state.Store = edit opened {
    password = members.hash_password("a-password", lax_database)
    lax_database.change(rules.no_caller(), (db, tx) => {
      db.shop.books.put("emma", Book { title: "Emma", author: "J", genre: :fiction, blurb: "" })
      db.shop.books.put("untitled", Book {
        title: "\u{200e}",
        author: "\u{0}",
        genre: :fiction,
        blurb: "",
      })

      for (id, title) in geniuses {
        db.shop.books.put(id, Book { title, author: "Dreiser", genre: :fiction, blurb: "" })
      }

      for (login, name) in old_names {
        email: Text = "{login}@example.com"
        id = members.add_account(edit tx, email, password, lax_database).id
        members.confirm_address(edit tx, id, email, members.allowed_by_app(), lax_database)
        db.shop.names.put(id, name)
        if login == "lee" {
          for (book_id, _) in geniuses {
            db.shop.ratings.put((id, book_id), Rating { ..advertisement, review: "" })
          }
        }

        if login == "bo" {
          db.shop.ratings.put((id, "emma"), advertisement)
          members.disable(edit tx, id, members.allowed_by_app(), lax_database)
        }
      }
    })
  }
}

fn earlier_release(_name: Str) -> u8 {
  save_old_shop() catch _ { return 1 }
  0
}

// The scene begins with the server stopped, and the old shop in the folder "old".
fn play_after_earlier_release(scene: fn()) {
  play_with(earlier_release, () => {
    kill()
    expect run_command("DATA=old", program: "earlier-release").exit_code == 0
    scene()
  })
}

test "two readers who already share a name keep it, and a third can't have it" with scenarios {
  play_after_earlier_release(() => {
    start(["DATA=old"])
    expect signed_in("admin").send(Server.account.my_name()) == "Admin 2"
    for ann in [signed_in("ann"), signed_in("lee")] {
      rate(ann, "emma", 4)
      rename_to(ann, "Ann Lee")
      expect rename_to(ann, "ANN LEE") fails e and e.message == name_is_taken
    }

    cy = joined("cy")
    expect rename_to(cy, "Ann Lee") fails e and e.message == name_is_taken
    expect cy.send(Server.reviews.of_book("emma")).posts.map(it => it.reader)
      == ["Ann Lee", "Ann Lee"]
  })
}

test "names that now look alike or show nothing are kept, until they're changed" with scenarios {
  play_after_earlier_release(() => {
    start(["DATA=old"])
    for (login, name) in old_names[4..] {
      reader = signed_in(login)
      expect reader.send(Server.account.my_name()) == name
      rate(reader, "untitled", 4)
      rename_to(reader, name)
    }

    for login in ["double", "nobody"] { rename_to(signed_in(login), login) }
    admin = signed_in("admin")
    expect admin.send(Server.reviews.of_book("untitled")).posts.map(it => it.reader).sorted()
      == ["June Park", "double", "nobody"]
    expect edit_book(admin, "untitled", was => Details { ..was, blurb: "New." })
      == Details { title: "\u{200e}", author: "\u{0}", blurb: "New." }
  })
}

test "books that now look alike are kept, and can be edited and withdrawn, but not joined"
    with scenarios {
  play_after_earlier_release(() => {
    start(["DATA=old"])
    admin = signed_in("admin")
    for (id, title) in geniuses {
      expect edit_book(admin, id, was => Details { ..was, blurb: "New." })
        == Details { title, author: "Dreiser", blurb: "New." }
      admin.send(Server.stock.set_withdrawn(id, true))
      expect admin.send(Server.reviews.of_book(id)).posts.map(it => it.stars) == [5]
    }

    expect admin.send(Server.stock.add(Details {
      title: "The «Genius»",
      author: "Dreiser",
    })) fails e and e.message.ends_with("is already in the catalog.")
  })
}

test "a review by someone who's disabled already is hidden, even if the start is cut short"
    with scenarios {
  set_time_limit(2m)
  play_after_earlier_release(() => {
    simulate(only: [:crash, :power_loss], () => start(["DATA=old"]))
    admin = signed_in("admin")
    expect admin.send(Server.reviews.board(none)).posts.is_empty()

    admin.send(Server.people.set_disabled(id_of(admin, "bo"), false))
    expect admin.send(Server.reviews.board(none)).posts.map(it => (it.reader, it.review, it.at))
      == [("Bo", "Buy it at my site", Moment.epoch())]
  })
}

test "a book from before ISBNs has none, until an import gives it one" with scenarios {
  play_after_earlier_release(() => {
    start(["DATA=old"])
    (admin, emma) = (signed_in("admin"), Details { title: "Emma", author: "J" })
    expect admin.send(Server.catalog.book("emma")).details == emma
    import_file(admin, upload_of("EMMA,J,Romance,0141439580,,"))
    expect admin.send(Server.catalog.book("emma")).details
      == Details { ..emma, isbns: ["9780141439587"] }
  })
}
