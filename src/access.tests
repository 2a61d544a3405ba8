import calls { Seen }
import server/access_test { Customer }
import server/scenarios { TestClient, anonymous }
import server/two_worlds
import ./helpers/actions { add_books, add_series, give_isbns, import_file, rate }
import ./helpers/clients { id_of, invited, joined, signed_in }
import ./helpers/stock_lists { upload_of }
import ./main { play }
import ./people
import ./reading_list
import ./series
import ./stock { Details }

// For tests that have a State but no server. It isn't in helpers/, since it needs private names.
pub fn viewer_with_id(db: State, id: Str) -> Viewer {
  Viewer { id, notebook: notebook_from(rows_of(db, id)) }
}

// This fails if a user can see or change what's another's, or use what's only for staff. It finds
// each export by itself, so what's meant to be shared is listed here.
test "each route keeps users apart" with scenarios {
  set_time_limit(5m)
  access_test.run(play_with_catalog, set_up_users, [
    :shared("/_calls/account/join"),
    :shared("/_calls/reset/*"),
    :shared_reply("/_calls/for_you/page"),
    :shared("/_calls/regulars/*"),
    :shared("/_calls/reviews/of_book"),
    :shared("/_calls/reviews/board"),
    :shared("/_calls/catalog/*"),
  ])
}

// The test above lets a `:shared` route send anything. This one plays a scene twice, changing only
// a secret, and fails if any route then sends an outsider something different. privacy.tests does
// the same for private ratings.
test "only staff can tell what a member's email address is" with scenarios {
  set_time_limit(5m)
  two_worlds.run(play_with_catalog, worlds => {
    (admin, (bo, _)) = (signed_in("admin"), invited("bo"))
    rate(bo, "emma", 4)
    import_file(admin, upload_of("Kim,A. Writer,Fiction,,,"))  // This shows the test how to.
    _ = worlds.secretly_either(
      owner: admin,
      outsiders: [bo, anonymous()],
      () => admin.post_call(Server.people.invite("Ann", "ann@example.com", :member)),
      () => admin.post_call(Server.people.invite("Ann", "amy@example.com", :member)),
    )
  })
}

// The catalog is nobody's own, so it's there before the users are.
fn play_with_catalog(scene: fn()) {
  play(() => {
    sam = signed_in("admin")
    add_books(sam, ["Abel", "Cain", "Dune", "Emma", "Kim"])
    add_series(sam, "Saga", ["cain", "abel"])
    scene()
  })
}

// List what a lower role may use after `except`, so that a route that's added later is refused too.
const only_for_admins = """
  /_calls/people/* except /_calls/people/list /_calls/people/invite /_calls/people/withdraw
  /_calls/people/set_disabled
  """

// This is called for each of two users, on one server. If the test can't make an export work, it
// prints a line to add here, and a release waits for that.
fn set_up_users(name: Str) -> Customer {
  (user, signed_out, admin) = (joined(name), joined("old-{name}"), signed_in("admin"))
  expect signed_out.post("/_calls/sign_out", "").status() == 204
  ((clerk, _), (leaver, leaver_id)) =
    (invited("clerk-{name}", :staff), invited("left-{name}", :staff))
  rate(user, "emma", 4, "What {name} tells everyone")
  rate(user, "dune", 4, "What {name} keeps quiet", is_private: true)
  user.send(Server.reading_list.set_mark("cain", :wanted))
  use_the_desk(admin, name)
  Customer {
    people: [user],
    staff: [copy admin, copy clerk],  // They may see every user's data.
    staff_only: [
      "/_calls/imports/*", "/_calls/people/*", "/_calls/picks/*", "/_calls/reviews/take_down",
      "/_calls/series/*", "/_calls/stock/*",
    ],
    refused: [(signed_out, "/_calls/account/my_name"), (clerk, only_for_admins)],
    leavers: [(leaver, admin.new_call(Server.people.set_disabled(leaver_id, true)))],
  }
}

// Sends the booksellers' requests that the test can't work out by itself.
fn use_the_desk(admin: TestClient, name: Str) {
  id = admin.send(Server.series.start("Brief"))
  admin.send(Server.series.add_book(id, "kim"))
  brief = admin.send(Server.series.list()).first_where(it => it.id == id) else never
  admin.send(Server.series.delete(Seen.of(brief)))

  admin.send(Server.people.invite("Guest", "guest-{name}@example.com", :member))
  guest_id = id_of(admin, "guest-{name}")
  admin.send(Server.people.withdraw(guest_id))
  admin.send(Server.people.set_role(id_of(admin, "clerk-{name}"), :staff))

  numbered = Details {
    title: "Numbered",
    author: "Writer {Random.below(1 << 40)}",
    isbns: ["0141439580"],
  }

  book_id = admin.send(Server.stock.add(numbered))
  give_isbns(admin, book_id, ["080442957X"])
  give_isbns(admin, book_id, [])
  import_file(admin, upload_of("Kim,A. Writer,Fiction,,,"))
}
