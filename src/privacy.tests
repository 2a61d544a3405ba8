// Each scene is played twice, with a secret and without it. Another reader, the admin and a visitor
// then make every call, including any that's added later, and no reply may differ.
import calls { Seen }
import test_tabs
import server/scenarios { TestClient, anonymous, wait }
import server/two_worlds
import ./helpers/actions { add_books, add_series, first_rating, import_file, joined_with, rate }
import ./helpers/clients { invited, signed_in }
import ./helpers/stock_lists { upload_of }
import ./main { play }
import ./ratings { Opinion }

const praise = Opinion { stars: 5, review: "A guilty pleasure.", is_private: true }

// If Ann's rating of Emma counted, she'd become Bo's match. If her rating of Kim did, it would be
// recommended to the admin, whose match she is already. Returns Ann, Bo and the admin.
fn nearly_match_ann_and_bo() -> (TestClient, TestClient, TestClient) {
  admin = signed_in("admin")
  add_books(admin, ["Ada", "Dune", "Emma", "Kim", "Nana"])
  add_series(admin, "Saga", ["ada", "kim"])
  for id in ["ada", "dune", "nana"] { rate(admin, id, 5) }

  // These show the test how to call `set_password`, and how to import.
  _ = invited("cy")
  import_file(
    admin,
    upload_of("Emma,A. Writer,Fiction,,,\nKim,A. Writer,Fiction,,,\nNana,A. Writer,Fiction,,,"),
  )
  (joined_with("ann", "ada 5, dune 5, nana 5"), joined_with("bo", "ada 5, dune 5, emma 5"), admin)
}

test "nobody can tell that Ann has rated a book privately" with scenarios {
  set_time_limit(5m)
  book_id = each("emma", "kim")
  two_worlds.run(play, worlds => {
    (ann, bo, admin) = nearly_match_ann_and_bo()
    post =
      admin.send(Server.regulars.one(admin.send(Server.regulars.list()).closest[0].id)).posts[0]
    _ = worlds.secretly(
      owner: ann,
      outsiders: [bo, admin, anonymous()],
      () => ann.post_call(first_rating(book_id, praise)),
    )

    // The admin fishes for it by taking it down.
    guess = reviews.Post { ..post, book: admin.send(Server.catalog.book(book_id)).jacket }
    _ = admin.post_call(Server.reviews.take_down(Seen.of(guess)))
  })
}

test "nobody can tell what's on Ann's reading list" with scenarios {
  set_time_limit(5m)
  two_worlds.run(play, worlds => {
    (ann, bo, admin) = nearly_match_ann_and_bo()
    _ = worlds.secretly(
      owner: ann,
      outsiders: [bo, admin, anonymous()],
      () => ann.post_call(Server.reading_list.set_mark("kim", :wanted)),
    )
  })
}

test "a rating that's made private looks just like one that's removed" with scenarios {
  set_time_limit(5m)
  two_worlds.run(play, worlds => {
    (ann, bo, admin) = nearly_match_ann_and_bo()
    shared = ann.send(Server.ratings.mine("nana"))
    _ = worlds.secretly_either(
      owner: ann,
      outsiders: [bo, admin, anonymous()],
      () => ann.post_call(Server.ratings.save("nana", calls.Edit.of(shared, praise))),
      () => ann.post_call(Server.ratings.remove("nana", Seen.of(shared))),
    )
  })
}

// The scenes above don't follow a page's live changes.
test "a page that's open is sent nothing when Ann saves in private" with scenarios, test_tabs {
  play(() => {
    (ann, bo, _) = nearly_match_ann_and_bo()
    tab = bo.open_tab(each("/", "/books/emma"))
    wait(5s)
    before = tab.received_text()
    _ = ann.send(first_rating("emma", praise))
    ann.send(Server.reading_list.set_mark("kim", :wanted))
    wait(5s)
    expect tab.received_text() == before

    rate(ann, "emma", 5)
    wait(5s)
    expect tab.received_text() != before
  })
}
