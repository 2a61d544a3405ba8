import tasks
import test_tabs { css }
import server/scenarios { TestClient, becomes_true, wait }
import ./helpers/actions { add_books, add_series }
import ./helpers/clients { joined, signed_in }
import ./main { play }
import ./stock

// Returns a bookseller whose shop has the series "saga", of Cain, Abel and Seth, and also Emma.
fn with_saga() -> TestClient {
  sam = signed_in("admin")
  add_books(sam, ["Abel", "Cain", "Emma", "Seth"])
  add_series(sam, "Saga", ["cain", "abel", "seth"])
  sam
}

fn saga_order(bookseller: TestClient) -> List<Text> {
  bookseller.send(Server.series.list())[0].books.map(book => book.id)
}

test "a series keeps the order that it's given" with scenarios {
  play(() => {
    sam = with_saga()
    expect saga_order(sam) == ["cain", "abel", "seth"]
    sam.send(Server.series.move_book("saga", "seth", "cain"))
    expect saga_order(sam) == ["seth", "cain", "abel"]
    sam.send(Server.series.move_book("saga", "cain", none))
    sam.send(Server.series.remove_book("saga", "seth"))
    expect saga_order(sam) == ["abel", "cain"]
    expect sam.send(Server.series.loose_books("")).map(book => book.id) == ["emma", "seth"]
  })
}

test "the next book is chosen from the first twenty that are listed and in no series"
    with scenarios {
  play(() => {
    (june, titles) = (signed_in("admin"), List.filled_by(25, i => "Volume {i + 1}"))
    add_books(june, titles)
    add_series(june, "Saga", ["volume-1"])
    june.send(Server.stock.set_withdrawn("volume-2", true))
    expect june.send(Server.series.loose_books("")).map(it => it.title) == titles[2..22]
    expect june.send(Server.series.loose_books("volume 25")).map(it => it.title) == ["Volume 25"]
  })
}

test "a screen that's behind can't move a book that has left, or delete unseen books"
    with scenarios {
  play(() => {
    sam = with_saga()
    seen = Seen.of(sam.send(Server.series.list())[0])
    sam.send(Server.series.remove_book("saga", "abel"))
    for (book_id, ahead_of) in [("abel", "cain"), ("seth", "abel")] {
      expect sam.send(Server.series.move_book("saga", book_id, ahead_of)) fails e
        and e.message.contains("has just changed this series")
    }

    expect sam.send(Server.series.delete(seen)) fails e and e.code == "changed_elsewhere"
    expect saga_order(sam) == ["cain", "seth"]
  })
}

test "of two series that claim a book at once, one gets it" with scenarios {
  play(() => {
    simulate(only: [], () => {
      sam = signed_in("admin")
      add_books(sam, ["Emma"])
      ids = ["One", "Two"].map(name => sam.send(Server.series.start(name)))
      replies = tasks.map_index(2, i => sam.post_call(Server.series.add_book(ids[i], "emma")))
      expect replies.count(reply => reply.status() == 200) == 1
      expect replies.count(reply => reply.contains("Emma is already in")) == 1
    })
  })
}

test "a series takes no withdrawn book, and has a name of its own" with scenarios {
  play(() => {
    sam = with_saga()
    sam.send(Server.stock.set_withdrawn("emma", true))
    expect sam.send(Server.series.add_book("saga", "emma")) fails e
      and e.message == "Emma has been withdrawn."
    expect sam.send(Server.series.start(" SAGA")) fails e
      and e.message == "There's already a series called SAGA."
  })
}

test "a reader can't change a series" with scenarios {
  play(() => {
    (sam, ann) = (with_saga(), joined("ann"))
    for call in [
      Server.series.add_book("saga", "emma"),
      Server.series.move_book("saga", "cain", none),
      Server.series.remove_book("saga", "cain"),
      Server.series.delete(Seen.of(sam.send(Server.series.list())[0])),
    ] {
      expect ann.send(call) fails e and e.kind is :forbidden
    }
  })
}

// ## Through the page

test "a bookseller builds a series, and readers see its order" with scenarios, test_tabs {
  play(() => {
    sam = signed_in("admin")
    add_books(sam, ["Abel", "Cain"])
    tab = sam.open_tab("/desk/series")
    tab.type("New series", "Saga")
    tab.click("Start a series")
    for title in ["Abel", "Cain"] {
      tab.type("Next book of Saga", title)
      wait(1s)
      tab.click("{title}, by A. Writer")
      tab.click("Add to Saga")
    }

    expect tab.texts(css(".entry")) == ["1. Abel", "2. Cain"]
    tab.set_network(:late_request(3s))
    tab.focus("Move Cain")
    for key in ["space", "up", "space"] { tab.press(key) }
    expect tab.texts(css(".entry")) == ["1. Cain", "2. Abel"]
    tab.set_network(:ok)
    wait(10s)

    page = joined("ann").open_tab("/books/abel")
    expect page.is_visible("Book 2 of 2 in Saga")
    expect page.texts(css(".series li")) == ["1. Cain", "2. Abel"]
  })
}

test "many series come in pages, can be searched, and a new one is turned to"
    with scenarios, test_tabs {
  play(() => {
    sam = signed_in("admin")
    for number in 1..=25 { add_series(sam, "Saga {number}", []) }
    tab = sam.open_tab("/desk/series")
    expect tab.count(css("article")) == 24 and tab.is_visible("25 series")
    tab.click(css("nav button", text: "2"))
    expect tab.texts(css("article h2")) == ["Saga 25"]

    tab.type("Find a series", "saga 7")
    wait(1s)
    expect tab.texts(css("article h2")) == ["Saga 7"]
    tab.type("New series", "Tales")
    tab.click("Start a series")
    expect tab.texts(css("article h2")) == ["Saga 25", "Tales"]
  })
}

test "a bookseller shortens, renames and deletes a series" with scenarios, test_tabs {
  play(() => {
    sam = with_saga()
    tab = sam.open_tab("/desk/series")
    tab.click("Take out Cain")
    tab.click("Rename Saga")
    tab.type("Name", "Epic")
    tab.click("Save")
    expect sam.open_tab("/books/seth").is_visible("Book 2 of 2 in Epic")
    tab.click("Delete Epic")
    tab.click("Delete")
    expect tab.has_text(css(".empty"), "No series yet.")
    expect sam.send(Server.catalog.book("seth")).series is none
  })
}

test "a withdrawn book keeps its place, and is marked at the desk" with scenarios, test_tabs {
  play(() => {
    sam = with_saga()
    (desk, page) = (sam.open_tab("/desk/series"), sam.open_tab("/books/cain"))
    page.click("Withdraw")
    page.click("Withdraw it")
    expect becomes_true(
      5s,
      () => desk.texts(css(".entry")) == ["1. Cain Withdrawn", "2. Abel", "3. Seth"],
    )
    expect sam.open_tab("/books/abel").is_visible("Book 2 of 3 in Saga")

    sam.send(Server.series.add_book("saga", "emma"))
    sam.send(Server.series.move_book("saga", "cain", "seth"))
    page.click("Bring it back")
    expect becomes_true(
      5s,
      () => desk.texts(css(".entry")) == ["1. Abel", "2. Cain", "3. Seth", "4. Emma"],
    )
  })
}
