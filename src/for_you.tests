import test_tabs { css }
import server/scenarios { TestClient, becomes_true }
import ./helpers/actions { add_books, add_series, joined_with, offered, pick, rate }
import ./helpers/clients { joined, signed_in }
import ./helpers/sample { add_reader }
import ./main { play }
import ./series
import ./stock

// The series "Saga" is Cain, Abel and Seth. Returns the bookseller.
fn stock_books_and_saga() -> TestClient {
  sam = signed_in("admin")
  add_books(sam, ["Abel", "Ada", "Cain", "Dune", "Emma", "Kim", "Nana", "Seth"])
  add_series(sam, "Saga", ["cain", "abel", "seth"])
  sam
}

// For tests that have a State but no server. It isn't in helpers/, since `page_for` is private.
pub fn first_screen(db: State, reader_id: Str) -> ForYou {
  page_for(db.shop, access.viewer_with_id(db, reader_id))
}

fn recommended_to(reader: TestClient) -> List<Text> {
  reader.send(Server.for_you.page()).recommendations.map(it => copy it.offer.book.id)
}

test "only the best twenty are recommended" {
  loved_count = each(19, 20, 21, 30)
  var db = State {}, liked = ""
  for number in 1..loved_count { liked += ", book-{number.zero_pad(2)} 4" }
  add_reader(edit db, "ann", "a 5, b 4, c 1")
  add_reader(edit db, "bo", "a 5, b 4, c 1, zenith 5{liked}")
  ids = first_screen(db, "ann").recommendations.map(it => copy it.offer.book.id)
  expect ids.size == min(loved_count, 20) and ids[..2] == ["zenith", "book-01"]
}

test "a newcomer sees the newest staff picks, less those that they rate" with scenarios, test_tabs {
  play(() => {
    (sam, ann) = (stock_books_and_saga(), joined("ann"))
    expect ann.open_tab("/").has_text(css(".empty"), "The booksellers have no picks for you")
    for id in ["emma", "ada", "kim"] { pick(sam, id, "Read {id}.") }
    tab = ann.open_tab("/")
    expect offered(tab) == ["Kim", "Ada", "Emma"] and tab.is_visible("0 of 3 rated")

    tab.click("I've read Ada")
    tab.click(css("input[value='2']"))
    tab.click("Keep this private")
    tab.click("Save")
    expect offered(tab) == ["Kim", "Emma"] and tab.is_visible("1 of 3 rated")
    expect tab.has_text(css("aside"), "Rate 2 more books")
  })
}

test "a staff pick that's a sequel gives way to the first unrated book" with scenarios, test_tabs {
  play(() => {
    (sam, ann) = (stock_books_and_saga(), joined("ann"))
    pick(sam, "abel", "The middle.")
    pick(sam, "seth", "The end.")
    tab = ann.open_tab("/")
    expect offered(tab) == ["Cain"] and tab.texts(css(".eyebrow")) == ["Saga, book 1"]
    expect tab.texts(css(".detour")) == ["The pick is Seth, but this one comes first."]

    rate(ann, "cain", 4)
    tab.reload()
    expect offered(tab) == ["Abel"] and tab.count(css(".detour")) == 0
    expect tab.texts(css("blockquote")) == ["The middle."]
  })
}

test "a book that's turned down goes, and Undo brings it back as it was" with scenarios, test_tabs {
  play(() => {
    (sam, ann) = (stock_books_and_saga(), joined("ann"))
    for id in ["emma", "kim"] { pick(sam, id, "Read {id}.") }
    tab = ann.open_tab("/")
    tab.click("Want to read Kim")
    tab.click("Not for me: Kim")
    expect offered(tab) == ["Emma"]
    tab.click("Undo")
    expect offered(tab) == ["Kim", "Emma"]
    expect tab.attribute("Want to read Kim", "aria-pressed") == "true"
  })
}

test "the third rating turns staff picks into recommendations, with their reasons"
    with scenarios, test_tabs {
  play(() => {
    pick(stock_books_and_saga(), "nana", "Read it.")
    bo = joined_with("bo", "ada 5, dune 5, emma 1, seth 5")
    rate(bo, "kim", 4, "A fine road.")
    ann = joined_with("ann", "ada 5, dune 4 private")
    tab = ann.open_tab("/")
    expect offered(tab) == ["Nana"] and tab.is_visible("Staff picks, while we get to know you.")

    rate(ann, "emma", 2)
    expect becomes_true(5s, () => offered(tab) == ["Cain", "Kim"])
    expect tab.texts(css(".verdict")) == [
      "bo, your 70% match, loved Seth ★★★★★ That comes later in the series, so read this first.",
      "bo, your 70% match, loved it ★★★★☆",
    ]
    expect tab.texts(css(".offer:last-child .evidence li")) == [
      "You both loved Ada (5★ each)",
      "You both loved Dune (you 4★, bo 5★)",
      "You both rated Emma (you 2★, bo 1★)",
    ]
    expect tab.count(css(".offer:last-child .evidence li:nth-child(2) [role=img]")) == 1
    expect tab.texts(css(".review")) == ["“A fine road.”"]
      and not tab.is_visible("Find your matches")
    expect tab.texts(css(".kindred")) == ["70% bo 3 books in common, 2 shared favorites"]
  })
}

test "a sequel's review isn't quoted, and other fans are listed" with scenarios, test_tabs {
  play(() => {
    _ = stock_books_and_saga()
    rate(joined_with("bo", "ada 5, dune 5, emma 1"), "abel", 5, "Cain did it.")
    _ = joined_with("cy", "ada 4, dune 5, emma 1, cain 4")
    tab = joined_with("ann", "ada 5, dune 5, emma 1").open_tab("/")
    expect offered(tab) == ["Cain"] and not tab.has_text(css("main"), "Cain did it.")
    tab.click("Also recommended by cy")
    expect tab.texts(css("details .verdict")) == ["cy, your 75% match, loved it ★★★★☆"]
  })
}

test "staff picks come back when the matches have nothing, or are gone" with scenarios, test_tabs {
  play(() => {
    pick(stock_books_and_saga(), "nana", "Read it.")
    bo = joined_with("bo", "ada 5, dune 5, emma 1, kim 5")
    tab = joined_with("ann", "ada 5, dune 5, emma 1").open_tab("/")
    expect offered(tab) == ["Kim"]

    rate(bo, "kim", 5, is_private: true)
    expect becomes_true(5s, () => offered(tab) == ["Nana"])
    expect tab.has_text(css("main"), "Your matches have nothing new for you just now")
    rate(bo, "emma", 1, is_private: true)
    expect becomes_true(
      5s,
      () => tab.is_visible("Staff picks, until we find a regular who reads like you."),
    )
  })
}

test "one match's love displaces the staff picks, though another disliked the book" with scenarios {
  play(() => {
    pick(stock_books_and_saga(), "emma", "Read it.")
    _ = joined_with("bo", "ada 3, kim 3, nana 3, dune 4")
    _ = joined_with("cy", "ada 3, kim 3, nana 3, dune 1")
    reply = joined_with("ann", "ada 3, kim 3, nana 3").send(Server.for_you.page())
    expect reply.recommendations.map(it => it.offer.book.id) == ["dune"] and reply.picks.is_empty()
    expect reply.recommendations[0].reasons.map(it => it.name) == ["bo"]
  })
}

test "a withdrawn book can be rated and counts toward a match, but isn't offered" with scenarios {
  play(() => {
    sam = stock_books_and_saga()
    _ = joined_with("bo", "ada 5, dune 5, emma 1, kim 5, nana 5")
    for id in ["emma", "kim"] { sam.send(Server.stock.set_withdrawn(id, true)) }
    ann = joined_with("ann", "ada 5, dune 5, emma 1")
    expect ann.send(Server.for_you.page()).closest.map(it => "{it.name} {it.overlap}") == ["bo 3"]
    expect recommended_to(ann) == ["nana"]
  })
}

test "a bookseller's new order changes which book stands in for a sequel" with scenarios {
  play(() => {
    sam = stock_books_and_saga()
    _ = joined_with("bo", "ada 5, dune 5, emma 1, seth 5")
    ann = joined_with("ann", "ada 5, dune 5, emma 1")
    expect recommended_to(ann) == ["cain"]
    sam.send(Server.series.move_book("saga", "abel", "cain"))
    expect recommended_to(ann) == ["abel"]
    sam.send(Server.series.remove_book("saga", "abel"))
    expect recommended_to(ann) == ["cain"]
    sam.send(Server.series.move_book("saga", "seth", "cain"))
    expect recommended_to(ann) == ["seth"]
  })
}

// Ann's only match loves the third book, and the second is a staff pick. Returns the bookseller and
// Ann.
fn offer_saga() -> (TestClient, TestClient) {
  sam = stock_books_and_saga()
  pick(sam, "abel", "The middle.")
  _ = joined_with("bo", "ada 5, dune 5, emma 1, seth 5")
  ann = joined_with("ann", "ada 5, dune 5, emma 1")
  expect recommended_to(ann) == ["cain"]
  (sam, ann)
}

test "a withdrawn first book holds back its series, until it's rated or brought back"
    with scenarios, test_tabs {
  play(() => {
    (sam, ann) = offer_saga()
    sam.send(Server.stock.set_withdrawn("cain", true))
    tab = ann.open_tab("/")
    expect offered(tab).is_empty() and tab.texts(css(".by-authors h3")) == ["Kim"]

    if each(false, true) {
      sam.send(Server.stock.set_withdrawn("cain", false))
      expect recommended_to(ann) == ["cain"]
    } else {
      rate(ann, "cain", 3, is_private: true)
      tab.reload()
      expect recommended_to(ann) == ["abel"] and tab.texts(css(".eyebrow")) == ["Saga, book 2"]
    }
  })
}

test "a withdrawn sequel leads to an earlier book if it's loved, but its pick ends" with scenarios {
  play(() => {
    (sam, ann) = offer_saga()
    sam.send(Server.stock.set_withdrawn("seth", true))
    expect recommended_to(ann) == ["cain"]

    expect sam.send(Server.for_you.page()).picks.map(it => it.offer.book.id) == ["cain"]
    sam.send(Server.stock.set_withdrawn("abel", true))
    expect sam.send(Server.for_you.page()).picks.is_empty()
  })
}
