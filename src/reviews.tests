import random
import test_tabs { BrowserTab, css }
import server/scenarios { TestClient, becomes_true, wait }
import ./helpers/actions { add_books, joined_with, rate }
import ./helpers/clients { joined, signed_in }
import ./main { play }
import ./ratings
import ./regulars

test "a book's figures count just its shared ratings, even for their owner"
    with scenarios, test_tabs {
  play(() => {
    add_books(signed_in("admin"), ["Emma", "Kim"])
    (ann, bo, cy, di) = (joined("ann"), joined("bo"), joined("cy"), joined("di"))
    rate(bo, "emma", 5, "Perfect.")
    rate(cy, "emma", 4)
    rate(di, "emma", 5)
    rate(ann, "emma", 1, "Tiresome.", is_private: true)
    rate(bo, "kim", 2)

    tab = each(ann, signed_in("admin")).open_tab("/books/emma")
    expect tab.texts(css(".average")) == ["4.7 from 3 shared ratings"]
    expect tab.texts(css(".tally dl div")) == ["5 ★ 2", "4 ★ 1", "3 ★ 0", "2 ★ 0", "1 ★ 0"]
    expect tab.count(css(".track span[style*='66%']")) == 1
    expect tab.texts(css(".post .reader")) == ["bo", "di", "cy"]
    expect tab.texts(css(".post .stars")) == ["★★★★★", "★★★★★", "★★★★☆"]
    expect tab.texts(css(".post .review")) == ["Perfect."]
  })
}

test "the board follows reviews as they're written and made private" with scenarios, test_tabs {
  play(() => {
    add_books(signed_in("admin"), ["Emma", "Kim"])
    (ann, bo) = (joined("ann"), joined("bo"))
    tab = bo.open_tab("/board")
    expect tab.has_text(css(".empty"), "Nothing is pinned up yet.")
    rate(bo, "emma", 3, "Long.")
    rate(bo, "kim", 3, " ")
    rate(ann, "kim", 5, "Vivid.")
    expect becomes_true(5s, () => tab.texts(css(".review")) == ["Vivid.", "Long."])
    expect tab.texts(css(".post h3")) == ["Kim", "Emma"]
      and tab.texts(css(".reader")) == ["ann", "bo"]

    rate(ann, "kim", 5, "Vivid.", is_private: true)
    expect becomes_true(5s, () => tab.texts(css(".review")) == ["Long."])
  })
}

// Returns the writer of twenty reviews, whose oldest is of the book "1".
fn fill_board() -> TestClient {
  sam = signed_in("admin")
  add_books(sam, List.filled_by(20, i => "{i + 1}"))
  for number in 1..=20 {
    rate(sam, "{number}", 3, "Review {number}")
    wait(1s)
  }

  sam
}

fn remove_rating(reader: TestClient, book_id: Str) {
  reader.send(Server.ratings.remove(book_id, Seen.of(reader.send(Server.ratings.mine(book_id)))))
}

test "older reviews begin where the newest end" with scenarios, test_tabs {
  play(() => {
    tab = fill_board().open_tab("/board")
    expect tab.count(css(".post")) == 18
    tab.click("Older reviews")
    expect tab.texts(css(".review")) == ["Review 2", "Review 1"]
      and not tab.is_visible("Older reviews")
  })
}

test "a later page that has emptied says that there are no older reviews"
    with scenarios, test_tabs {
  play(() => {
    (sam, tab) = (fill_board(), joined("ann").open_tab("/board"))
    tab.click("Older reviews")
    for id in ["1", "2"] { remove_rating(sam, id) }
    expect becomes_true(5s, () => tab.texts(css(".empty")) == ["There are no older reviews."])
    tab.click("Newest reviews")
    expect tab.count(css(".post")) == 18 and tab.count(css(".empty")) == 0
  })
}

test "at any address, the board only says that it's empty when it is" with scenarios, test_tabs {
  set_time_limit(2m)
  play(() => {
    sam = fill_board()
    cursor = sam.send(Server.reviews.board(none)).next else never
    (tab, query) =
      (sam.open_tab("/board"), each("", "?before=", "?before=nonsense", "?before={cursor}"))

    // The oldest go first, and their stars stay. The later page has just the two oldest.
    for number in 1..=20 {
      rate(sam, "{number}", 3)
      tab.visit("/board{query}")
      expected: List<Text> = if number == 20 {
        ["Nothing is pinned up yet. Review a book, and yours will be the first."]
      } else if number >= 2 and query.ends_with(cursor) {
        ["There are no older reviews."]
      } else {
        []
      }

      expect becomes_true(5s, () => tab.texts(css(".empty")) == expected)
    }
  })
}

test "a bookseller takes down a review's words, and its writer is told" with scenarios, test_tabs {
  play(() => {
    (sam, ann) = (signed_in("admin"), joined("ann"))
    add_books(sam, ["Emma"])
    rate(ann, "emma", 2, "Something rude.")
    tab = sam.open_tab("/board")
    tab.click("Take down ann's review of Emma")
    tab.click("Take it down")
    expect tab.count(css(".post")) == 0

    own = ann.open_tab("/books/emma")
    expect own.texts(css(".post .stars")) == ["★★☆☆☆"] and own.count(css(".review")) == 0
    expect own.has_text(css(".alert"), "A bookseller took down the words of your review.")
    expect sam.open_tab("/books/emma").count(css(".alert")) == 0
  })
}

test "words that were taken down go back up if their writer saves them again" with scenarios {
  play(() => {
    (june, bo) = (signed_in("admin"), joined("bo"))
    add_books(june, ["Emma"])
    rate(bo, "emma", 2, "Rude.")
    june.send(Server.reviews.take_down(Seen.of(june.send(Server.reviews.board(none)).posts[0])))
    expect bo.send(Server.catalog.book("emma")).is_my_review_taken_down

    rate(bo, "emma", 2, "Rude.")
    expect june.send(Server.reviews.board(none)).posts.map(it => it.review) == ["Rude."]
    expect not bo.send(Server.catalog.book("emma")).is_my_review_taken_down
  })
}

test "a review isn't taken down by a reader, or once it's rewritten or private"
    with scenarios, test_tabs {
  play(() => {
    (sam, ann, bo) = (signed_in("admin"), joined("ann"), joined("bo"))
    add_books(sam, ["Emma"])
    rate(ann, "emma", 2, "Something rude.")
    taking_down = Server.reviews.take_down(Seen.of(sam.send(Server.reviews.board(none)).posts[0]))
    expect sam.open_tab("/board").count(css(".post button")) == 1
    expect bo.open_tab("/board").count(css(".post button")) == 0
    expect bo.send(taking_down) fails e and e.kind is :forbidden
    rate(ann, "emma", 2, "Something kinder.")
    expect sam.send(taking_down) fails e and e.code == "changed_elsewhere"
    rate(ann, "emma", 2, "Something rude.", is_private: true)
    expect sam.send(taking_down) fails e and e.message == "That review is no longer shared."
  })
}

// Returns how many lines each review on the page takes up, in a browser that lays them out.
fn line_counts(tab: BrowserTab, line_height: F64) -> List<Int?> {
  tab.bounding_boxes(css(".review")).map(box => (box.height / line_height).round().to_int())
}

test "a review's blank lines show as one, and its breaks after the tenth as spaces"
    with scenarios, test_tabs {
  set_time_limit(2m)
  play(() => {
    add_books(signed_in("admin"), ["Ada", "Dune", "Emma", "Kim"])
    (ann, bo) =
      (joined_with("ann", "ada 5, dune 5, emma 5"), joined_with("bo", "ada 5, dune 5, emma 5"))
    rate(bo, "kim", 5, "One line")
    tab = ann.open_tab("/board")
    line_height = tab.bounding_box(css(".review")).height

    numbers = List.filled_by(20, i => "{i + 1}").join("\n")
    (review, line_count) = each(("a{"\n".repeat(598)}b", 3), (numbers, 11))
    rate(bo, "kim", 5, review)
    bo_id = ann.send(Server.regulars.list()).closest[0].id
    for address in ["/board", "/books/kim", "/regulars/{bo_id}", "/"] {
      tab.visit(address)
      expect line_counts(tab, line_height) == [line_count]
      expect tab.texts(css(".review"))[0].contains(review.words().list().join(" "))
    }

    own = bo.open_tab("/books/kim")
    expect line_counts(own, line_height) == [line_count, line_count]
    own.click("Change")
    expect own.value("Your review") == review
  })
}

const line_breaks = ["\n", "\r\n", "\r", "\u{b}", "\u{c}", "\u{85}", "\u{2028}", "\u{2029}"]
const blanks = ["", "", " ", " \t ", "\u{a0}", "\u{3000}"]

// Returns a review of up to twelve x's, with line breaks before each and after the last, and how
// many lines it should take up.
fn drawn_review(seed: Int) -> (Text, Int) {
  var rng = random.new(seed)
  line_break = line_breaks[rng.below(line_breaks.size)]
  word_count = 1 + rng.below(12)
  var review = "", line_count = 1
  for at in 0..=word_count {
    break_count = [0, 1, 1, 2, 3, 7][rng.below(6)]
    for _ in 0..break_count { review += "{blanks[rng.below(blanks.size)]}{line_break}" }
    if at == word_count { break }
    review += "x"
    line_count += min(break_count, if at == 0 { 1 } else { 2 })
  }

  (review, min(line_count, 11))
}

test "any review keeps its words and its paragraphs, within eleven lines"
    with scenarios, test_tabs {
  set_time_limit(2m)
  play(() => {
    sam = signed_in("admin")
    add_books(sam, List.filled_by(54, i => "{i}"))
    rate(sam, "0", 3, "One line")
    tab = sam.open_tab("/board")
    line_height = tab.bounding_box(css(".review")).height

    drawn = List.filled_by(54, seed => drawn_review(seed))
    for i, (review, _) in reverse drawn {
      wait(1s)
      rate(sam, "{i}", 3, review)
    }

    tab.reload()
    for page in drawn.chunks(18) {
      expect line_counts(tab, line_height) == page.map(it => some(it.1))
      expect tab.texts(css(".review")).map(text => text.count("x"))
        == page.map(it => it.0.count("x"))
      if tab.is_visible("Older reviews") { tab.click("Older reviews") }
    }
  })
}
