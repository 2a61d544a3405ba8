// Fills a shop with text that would reorder the words around it, and reads every screen.
import calls { Edit }
import test_tabs { BrowserTab, css }
import server/scenarios { TestClient, wait }
import ./helpers/actions { add_books, add_series, choose, give_isbns, joined_with, pick, rate }
import ./helpers/clients { rename_to, signed_in }
import ./main { play }
import ./picks
import ./reading_list
import ./regulars
import ./series
import ./shop { UserName }
import ./stock { Details }

// Each is put in every name, title, review and note.
const endings: List<Text> = [
  " שלום",
  " سلام",
  "\u{202e}",
  "\u{2069}\u{202e}שלום\u{2067}",  // This would break out of an isolate, or a <bdi>.
  "שלום\u{2029}\u{202b}עולם",      // So would this, since a new paragraph ends one.
]

// Whether nothing in it can move what's around it, by Unicode's bidirectional algorithm. Each
// right-to-left letter has to be inside an isolate, which is closed before its paragraph ends.
fn keeps_its_order(shown: Str) -> Bool {
  var depth = 0
  for c in shown.chars {
    match c {
      '\u{2068}' => depth += 1
      '\u{2069}' if depth > 0 => depth -= 1
      '\u{202a}'..='\u{202e}' | '\u{2066}'..='\u{2069}' => return false
      '\u{2029}' if depth > 0 => return false
      '\u{590}'..='\u{6ff}' if depth == 0 => return false
      else => {}
    }
  }

  depth == 0
}

// `words` are some that have to be showing.
fn expect_in_order(tab: BrowserTab, words: Str) {
  expect tab.has_text(css("body"), words)
  expect tab.texts(css("body, body *")).filter(text => not keeps_its_order(text)) == []
  expect keeps_its_order(tab.title())
}

// Returns June, who is a bookseller, and Ann. Ann has every kind of card, and June has the picks.
// People keep Latin initials, which an avatar draws in a box of their own.
fn end_every_text_with(ending: Str) -> (TestClient, TestClient) {
  june = signed_in("admin")
  rename_to(june, UserName("June {ending} X"))
  for line in "Ada A,Kim K,Nana N,Dune D,Emma E,Gone G,Cain C,Abel C,One O,Two A".split(',') {
    [title, author] = line.words().list() else never
    details = Details { title: "{title}{ending}", author: "{author}{ending}", blurb: "B{ending}" }
    _ = june.send(Server.stock.add(details))
  }

  add_series(june, "Saga{ending}", ["cain", "abel"])
  add_series(june, "Pair{ending}", ["one", "two"])
  pick(june, "abel", "Read it{ending}")
  give_isbns(june, "ada", ["0141439580"])
  june.send(Server.stock.set_withdrawn("gone", true))
  for login in ["bo", "cy", "di"] {
    fan = joined_with(login, "kim 3, nana 3, ada 4, abel 5")
    rename_to(fan, UserName("{login} {ending} X"))
    rate(fan, "dune", 5, "Vast{ending}\nDry{ending}")
  }

  rename_to(joined_with("ed", "kim 1"), UserName("Ed {ending} X"))
  ann = joined_with("ann", "kim 3, nana 3")
  rename_to(ann, UserName("Ann {ending} X"))
  rate(ann, "ada", 5, "Mine{ending}")
  ann.send(Server.reading_list.set_mark("emma", :wanted))
  (june, ann)
}

test "nothing that's typed reorders a reader's screens" with scenarios, test_tabs {
  set_time_limit(2m)
  play(() => {
    (_, ann) = end_every_text_with(endings[each(0..5)])
    match_id = ann.send(Server.regulars.list()).closest[0].id
    tab = ann.open_tab("/")
    tab.click(css(".offer:first-child summary"))
    expect_in_order(tab, "also wrote")
    tab.hover(css(".kindred:first-child .favorites a"))
    wait(2s)
    expect_in_order(tab, "shared favorite")
    tab.click(css(".by-authors .answers button:last-child"))
    expect_in_order(tab, "We won't suggest")

    for (address, words) in [
      ("/books", "9 books"),
      ("/books/abel", "Staff pick, by"),
      ("/books/dune", "Vast"),
      ("/board", "Vast"),
      ("/regulars", "Everyone else"),
      ("/regulars/{match_id}", "Shared favorite"),
      ("/shelf", "Mine"),
      ("/shelf?part=wanted", "Take off"),
      ("/books/ada", "Your rating"),
    ] {
      tab.visit(address)
      expect_in_order(tab, words)
    }

    tab.click("Change")
    expect_in_order(tab, "Keep this private")
    tab.click("Save")
    expect_in_order(tab, "is saved.")
  })
}

test "nothing that's typed reorders a bookseller's screens" with scenarios, test_tabs {
  set_time_limit(2m)
  play(() => {
    ending = endings[each(0..5)]
    (june, _) = end_every_text_with(ending)
    tab = june.open_tab("/")
    expect_in_order(tab, "The pick is")
    for (address, button, words) in [
      ("/desk", "Add a book", "Withdrawn"),
      ("/desk/people", "Manage bo@example.com", "Disable"),
      ("/books/ada", "Withdraw", "Withdraw it"),
      ("/books/ada", "Staff pick", "Newcomers will see"),
      ("/books/ada", css(".byline button"), "Take it down"),
      ("/desk/series", css("article:first-child .heading button:last-child"), "Its books stay"),
    ] {
      tab.visit(address)
      tab.click(button)
      expect_in_order(tab, words)
    }

    tab.visit("/desk/series")
    tab.type(css("article:first-child [role=combobox]"), "Emma")
    wait(1s)
    expect_in_order(tab, ", by ")

    tab.visit("/desk/import")
    choose(
      tab,
      """
        New,New,Crime,0141439580,,
        Cain_,C_,Crime,,Other_,1
        New_,New_,Crime,,Saga_,1
        New_,New_,Crime,,Saga_,9
        New_,New_,Crime,,Saga_,First_
        New_,New_,Crime,123_x,,
        New_,New_,Cookery_,,,
        Emma_,Another_,Crime,,,
        Emma_,A third_,Crime,,,
        """.replace("_", ending),
    )
    expect tab.count(css(".skipped tbody tr")) == 7 and tab.count(css(".flagged tbody tr")) == 2
    expect_in_order(tab, "Its ISBN belongs to")
  })
}

test "nothing that's typed reorders a refusal" with scenarios {
  play(() => {
    ending = endings[each(0..5)]
    (june, ann) = end_every_text_with(ending)
    new = Details { title: "New", author: "New" }
    for reply in [
      june.post_call(Server.stock.add(Details { title: "Ada{ending}", author: "A{ending}" })),
      june.post_call(Server.stock.add(Details { ..new, isbns: ["0141439580"] })),
      june.post_call(Server.stock.add(Details { ..new, isbns: ["123{ending}"] })),
      june.post_call(Server.series.start("Saga{ending}")),
      june.post_call(Server.series.add_book("saga", "gone")),
      june.post_call(Server.series.add_book("saga", "one")),
      june.post_call(Server.picks.save("gone", Edit<shop.PickNote?>.of(none, "Read it."))),
      ann.post_call(Server.reading_list.set_mark("ada", :wanted)),
    ] {
      expect reply.status() == 400 and keeps_its_order(reply.text_at("message"))
    }
  })
}

// Stet's own sentence quotes the text just as it's saved, so that has to come last, on its own
// line.
test "nothing that's typed reorders a form's note of someone else's change"
    with scenarios, test_tabs {
  play(() => {
    june = signed_in("admin")
    tab = june.open_tab("/account")
    tab.type("The name that other regulars see", "Mine")
    name = UserName("Theirs{endings[each(0..5)]}")
    rename_to(june, name)
    wait(3s)
    tab.click("Change name")
    expect tab.has_text(
      css(".field-error"),
      "This changed while you were editing, to: \u{2068}Theirs",
    )
    [note, keep, use] = tab.bounding_boxes(css(".field-error > *")) else never
    expect note.y + note.height <= keep.y and keep.x < use.x
  })
}

// ## A name in a recommendation

// Returns Ann's first screen, on which Bo recommends Dune, and Bo.
fn recommended_by_bo() -> (BrowserTab, TestClient) {
  add_books(signed_in("admin"), ["Ada", "Dune", "Kim", "Nana"])
  bo = joined_with("Bo", "kim 3, nana 3, ada 4, dune 5")
  (joined_with("ann", "kim 3, nana 3, ada 5").open_tab("/"), bo)
}

test "a name that reverses text doesn't turn a recommendation backward" with scenarios, test_tabs {
  play(() => {
    (tab, bo) = recommended_by_bo()
    stars = tab.bounding_box(css(".verdict .stars"))
    rename_to(bo, "Bo\u{202e}")
    tab.reload()
    expect tab.bounding_box(css(".verdict .stars")) == stars
    expect tab.texts(css(".verdict")) == ["Bo, your 75% match, loved it ★★★★★"]
    expect tab.has_text(css(".evidence"), "(you 5★, Bo 4★)")
  })
}

test "a Hebrew name is kept apart from the stars that follow it" with scenarios, test_tabs {
  play(() => {
    (tab, bo) = recommended_by_bo()
    rename_to(bo, "שרה לוי")
    tab.reload()
    expect tab.has_text(css(".evidence"), "(you 5★, \u{2068}שרה לוי\u{2069} 4★)")
  })
}
