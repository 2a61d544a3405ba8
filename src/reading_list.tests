import test_tabs { css }
import server/scenarios { wait }
import ./helpers/actions { add_books, rate }
import ./helpers/clients { joined, signed_in }
import ./main { play }

test "a book stays on the reading list until it's rated or taken off" with scenarios, test_tabs {
  play(() => {
    add_books(signed_in("admin"), ["Ada", "Dune", "Emma", "Kim"])
    ann = joined("ann")
    ann.send(Server.reading_list.set_mark("ada", :passed))
    tab = ann.open_tab("/shelf")
    for title in ["Kim", "Emma", "Dune"] {
      tab.visit("/books/{title.lower_ascii()}")
      tab.click("Want to read {title}")
    }

    tab.click("Shelf")
    tab.click("Want to read (3)")
    expect tab.texts(css(".marked h3")) == ["Dune", "Emma", "Kim"]
    tab.click("Take off: Dune")
    tab.click("Rate Kim")
    tab.click(css("input[value='4']"))
    tab.click("Save")
    expect tab.texts(css(".marked h3")) == ["Emma"]
    tab.click("Not for me (1)")
    expect tab.texts(css(".marked h3")) == ["Ada"]
    expect joined("bo").send(Server.reading_list.mine()) == ReadingList { wanted: [], passed: [] }
  })
}

test "the bookmark shows at once, and goes back if it can't be saved" with scenarios, test_tabs {
  play(() => {
    add_books(signed_in("admin"), ["Emma"])
    tab = joined("ann").open_tab("/books/emma")
    tab.set_network(:offline)
    tab.click("Want to read Emma")
    expect tab.attribute("Want to read Emma", "aria-pressed") == "true"
    wait(1m)
    expect tab.attribute("Want to read Emma", "aria-pressed") == "false"
  })
}

test "a book that's rated or unknown can't be marked" with scenarios {
  play(() => {
    add_books(signed_in("admin"), ["Emma"])
    ann = joined("ann")
    rate(ann, "emma", 3, is_private: each(false, true))
    expect ann.send(Server.reading_list.set_mark("emma", :wanted)) fails e
      and e.message == "You've already rated Emma."
    expect ann.send(Server.reading_list.set_mark("kim", :wanted)) fails e and e.kind is :not_found
  })
}

test "rating a book clears either mark, and leaves the other books' alone" with scenarios {
  play(() => {
    add_books(signed_in("admin"), ["Ada", "Emma", "Kim"])
    ann = joined("ann")
    ann.send(Server.reading_list.set_mark("ada", :wanted))
    ann.send(Server.reading_list.set_mark("kim", :passed))
    ann.send(Server.reading_list.set_mark("emma", each(Mark.wanted, Mark.passed)))
    rate(ann, "emma", 3, is_private: each(false, true))
    list = ann.send(Server.reading_list.mine())
    expect list.wanted.map(book => book.id) == ["ada"]
      and list.passed.map(book => book.id) == ["kim"]
  })
}

test "clearing a mark from a screen that's behind leaves the book's rating" with scenarios {
  play(() => {
    add_books(signed_in("admin"), ["Emma"])
    (ann, is_private) = (joined("ann"), each(false, true))
    rate(ann, "emma", 3, "Hm.", is_private)
    ann.send(Server.reading_list.set_mark("emma", none))
    expect ann.send(Server.ratings.mine("emma"))
      == ratings.Opinion { stars: 3, review: "Hm.", is_private }
  })
}
