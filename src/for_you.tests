import test_tabs { BrowserTab, css }
import server/scenarios { TestClient }
import ./account { joined, signed_in }
import ./main { play }
import ./picks { pick }
import ./ratings { rate }
import ./series { add_series }
import ./stock { add_books }

// The series "Saga" is Cain, Abel and Seth. Returns the bookseller.
fn open_shop() -> TestClient {
  sam = signed_in("admin")
  add_books(sam, ["Abel", "Ada", "Cain", "Dune", "Emma", "Kim", "Nana", "Seth"])
  add_series(sam, "Saga", ["cain", "abel", "seth"])
  sam
}

fn offered(tab: BrowserTab) -> List<Text> { tab.texts(css(".offer h3")) }

test "a newcomer sees the newest staff picks, less those that they rate" with scenarios, test_tabs {
  play(() => {
    (sam, ann) = (open_shop(), joined("ann"))
    expect ann.open_tab("/").has_text(css(".empty"), "The booksellers have no picks for you")
    for id in ["emma", "ada", "kim"] { pick(sam, id, "Read {id}.") }
    tab = ann.open_tab("/")
    expect offered(tab) == ["Kim", "Ada", "Emma"] and tab.is_visible("0 of 3 rated")

    tab.click("I've read Ada")
    tab.click(css("input[value='2']"))
    tab.click("Keep this private")
    tab.click("Save")
    expect offered(tab) == ["Kim", "Emma"] and tab.is_visible("1 of 3 rated")
    expect tab.has_text(css("aside"), "Rate 2 more books")
  })
}

test "a staff pick that's a sequel gives way to the first unrated book" with scenarios, test_tabs {
  play(() => {
    (sam, ann) = (open_shop(), joined("ann"))
    pick(sam, "abel", "The middle.")
    pick(sam, "seth", "The end.")
    tab = ann.open_tab("/")
    expect offered(tab) == ["Cain"] and tab.texts(css(".eyebrow")) == ["Saga, book 1"]
    expect tab.texts(css(".detour")) == ["The pick is Seth, but this one comes first."]

    rate(ann, "cain", 4)
    tab.reload()
    expect offered(tab) == ["Abel"] and tab.count(css(".detour")) == 0
    expect tab.texts(css("blockquote")) == ["The middle."]
  })
}

test "a book that's turned down goes, and Undo brings it back as it was" with scenarios, test_tabs {
  play(() => {
    (sam, ann) = (open_shop(), joined("ann"))
    for id in ["emma", "kim"] { pick(sam, id, "Read {id}.") }
    tab = ann.open_tab("/")
    tab.click("Want to read Kim")
    tab.click("Not for me: Kim")
    expect offered(tab) == ["Emma"]
    tab.click("Undo")
    expect offered(tab) == ["Kim", "Emma"]
    expect tab.attribute("Want to read Kim", "aria-pressed") == "true"
  })
}
