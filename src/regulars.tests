import test_tabs { css }
import server/scenarios { TestClient }
import ./helpers/actions { add_books, joined_with }
import ./helpers/clients { joined, signed_in }
import ./main { play }

// Returns Ann and Bo.
fn gather_five_readers() -> (TestClient, TestClient) {
  add_books(signed_in("admin"), ["Ada", "Dune", "Emma", "Kim", "Nana"])
  _ = joined_with("cy", "ada 1, dune 1, emma 5")
  _ = joined_with("di", "ada 5, dune 4, emma 1 private")
  _ = joined_with("ed", "ada 5 private")
  (
    joined_with("ann", "ada 5, dune 4 private, emma 1, kim 4"),
    joined_with("bo", "ada 5, dune 5, emma 1, kim 3, nana 5"),
  )
}

test "a reader sees their matches, shared favorites, and everyone else" with scenarios, test_tabs {
  play(() => {
    tab = gather_five_readers().0.open_tab("/regulars")
    expect tab.texts(css(".kindred")) == ["75% bo 4 books in common, 2 shared favorites"]
    expect tab.attribute(css(".arc"), "stroke-dasharray") == "75 100"
    expect tab.count(css(".favorites a")) == 2 and tab.is_visible("Ada") and tab.is_visible("Dune")
    expect tab.texts(css(".list div")) == ["cy 3 shared ratings", "di 2 shared ratings"]
    expect tab.texts(css(".likeness")) == ["20% match", "Too few in common"]
  })
}

test "two readers are shown side by side, each with only their own secrets"
    with scenarios, test_tabs {
  play(() => {
    (ann, bo) = gather_five_readers()
    tab = ann.open_tab("/regulars")
    tab.click("bo")
    expect tab.is_visible("You've both rated 4 books.") and tab.is_visible("5 shared ratings")
    expect tab.texts(css("tbody a")) == ["Ada", "Dune", "Emma", "Kim"]
    expect tab.texts(css("tbody tr", showing: "Dune"))
      == ["Dune Shared favorite Private ★★★★☆ ★★★★★"]
    expect tab.texts(css("tbody tr", showing: "Kim")) == ["Kim ★★★★☆ ★★★☆☆"]

    other = bo.open_tab("/regulars")
    other.click("ann")
    expect other.texts(css("tbody a")) == ["Ada", "Emma", "Kim"]
    expect other.texts(css(".post h3")) == ["Kim", "Emma", "Ada"]
  })
}

test "a newcomer is compared with nobody, and nobody with themselves" with scenarios, test_tabs {
  play(() => {
    (ann, _) = gather_five_readers()
    tab = joined("flo").open_tab("/regulars")
    expect tab.has_text(css(".empty"), "No close matches yet.")
    tab.click("ann")
    expect tab.is_visible("You need 3 books in common to be compared.")
    own = ann.open_tab(tab.address())
    expect own.is_visible("This is what other regulars see of you.")
      and own.count(css(".ring")) == 0
    expect own.is_visible("3 shared ratings")
  })
}
