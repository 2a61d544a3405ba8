import test_tabs { css }
import server/scenarios { wait }
import ./helpers/actions { add_books, rate }
import ./helpers/clients { joined, signed_in }
import ./main { play }

test "a shelf has its owner's shared and private ratings, newest first" with scenarios, test_tabs {
  play(() => {
    add_books(signed_in("admin"), ["Dune", "Emma", "Kim"])
    (ann, bo) = (joined("ann"), joined("bo"))
    expect ann.open_tab("/shelf").is_visible("The books that you rate will be kept here.")
    rate(bo, "dune", 1, is_private: true)
    for (book_id, stars, is_private) in [("kim", 2, false), ("dune", 5, true), ("emma", 4, false)] {
      rate(ann, book_id, stars, is_private: is_private)
      wait(1m)
    }

    tab = ann.open_tab("/shelf")
    expect tab.is_visible("3 books rated, 1 of them privately.")
    expect tab.texts(css("tbody a")) == ["Emma", "Dune", "Kim"]
    expect tab.texts(css("tbody .stars")) == ["★★★★☆", "★★★★★", "★★☆☆☆"]
    expect tab.count(css("tbody tr", showing: "Private")) == 1
    tab.click("Change Kim")
    tab.click("Keep this private")
    tab.click("Save")
    expect tab.is_visible("3 books rated, 2 of them privately.")
  })
}
