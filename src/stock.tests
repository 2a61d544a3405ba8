import test_tabs { css }
import server/scenarios { TestClient, anonymous }
import ./account { joined, signed_in }
import ./main { play }

// Adds novels by one author, whose ids are then their titles in lower case.
pub fn add_books(bookseller: TestClient, titles: List<Text>) {
  for title in titles {
    _ = bookseller.send(Server.stock.add(Details { title, author: "A. Writer" }))
  }
}

test "a bookseller adds a book, and it's listed in order" with scenarios, test_tabs {
  play(() => {
    sam = signed_in("admin")
    tab = sam.open_tab("/desk")
    expect tab.is_visible("No books yet. Add the first one.")
    add_books(sam, ["Zazie"])
    tab.click("Add a book")
    tab.type("Title", " Dune ")
    tab.type("Author", "Frank Herbert")
    tab.type("Genre", "Science fiction")
    tab.click("Add")
    expect tab.texts(css("tbody tr"))
      == ["Dune Frank Herbert Science fiction", "Zazie A. Writer Fiction"]
  })
}

test "a book can't be added twice, however it's typed" with scenarios, test_tabs {
  play(() => {
    sam = signed_in("admin")
    add_books(sam, ["Emma"])
    tab = sam.open_tab("/desk")
    tab.click("Add a book")
    tab.type("Title", "EMMA ")
    tab.type("Author", "a. writer")
    tab.click("Add")
    expect tab.is_visible("EMMA by a. writer is already in the catalog.")
    expect sam.send(Server.stock.add(Details { title: "Emma", author: "Another" })) == "emma-2"
  })
}

test "only a bookseller can add a book" with scenarios {
  play(() => {
    adding = Server.stock.add(Details { title: "Emma", author: "Jane Austen" })
    expect joined("ann").send(adding) fails e and e.kind is :forbidden
    expect anonymous().send(adding) fails e and e.kind is :signed_out
  })
}
