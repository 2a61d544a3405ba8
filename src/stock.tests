import tasks
import test_tabs { BrowserTab, css }
import server/scenarios { anonymous, becomes_true }
import ./catalog
import ./helpers/actions { add_books, give_isbns }
import ./helpers/clients { joined, signed_in }
import ./helpers/stock_lists { list_of }
import ./main { play }

test "a bookseller adds a book, and it's listed in order" with scenarios, test_tabs {
  play(() => {
    sam = signed_in("admin")
    tab = sam.open_tab("/desk")
    expect tab.is_visible("No books yet. Add the first one.")
    add_books(sam, ["Zazie"])
    tab.click("Add a book")
    tab.type("Title", " Dune ")
    tab.type("Author", "Frank Herbert")
    tab.type("Genre", "Science fiction")
    tab.click("Add")
    expect tab.texts(css("tbody tr"))
      == ["Dune Frank Herbert Science fiction", "Zazie A. Writer Fiction"]
  })
}

test "a book is refused for its name before its ISBNs, and may respell its own" with scenarios {
  play(() => {
    june = signed_in("admin")
    emma = Details { title: "Emma", author: "Jane Austen", isbns: ["9780141439587"] }
    id = june.send(Server.stock.add(emma))
    for (title, typed, refusal) in [
      ("\u{200e}", "123", "Enter a title of up to 150 characters."),
      ("EMMA", "123", "EMMA by Jane Austen is already in the catalog."),
      ("Kim", "123", "123 isn't an ISBN. Check its digits."),
      ("Kim", "0141439580", "9780141439587 belongs to Emma by Jane Austen."),
    ] {
      adding = Server.stock.add(Details { ..emma, title, isbns: [typed] })
      expect june.send(adding) fails e and e.message == refusal
    }

    expect june.send(Server.stock.list()).map(it => it.title) == ["Emma"]
    respelling = Edit.of(emma, Details { ..emma, title: " EMMA " })
    expect june.send(Server.stock.update(id, respelling)) == Details { ..emma, title: "EMMA" }
  })
}

test "an edit doesn't overwrite another bookseller's, or copy another book"
    with scenarios, test_tabs {
  play(() => {
    sam = signed_in("admin")
    add_books(sam, ["Emma", "Kim"])
    was = sam.send(Server.catalog.book("emma")).details
    tab = sam.open_tab("/books/emma")
    tab.click("Edit details")
    tab.type("Author", "Jane Austen")
    tab.click("Save")
    expect tab.is_visible("by Jane Austen")

    late = Edit.of(was, Details { ..was, author: "J. Austin" })
    expect sam.send(Server.stock.update("emma", late)) fails e and e.code == "changed_elsewhere"
    now = sam.send(Server.catalog.book("emma")).details
    expect sam.send(Server.stock.update("emma", Edit.of(now, Details {
      ..was,
      title: "Kim",
    }))) fails e and e.message == "Kim by A. Writer is already in the catalog."
  })
}

test "a withdrawn book isn't listed until it's brought back" with scenarios, test_tabs {
  play(() => {
    sam = signed_in("admin")
    add_books(sam, ["Emma", "Kim"])
    (tab, wall) = (sam.open_tab("/books/emma"), joined("ann").open_tab("/books"))
    tab.click("Withdraw")
    tab.click("Withdraw it")
    expect becomes_true(5s, () => wall.texts(css(".wall h3")) == ["Kim"])
    expect sam.open_tab("/desk").texts(css("tbody tr"))
      == ["Emma A. Writer Fiction Withdrawn", "Kim A. Writer Fiction"]

    // Correcting its details doesn't bring it back.
    tab.click("Edit details")
    tab.type("Blurb", "Handsome, clever and rich.")
    tab.click("Save")
    tab.click("Bring it back")
    expect becomes_true(5s, () => wall.texts(css(".wall h3")) == ["Emma", "Kim"])
  })
}

test "only a bookseller can add, edit or withdraw a book" with scenarios, test_tabs {
  play(() => {
    add_books(signed_in("admin"), ["Kim"])
    ann = joined("ann")
    expect not ann.open_tab("/books/kim").is_visible("Edit details")
    details = ann.send(Server.catalog.book("kim")).details
    expect ann.send(Server.stock.update("kim", Edit.of(details, details))) fails e
      and e.kind is :forbidden
    expect ann.send(Server.stock.set_withdrawn("kim", true)) fails e and e.kind is :forbidden
    adding = Server.stock.add(Details { title: "Emma", author: "Jane Austen" })
    expect ann.send(adding) fails e and e.kind is :forbidden
    expect anonymous().send(adding) fails e and e.kind is :signed_out
  })
}

// ## ISBNs

fn save_with_isbn(tab: BrowserTab, typed: Str) {
  tab.click("Edit details")
  tab.type("ISBNs", typed)
  tab.click("Save")
}

test "a book's form adds and removes ISBNs, and refuses another book's" with scenarios, test_tabs {
  play(() => {
    june = signed_in("admin")
    add_books(june, ["Emma", "Persuasion"])
    (emma, persuasion) = (june.open_tab("/books/emma"), june.open_tab("/books/persuasion"))
    save_with_isbn(emma, "0-14-143958-0")
    expect emma.texts(css(".isbns")) == ["ISBN 9780141439587"]

    june.send(Server.stock.set_withdrawn("emma", each(false, true)))
    save_with_isbn(persuasion, "9780141439587")
    expect persuasion.is_visible("9780141439587 belongs to Emma by A. Writer.")

    emma.click("Edit details")
    emma.click(css(".chip-remove"))
    emma.click("Save")
    expect emma.count(css(".isbns")) == 0
    persuasion.click("Save")
    save_with_isbn(persuasion, "080442957x, 0141439580")
    expect persuasion.texts(css(".isbns")) == ["ISBN 9780141439587, 9780804429573"]

    save_with_isbn(emma, "9780141439588")
    expect emma.is_visible("9780141439588 isn't an ISBN. Check its digits.")
  })
}

test "a new book can have ISBNs, but not another book's" with scenarios, test_tabs {
  play(() => {
    june = signed_in("admin")
    tab = june.open_tab("/desk")
    for title in ["Emma", "Kim"] {
      tab.click("Add a book")
      tab.type("Title", title)
      tab.type("Author", "A. Writer")
      tab.type("ISBNs", "0141439580")
      tab.click("Add")
    }

    expect tab.is_visible("9780141439587 belongs to Emma by A. Writer.")
    expect june.send(Server.stock.list()).map(it => it.title) == ["Emma"]
  })
}

test "an ISBN's dashes and what can't be seen are ignored in the form, a row and a search"
    with scenarios, test_tabs {
  play(() => {
    (june, usual) = (signed_in("admin"), "978-0-14-143958-7")
    typed: Text = each(
      usual.replace("-", "\u{ff0d}"),
      usual.replace("-", "\u{fe63}"),
      usual.replace("-", "\u{2212}"),
      usual.replace("-", "\u{ad}"),
      usual.replace("-", "\u{200b}"),
      "\u{200e}{usual}",
    )
    mistyped = "{typed.strip_suffix("7") else never}8"
    expect list_of("Emma,A,Crime,{typed},,").rows.map(it => it.isbn) == [some(9780141439587)]
    expect list_of("Emma,A,Crime,{mistyped},,").rows.is_empty()

    add_books(june, ["Emma", "Kim"])
    tab = june.open_tab("/books/emma")
    save_with_isbn(tab, typed)
    expect tab.texts(css(".isbns")) == ["ISBN 9780141439587"]
    expect give_isbns(june, "kim", [mistyped]) fails e and e.message.contains("isn't an ISBN")
    for (words, total) in [(typed, 1), (mistyped, 0)] {
      expect june.send(Server.catalog.browse(catalog.Search { words })).total == total
    }
  })
}

test "an ISBN with nothing visible in it is no ISBN" with scenarios {
  play(() => {
    june = signed_in("admin")
    expect list_of("Emma,A,Crime,\u{200e},,") == list_of("Emma,A,Crime,,,")
    add_books(june, ["Emma"])
    give_isbns(june, "emma", ["0141439580", "\u{200e}"])
    expect june.send(Server.catalog.book("emma")).details.isbns == ["9780141439587"]
  })
}

test "a form that's behind doesn't remove an ISBN that it never showed" with scenarios {
  play(() => {
    june = signed_in("admin")
    add_books(june, ["Emma"])
    was = june.send(Server.catalog.book("emma")).details
    give_isbns(june, "emma", ["0141439580"])
    late = Edit.of(was, Details { ..was, blurb: "Handsome." })
    expect june.send(Server.stock.update("emma", late)) fails e and e.code == "changed_elsewhere"
  })
}

test "of two books that claim an ISBN at once, one gets it" with scenarios {
  play(() => {
    (june, titles, forms) = (signed_in("admin"), ["Emma", "Kim"], ["0141439580", "9780141439587"])
    simulate(only: [], () => {
      replies = tasks.map_index(2, i => {
        june.post_call(Server.stock.add(Details {
          title: titles[i],
          author: "A",
          isbns: [forms[i]],
        }))
      })

      expect replies.count(reply => reply.status() == 200) == 1
      expect replies.count(reply => reply.contains("9780141439587 belongs to")) == 1
    })
  })
}
