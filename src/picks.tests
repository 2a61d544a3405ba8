import test_tabs { css }
import server/scenarios
import ./catalog
import ./helpers/actions { add_books, pick }
import ./helpers/clients { invited, joined, signed_in }
import ./main { play }
import ./stock

test "a bookseller picks a book, and another rewrites the note and removes it"
    with scenarios, test_tabs {
  play(() => {
    (sam, (kit, _), ann) = (signed_in("admin"), invited("kit", :staff), joined("ann"))
    add_books(sam, ["Emma", "Kim"])
    first = sam.open_tab("/books/kim")
    first.click("Staff pick")
    first.type("Why should they read it?", "The road!")
    first.click("Save")
    expect ann.open_tab("/books/kim").texts(css(".pick")) == ["The road! Staff pick, by Admin"]
    expect ann.open_tab("/books?only_picks=true").texts(css(".wall h3")) == ["Kim"]

    second = kit.open_tab("/books/kim")
    second.click("Staff pick")
    second.type("Why should they read it?", "The lama!")
    second.click("Save")
    expect second.texts(css(".pick")) == ["The lama! Staff pick, by kit"]
    second.click("Staff pick")
    second.click("Remove the pick")
    expect second.count(css(".pick")) == 0 and second.count(css("dialog")) == 0
  })
}

test "a pick isn't replaced or removed unseen, or by a reader" with scenarios {
  play(() => {
    (sam, ann) = (signed_in("admin"), joined("ann"))
    add_books(sam, ["Emma"])
    expect pick(ann, "emma", "Mine.") fails e and e.kind is :forbidden
    pick(sam, "emma", "First.")
    expect pick(sam, "emma", "Second.") fails e and e.code == "changed_elsewhere"
    removing = Server.picks.remove("emma", Seen.of(sam.send(Server.catalog.book("emma")).pick))
    expect ann.send(removing) fails e and e.kind is :forbidden
    _ = sam.send(Server.picks.save("emma", Edit<PickNote?>.of("First.", "Second.")))
    expect sam.send(removing) fails e and e.code == "changed_elsewhere"
  })
}

test "a withdrawn book stops being a pick, and can't become one" with scenarios {
  play(() => {
    sam = signed_in("admin")
    add_books(sam, ["Emma"])
    pick(sam, "emma", "Lovely.")
    sam.send(Server.stock.set_withdrawn("emma", true))
    expect sam.send(Server.catalog.book("emma")).pick is none
    expect pick(sam, "emma", "Lovely.") fails e and e.message == "Emma has been withdrawn."
  })
}

test "saving another bookseller's note as it was doesn't sign it" with scenarios {
  play(() => {
    (sam, (kit, _)) = (signed_in("admin"), invited("kit", :staff))
    add_books(sam, ["Emma"])
    pick(sam, "emma", "Lovely.")
    _ = kit.send(Server.picks.save("emma", Edit<PickNote?>.of("Lovely.", "Lovely.")))
    expect kit.send(Server.catalog.book("emma")).pick
      == ShelfCard { note: "Lovely.", bookseller: "Admin" }
  })
}
