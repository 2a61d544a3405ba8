import calls { ExportCall }
import tasks
import test_tabs { css }
import server/scenarios { TestClient, anonymous, kill, start, wait }
import ./helpers/actions { add_books, first_rating, rate }
import ./helpers/clients { joined, signed_in }
import ./main { play }
import ./shelf

fn ann_and_emma() -> TestClient {
  add_books(signed_in("admin"), ["Emma"])
  joined("ann")
}

test "a rating can be changed, made private, shared again and removed" with scenarios {
  play(() => {
    ann = ann_and_emma()
    for (stars, is_private) in [(3, false), (4, true), (5, true), (2, false), (1, true)] {
      rate(ann, "emma", stars, "Hm.", is_private)
      expect ann.send(Server.ratings.mine("emma")) == Opinion { stars, review: "Hm.", is_private }
    }

    expect joined("bo").send(Server.ratings.mine("emma")) is none
    ann.send(Server.ratings.remove("emma", Seen.of(ann.send(Server.ratings.mine("emma")))))
    expect ann.send(Server.ratings.mine("emma")) is none
  })
}

test "a screen that's behind can't publish or remove a rating that's now private" with scenarios {
  play(() => {
    ann = ann_and_emma()
    rate(ann, "emma", 3)
    seen = ann.send(Server.ratings.mine("emma"))
    rate(ann, "emma", 3, is_private: true)
    late = Edit.of(seen, Opinion { stars: 4, is_private: false })
    expect ann.send(Server.ratings.save("emma", late)) fails e and e.code == "changed_elsewhere"
    expect ann.send(Server.ratings.remove("emma", Seen.of(seen))) fails e
      and e.code == "changed_elsewhere"
    expect ann.send(Server.ratings.mine("emma")) == Opinion { stars: 3, is_private: true }
  })
}

test "of two devices that rate a book at once, one is saved and the other is told" with scenarios {
  play(() => {
    simulate(only: [], () => {
      ann = ann_and_emma()
      opinions = [Opinion { stars: 5, is_private: true }, Opinion { stars: 2, is_private: false }]
      replies = tasks.map_index(2, i => ann.post_call(first_rating("emma", opinions[i])))
      winner = replies.find_where(reply => reply.status() == 200) else never
      expect replies[1 - winner].contains("changed_elsewhere")
      expect ann.send(Server.ratings.mine("emma")) == opinions[winner]
    })
  })
}

test "a private rating is still there, and still private, after a crash" with scenarios {
  play(() => {
    ann = ann_and_emma().with_header("idempotency-key", "first-rating")
    opinion = Opinion { stars: 5, review: "Don't tell.", is_private: true }
    _ = simulate(() => ann.post_call(first_rating("emma", opinion)))
    _ = ann.send(first_rating("emma", opinion))
    kill()
    start([])
    expect ann.send(Server.ratings.mine("emma")) == opinion
  })
}

test "a rating needs an account, a book and some stars" with scenarios {
  play(() => {
    (ann, opinion) = (ann_and_emma(), Opinion { stars: 5, is_private: false })
    expect anonymous().send(first_rating("emma", opinion)) fails e and e.kind is :signed_out
    expect ann.send(first_rating("kim", opinion)) fails e and e.kind is :not_found
    expect ann.send(Server.ratings.save("emma", Edit<Opinion?>.of(none, none))) fails e
      and e.message == "Choose from one to five stars."
  })
}

test "a rating has from one to five stars, whatever the browser sends" with scenarios {
  play(() => {
    (ann, stars) = (ann_and_emma(), each(0, 1, 5, 6))
    call = first_rating("emma", Opinion { stars: 3, is_private: false })
    reply = ann.post_call(ExportCall { ..call, body: call.body.replace("3", "{stars}") })
    saved = ann.send(Server.ratings.mine("emma"))
    if 1 <= stars <= 5 {
      expect reply.status() == 200 and saved?.stars == stars
    } else {
      expect reply.status() == 400 and saved is none
    }
  })
}

test "changing a rating gives it a new date, and saving it as it was doesn't" with scenarios {
  play(() => {
    (ann, is_private) = (ann_and_emma(), each(false, true))
    rate(ann, "emma", 3, "Hm.", is_private)
    first = ann.send(Server.shelf.rated())[0].at
    wait(1h)
    rate(ann, "emma", 3, "Hm.", is_private)
    expect ann.send(Server.shelf.rated())[0].at == first
    rate(ann, "emma", 4, "Hm.", is_private)
    expect ann.send(Server.shelf.rated())[0].at >= first + 1h
  })
}

// ## Through the page

test "a reader rates a book privately, shares the rating, and removes it"
    with scenarios, test_tabs {
  play(() => {
    ann = ann_and_emma()
    tab = ann.open_tab("/books/emma")
    tab.click("Rate this book")
    tab.click(css("input[value='4']"))
    tab.type("Your review", "Sly.")
    tab.click("Keep this private")
    tab.click("Save")
    expect tab.texts(css(".own-rating")) == ["Your rating ★★★★☆ Private Change Remove Sly."]

    tab.click("Change")
    tab.click("Keep this private")
    tab.click("Save")
    expect ann.send(Server.ratings.mine("emma"))
      == Opinion { stars: 4, review: "Sly.", is_private: false }
    tab.click("Remove")
    tab.click("Remove it")
    expect tab.is_visible("Rate this book")
  })
}

test "a missing star or a long review is explained, and the words stay" with scenarios, test_tabs {
  play(() => {
    ann = ann_and_emma()
    tab = ann.open_tab("/books/emma")
    tab.click("Rate this book")
    tab.type("Your review", "é".repeat(601))
    tab.click("Save")
    expect tab.count(css(".field-error")) == 2
      and tab.is_visible("Keep your review to 600 characters.")
    expect tab.value("Your review").char_count() == 601
      and ann.send(Server.ratings.mine("emma")) is none
  })
}

test "a rating is saved, whatever the network does" with scenarios, test_tabs {
  play(() => {
    ann = ann_and_emma()
    tab = ann.open_tab("/books/emma")
    tab.click("Rate this book")
    tab.click(css("input[value='2']"))
    tab.set_network(each(:lost_request(1), :lost_reply(1), :repeat(5s)))
    tab.click("Save")
    wait(45s)
    expect tab.texts(css(".own-rating .stars")) == ["★★☆☆☆"] and tab.count(css("dialog")) == 0
  })
}

test "a form that was left open doesn't undo making a rating private" with scenarios, test_tabs {
  play(() => {
    ann = ann_and_emma()
    rate(ann, "emma", 3)
    tab = ann.open_tab("/books/emma")
    tab.click("Change")
    tab.type("Your review", "Second thoughts.")
    tab.hide()
    rate(ann, "emma", 3, is_private: true)
    tab.show()
    tab.click("Save")
    expect tab.is_checked("Keep this private")
    tab.click("Save")
    expect ann.send(Server.ratings.mine("emma"))
      == Opinion { stars: 3, review: "Second thoughts.", is_private: true }
  })
}
