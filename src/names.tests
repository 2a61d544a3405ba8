import calls { Edit }
import tasks
import test_tabs { css, open_tab }
import server/scenarios { TestClient, anonymous, checkpoint, wait }
import ../share/joining { anyone_may_join }
import ./account
import ./helpers/actions { add_books }
import ./helpers/characters { spellings }
import ./helpers/clients {
  invited, joined, mailed_code, name_is_taken, post_join, rename_to, signed_in,
}
import ./helpers/sample
import ./helpers/stock_lists { counts, upload_of }
import ./imports
import ./main { play }
import ./people
import ./series
import ./state { State }
import ./stock { Details }

// A name's type has refused a blank one, so trimming a name leaves a name.
test "trimming only removes what's blank" {
  for code in 0..=0x10ffff {
    text: Text = "{Char.of(u32(code)) else continue}"
    expect text.is_blank() or unicode.trim(text) == text
  }
}

// ## Books and series

test "a book can't be added twice, however it's typed" with scenarios, test_tabs {
  play(() => {
    sam = signed_in("admin")
    add_books(sam, ["Emma"])
    tab = sam.open_tab("/desk")
    tab.click("Add a book")
    tab.type("Title", "EMMA ")
    tab.type("Author", "a. writer")
    tab.click("Add")
    expect tab.is_visible("EMMA by a. writer is already in the catalog.")
    expect sam.send(Server.stock.add(Details { title: "Emma", author: "Another" })) == "emma-2"
  })
}

test "a book can't be added twice with a curly apostrophe or an extra space" with scenarios {
  play(() => {
    sam = signed_in("admin")
    add_books(sam, ["Ender's Game"])
    expect add_books(sam, [each("Ender’s Game", "Ender's  Game")]) fails e
      and e.message.ends_with("is already in the catalog.")
  })
}

test "a book can't be added twice with a character that can't be seen" with scenarios {
  play(() => {
    june = signed_in("admin")
    _ = june.send(Server.stock.add(Details { title: "Emma", author: "Jane Austen" }))
    expect june.send(Server.stock.add(Details {
      title: "Em\u{0}ma",
      author: "Jane Austen",
    })) fails e and e.message.ends_with("is already in the catalog.")

    row = upload_of("Em\u{0}ma,Jane Austen,Romance,,,")
    expect counts(june.send(Server.imports.preview(row))) == (0, 0, 0, 0)
  })
}

test "a title, an author or a series with nothing visible in it is refused" with scenarios {
  play(() => {
    (june, emma) = (signed_in("admin"), Details { title: "Emma", author: "A" })
    (id, series_id) = (june.send(Server.stock.add(emma)), june.send(Server.series.start("Saga")))
    blank: Text = each("\u{200e}", "\u{2800}", "\u{3164}")
    for (details, message) in [
      (Details { ..emma, title: blank }, "Enter a title of up to 150 characters."),
      (Details { ..emma, author: blank }, "Enter an author of up to 100 characters."),
    ] {
      expect june.send(Server.stock.add(details)) fails e and e.message == message
      expect june.send(Server.stock.update(id, Edit.of(emma, details))) fails e
        and e.message == message
    }

    refusal = "Enter a name of up to 100 characters."
    expect june.send(Server.series.start(blank)) fails e and e.message == refusal
    renaming = Server.series.rename(series_id, Edit<SeriesName>.of("Saga", blank))
    expect june.send(renaming) fails e and e.message == refusal
  })
}

type Naming = new_title | new_author | edited_title | new_series | renamed_series

test "a name is refused just when it looks like one that's taken, however it's given"
    with scenarios {
  play(() => {
    (sam, naming) = (signed_in("admin"), Naming.all[each(0..5)])
    for row in spellings {
      expect is_accepted(sam, naming, "Wolf{row[0]}Hall")
      for other in row { expect not is_accepted(sam, naming, "Wolf{other}Hall") }
    }
  })
}

fn is_accepted(sam: TestClient, naming: Naming, name: Text) -> Bool {
  spare: Text = "Spare {Random.below(1 << 40)}"
  (book, spare_book) = (Details { title: name, author: "A" }, Details { title: spare, author: "A" })
  reply = match naming {
    :new_title => sam.post_call(Server.stock.add(book))
    :new_author => sam.post_call(Server.stock.add(Details { title: "Poems", author: name }))
    :edited_title => {
      id = sam.send(Server.stock.add(spare_book))
      sam.post_call(Server.stock.update(id, Edit.of(spare_book, book)))
    }
    :new_series => sam.post_call(Server.series.start(name))
    :renamed_series => {
      id = sam.send(Server.series.start(spare))
      sam.post_call(Server.series.rename(id, Edit<SeriesName>.of(spare, name)))
    }
  }

  expect reply.status() == 200 or (reply.status() == 400 and reply.contains("already"))
  reply.status() == 200
}

test "look-alikes that an earlier release let in can still be edited" {
  var db = State {}
  for title in ["Ender's Game", "Ender’s Game"] { sample.add_book(edit db, title) }
  saved = db.shop.book("Ender’s Game")
  book = Book { ..saved, blurb: "Battle school." }
  expect checked_book(db.shop, book, saved) == book
  expect checked_book(db.shop, book, saved: none) fails _
}

// ## People

const name_is_empty = "Enter a name of up to 100 characters."

// Returns June Park, who is a bookseller.
fn hire_june() -> TestClient {
  (june, _) = invited("june", :staff)
  rename_to(june, "June Park")
  june
}

test "a reader can respell their own name, but can't take a bookseller's"
    with scenarios, test_tabs {
  play(() => {
    (_, bo) = (hire_june(), joined("bo"))
    rename_to(bo, "Bo Diaz")
    (tab, field) = (bo.open_tab("/account"), "The name that other regulars see")
    tab.type(field, "june  park")
    tab.click("Change name")
    expect tab.texts(css("fieldset[name=name] .field-error")) == [name_is_taken]
    expect bo.send(Server.account.my_name()) == "Bo Diaz"

    tab.type(field, "Bo DIAZ")
    tab.click("Change name")
    expect bo.send(Server.account.my_name()) == "Bo DIAZ" and not tab.is_visible(name_is_taken)
  })
}

test "nobody is invited under a reader's name, even a disabled one's" with scenarios, test_tabs {
  play(() => {
    (june, (bo, bo_id)) = (hire_june(), invited("bo"))
    rename_to(bo, "Bo Diaz")
    june.send(Server.people.set_disabled(bo_id, each(false, true)))
    (everyone, since) = (june.send(Server.people.list()), checkpoint())
    tab = june.open_tab("/desk/people")
    tab.type("Their name", "bo diaz")
    tab.type("Their email", "diaz@example.com")
    tab.click("Invite")
    expect tab.is_visible(name_is_taken) and tab.attribute("Their name", "aria-invalid") == "true"
    wait(1m)
    expect june.send(Server.people.list()) == everyone and since.outgoing_calls("MAIL").is_empty()
  })
}

test "a visitor is only told that a name is taken once they've given the right code"
    with scenarios, test_tabs {
  if not anyone_may_join { return }
  play(() => {
    (june, tab, since) = (hire_june(), open_tab("/"), checkpoint())
    everyone = june.send(Server.people.list())
    tab.click("Create an account")
    tab.type("Email", "parker@example.com")
    tab.type("Name", "June Park")
    tab.type("Password", "a-password")
    tab.click("Join")
    code = mailed_code("parker", since)
    expect tab.is_visible("We've emailed you a code.") and not tab.is_visible(name_is_taken)

    tab.type("Code", "not-the-code")
    tab.click("Join")
    expect tab.has_text(css("form"), "That code is wrong") and not tab.is_visible(name_is_taken)

    tab.type("Code", code)
    tab.click("Join")
    expect tab.is_visible(name_is_taken) and tab.attribute("Name", "aria-invalid") == "true"
    expect june.send(Server.people.list()) == everyone

    tab.type("Name", "June Parker")
    tab.click("Join")
    expect tab.is_visible("For you, June Parker")
  })
}

type Way = join | invite | invite_again | rename

// Someone who is one call away from having a name of their choice.
data Applicant { way: Way, login: Text, sender: TestClient, code: Text? = none }

fn applicant(way: Way, login: Text, admin: TestClient) -> Applicant {
  since = checkpoint()
  match way {
    :rename => return Applicant { way, login, sender: invited(login).0 }
    :join if anyone_may_join => {
      _ = post_join(login, none)
      return Applicant { way, login, sender: anonymous(), code: mailed_code(login, since) }
    }
    :invite_again => admin.send(Server.people.invite(login, "{login}@example.com", :member))
    else => {}
  }

  Applicant { way: :invite, login, sender: admin }
}

fn Applicant.is_given(self, name: UserName) -> Bool {
  email: Text = "{@login}@example.com"
  reply = match @way {
    :join => @sender.post_call(Server.account.join(name, email, "a-password", @code))
    :rename => @sender.post_call(Server.account.rename(Edit<UserName>.of(@login, name)))
    else => @sender.post_call(Server.people.invite(name, email, :member))
  }

  expect reply.status() == 200 or (reply.status() == 400 and reply.contains(name_is_taken))
  reply.status() == 200
}

test "a person is refused a name just when it looks like another's, however it's given"
    with scenarios {
  set_time_limit(2m)
  play(() => {
    (admin, way) = (signed_in("admin"), Way.all[each(0..4)])
    for number, row in spellings {
      expect applicant(way, "first-{number}", admin).is_given("Jo{row[0]}Ann")
      second = applicant(way, "second-{number}", admin)
      for other in row { expect not second.is_given("Jo{other}Ann") }
    }
  })
}

test "of several people who ask for a name at once, one gets it" with scenarios {
  set_time_limit(2m)
  play(() => {
    admin = signed_in("admin")
    applicants = Way.all.map(way => applicant(way, way.name, admin))
    simulate(only: [], () => {
      answers = tasks.map_index(applicants.size, i => applicants[i].is_given("Jo March"))
      expect answers.count(is_given => is_given) == 1
      expect admin.send(Server.people.list()).count(it => it.name == "Jo March") == 1
    })
  })
}

test "a bookseller's name isn't had by adding what can't be seen" with scenarios {
  set_time_limit(2m)
  play(() => {
    bo = applicant(Way.all[each(0..4)], "bo", hire_june())
    for unseen in ["\u{fffc}", "\u{fff9}", "\u{2800}", "\u{0}", "\u{7f}"] {
      expect not bo.is_given("June Park{unseen}")
    }

    expect not bo.is_given("June\u{2800}Park") and bo.is_given("June Park.")
  })
}

test "a name with nothing visible in it is refused, as an empty one is" with scenarios {
  play(() => {
    (june, bo, since) = (signed_in("admin"), joined("bo"), checkpoint())
    for name in ["\u{200e}", "\u{2800}", "\u{3164}", "\u{0} \u{fffc}"] {
      expect rename_to(bo, UserName(name)) fails e and e.message == name_is_empty
      expect june.send(Server.people.invite(name, "cy@example.com", :member)) fails e
        and e.message == name_is_empty
      if anyone_may_join {
        joining = Server.account.join(name, "cy@example.com", "a-password", none)
        expect anonymous().send(joining) fails e and e.message == name_is_empty
      }
    }

    wait(1m)
    expect since.outgoing_calls("MAIL").is_empty()
  })
}
