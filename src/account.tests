import tasks
import test_tabs { css, open_tab }
import server/scenarios { TestClient, anonymous, checkpoint, wait }
import ./helpers/clients {
  invited, joined, mailed_code, name_is_taken, post_join, rename_to, sign_in_by_form, signed_in,
}
import ./helpers/characters { spellings }
import ./helpers/clients {
  invited, joined, mailed_code, name_is_taken, post_join, rename_to, sign_in_by_form, signed_in,
}
import ./main { play }
import ./people

test "signing in takes the right password, which its owner can change" with scenarios, test_tabs {
  play(() => {
    (_, tab) = (joined("ann"), open_tab("/"))
    sign_in_by_form(tab, "ann", "a-wrong-one")
    expect tab.is_visible("Those details don't match an account.")
    sign_in_by_form(tab, "ann", "a-password")
    tab.visit("/account")
    tab.type("Current password", "a-password")
    tab.type("New password", "another-password")
    tab.click("Change password")
    expect tab.is_visible("Your password has been changed.")
  })
}

test "nobody joins without the code that was mailed to their address" with scenarios {
  play(() => {
    since = checkpoint()
    _ = post_join("ann", none)
    code = if anyone_may_join { mailed_code("ann", since) } else { "" }
    refusal = if anyone_may_join { "That code is wrong" } else { "You need an invitation" }
    expect post_join("bo", code).contains(refusal)
    expect anonymous().send(Server.account.sign_in("bo@example.com", "a-password")) fails _
  })
}

test "someone changes the name that others see" with scenarios, test_tabs {
  play(() => {
    tab = signed_in("admin").open_tab("/account")
    tab.type("The name that other regulars see", "Sam at the till")
    tab.click("Change name")
    tab.click("For you")
    expect tab.is_visible("For you, Sam at the till")
  })
}

// ## Names

const name_is_empty = "Enter a name of up to 100 characters."

// Returns June Park, who is a bookseller.
fn hire_june() -> TestClient {
  (june, _) = invited("june", :staff)
  rename_to(june, "June Park")
  june
}

test "a reader can respell their own name, but can't take a bookseller's"
    with scenarios, test_tabs {
  play(() => {
    (_, bo) = (hire_june(), joined("bo"))
    rename_to(bo, "Bo Diaz")
    (tab, field) = (bo.open_tab("/account"), "The name that other regulars see")
    tab.type(field, "june  park")
    tab.click("Change name")
    expect tab.texts(css("fieldset[name=name] .field-error")) == [name_is_taken]
    expect bo.send(Server.account.my_name()) == "Bo Diaz"

    tab.type(field, "Bo DIAZ")
    tab.click("Change name")
    expect bo.send(Server.account.my_name()) == "Bo DIAZ" and not tab.is_visible(name_is_taken)
  })
}

test "nobody is invited under a reader's name, even a disabled one's" with scenarios, test_tabs {
  play(() => {
    (june, (bo, bo_id)) = (hire_june(), invited("bo"))
    rename_to(bo, "Bo Diaz")
    june.send(Server.people.set_disabled(bo_id, each(false, true)))
    (everyone, since) = (june.send(Server.people.list()), checkpoint())
    tab = june.open_tab("/desk/people")
    tab.type("Their name", "bo diaz")
    tab.type("Their email", "diaz@example.com")
    tab.click("Invite")
    expect tab.is_visible(name_is_taken) and tab.attribute("Their name", "aria-invalid") == "true"
    wait(1m)
    expect june.send(Server.people.list()) == everyone and since.outgoing_calls("MAIL").is_empty()
  })
}

test "a visitor is only told that a name is taken once they've given the right code"
    with scenarios, test_tabs {
  if not anyone_may_join { return }
  play(() => {
    (june, tab, since) = (hire_june(), open_tab("/"), checkpoint())
    everyone = june.send(Server.people.list())
    tab.click("Create an account")
    tab.type("Email", "parker@example.com")
    tab.type("Name", "June Park")
    tab.type("Password", "a-password")
    tab.click("Join")
    code = mailed_code("parker", since)
    expect tab.is_visible("We've emailed you a code.") and not tab.is_visible(name_is_taken)

    tab.type("Code", "not-the-code")
    tab.click("Join")
    expect tab.has_text(css("form"), "That code is wrong") and not tab.is_visible(name_is_taken)

    tab.type("Code", code)
    tab.click("Join")
    expect tab.is_visible(name_is_taken) and tab.attribute("Name", "aria-invalid") == "true"
    expect june.send(Server.people.list()) == everyone

    tab.type("Name", "June Parker")
    tab.click("Join")
    expect tab.is_visible("For you, June Parker")
  })
}

type Way = join | invite | invite_again | rename

// Someone who is one call away from having a name of their choice.
data Applicant { way: Way, login: Text, sender: TestClient, code: Text? = none }

fn applicant(way: Way, login: Text, admin: TestClient) -> Applicant {
  since = checkpoint()
  match way {
    :rename => return Applicant { way, login, sender: invited(login).0 }
    :join if anyone_may_join => {
      _ = post_join(login, none)
      return Applicant { way, login, sender: anonymous(), code: mailed_code(login, since) }
    }
    :invite_again => admin.send(Server.people.invite(login, "{login}@example.com", :member))
    else => {}
  }

  Applicant { way: :invite, login, sender: admin }
}

fn Applicant.is_given(self, name: UserName) -> Bool {
  email: Text = "{@login}@example.com"
  reply = match @way {
    :join => @sender.post_call(Server.account.join(name, email, "a-password", @code))
    :rename => @sender.post_call(Server.account.rename(Edit<UserName>.of(@login, name)))
    else => @sender.post_call(Server.people.invite(name, email, :member))
  }

  expect reply.status() == 200 or (reply.status() == 400 and reply.contains(name_is_taken))
  reply.status() == 200
}

test "a person is refused a name just when it looks like another's, however it's given"
    with scenarios {
  set_time_limit(2m)
  play(() => {
    (admin, way) = (signed_in("admin"), Way.all[each(0..4)])
    for number, row in spellings {
      expect applicant(way, "first-{number}", admin).is_given("Jo{row[0]}Ann")
      second = applicant(way, "second-{number}", admin)
      for other in row { expect not second.is_given("Jo{other}Ann") }
    }
  })
}

test "of several people who ask for a name at once, one gets it" with scenarios {
  set_time_limit(2m)
  play(() => {
    admin = signed_in("admin")
    applicants = Way.all.map(way => applicant(way, way.name, admin))
    simulate(only: [], () => {
      answers = tasks.map_index(applicants.size, i => applicants[i].is_given("Jo March"))
      expect answers.count(is_given => is_given) == 1
      expect admin.send(Server.people.list()).count(it => it.name == "Jo March") == 1
    })
  })
}

// ## What can't be seen

test "a bookseller's name isn't had by adding what can't be seen" with scenarios {
  set_time_limit(2m)
  play(() => {
    bo = applicant(Way.all[each(0..4)], "bo", hire_june())
    for unseen in ["\u{fffc}", "\u{fff9}", "\u{2800}", "\u{0}", "\u{7f}"] {
      expect not bo.is_given("June Park{unseen}")
    }

    expect not bo.is_given("June\u{2800}Park") and bo.is_given("June Park.")
  })
}

test "a name with nothing visible in it is refused, as an empty one is" with scenarios {
  play(() => {
    (june, bo, since) = (signed_in("admin"), joined("bo"), checkpoint())
    for name in ["\u{200e}", "\u{2800}", "\u{3164}", "\u{0} \u{fffc}"] {
      expect rename_to(bo, UserName(name)) fails e and e.message == name_is_empty
      expect june.send(Server.people.invite(name, "cy@example.com", :member)) fails e
        and e.message == name_is_empty
      if anyone_may_join {
        joining = Server.account.join(name, "cy@example.com", "a-password", none)
        expect anonymous().send(joining) fails e and e.message == name_is_empty
      }
    }

    wait(1m)
    expect since.outgoing_calls("MAIL").is_empty()
  })
}
