import test_tabs { css }
import server/scenarios { anonymous, checkpoint, kill, start }
import ./account
import ./helpers/clients {
  id_of, invited, joined, mailed_code, name_is_taken, rename_to, signed_in,
}
import ./main { play }
import ./people
import ./reset

test "an admin invites someone as staff, demotes them, and disables them"
    with scenarios, test_tabs {
  play(() => {
    (office, since) = (signed_in("admin").open_tab("/desk"), checkpoint())
    office.click("People")
    office.type("Their name", "ann")
    office.type("Their email", "ann@example.com")
    office.type("Their role", "bookseller")
    office.click("Invite")
    anonymous().send(Server.reset.set_password(mailed_code("ann", since), "a-password"))

    ann = signed_in("ann")
    expect ann.send(Server.people.list()).size == 2
    office.click("Manage ann@example.com")
    office.click("Make reader")
    expect ann.send(Server.people.list()) fails e and e.kind is :forbidden
    office.click("Manage ann@example.com")
    office.click("Disable")
    expect office.texts(css("tbody tr"))
      == ["Admin admin@example.com admin", "ann Disabled ann@example.com reader"]
    expect ann.send(Server.people.list()) fails e and e.kind is :signed_out
  })
}

test "staff can't give a role, or change their equals or an admin" with scenarios {
  play(() => {
    ((ann, _), _) = (invited("ann", :staff), invited("bo", :staff))
    inviting = Server.people.invite("cy", "cy@example.com", :staff)
    expect ann.send(inviting) fails e and e.kind is :forbidden
    for person in ann.send(Server.people.list()) {
      expect ann.send(Server.people.set_disabled(person.id, true)) fails e and e.kind is :forbidden
    }
  })
}

test "an admin can disable another, even the first, but not themselves" with scenarios {
  play(() => {
    ((ann, ann_id), first) = (invited("ann", :admin), signed_in("admin"))
    ann.send(Server.people.set_disabled(id_of(ann, "admin"), true))
    expect first.send(Server.people.list()) fails e and e.kind is :signed_out
    expect ann.send(Server.people.set_disabled(ann_id, true)) fails e and e.kind is :forbidden
  })
}

test "an admin who's added at a start gets the first name that's free" with scenarios {
  play(() => {
    rename_to(joined("ann"), "admin  3")
    for (login, name) in [("bo", "Admin 2"), ("cy", "Admin 4")] {
      kill()
      start(["ADMIN_EMAIL={login}@example.com"])
      expect signed_in(login).send(Server.account.my_name()) == name
    }
  })
}

test "an invitation holds its name until it's withdrawn, and can be sent again" with scenarios {
  play(() => {
    (admin, bo) = (signed_in("admin"), joined("bo"))
    for name in ["Ann", "Ann", "ANN"] {
      admin.send(Server.people.invite(UserName(name), "ann@example.com", :member))
    }

    expect rename_to(bo, "Ann") fails e and e.message == name_is_taken
    admin.send(Server.people.withdraw(id_of(admin, "ann")))
    rename_to(bo, "Ann")
  })
}

test "a reader has no way to the desk, and is told why" with scenarios, test_tabs {
  play(() => {
    tab = invited("ann").0.open_tab("/")
    expect not tab.is_visible("Desk")
    tab.visit(each("/desk", "/desk/series", "/desk/people"))
    expect tab.is_visible("You don't have permission to do that.") and tab.count(css("main")) == 1
  })
}
