import test_tabs { open_tab }
import server/scenarios { TestClient, anonymous, checkpoint }
import ./account { mailed_code, signed_in }
import ./main { play }
import ./people
import ./reset
import ./roles { Role }

// Returns someone whom the admin has invited, and their account's id.
pub fn invited(name: Str, role: Role = :tester) -> (TestClient, Text) {
  (admin, mailbox, since) = (signed_in("admin"), name.lower_ascii(), checkpoint())
  admin.send(Server.people.invite(name, "{mailbox}@example.com", role))
  anonymous().send(Server.reset.set_password(mailed_code(mailbox, since), "a-password"))
  (signed_in(mailbox), account_id(admin, mailbox))
}

pub fn account_id(staff: TestClient, mailbox: Str) -> Text {
  everyone = staff.send(Server.people.list())
  copy (everyone.first_where(it => it.email == "{mailbox}@example.com") else panic("not listed")).id
}

test "an admin invites someone as a lead, demotes them, and disables them"
    with scenarios, test_tabs {
  play(() => {
    (office, since) = (signed_in("admin").open_tab("/"), checkpoint())
    office.click("People")
    office.type("Their name", "ann")
    office.type("Their email", "ann@example.com")
    office.type("Their role", "lead")
    office.click("Invite")
    anonymous().send(Server.reset.set_password(mailed_code("ann", since), "a-password"))

    ann = signed_in("ann")
    expect ann.send(Server.people.list()).size == 2
    office.click("Make ann@example.com tester")
    expect ann.send(Server.people.list()) fails e and e.kind is :forbidden
    office.click("Disable ann@example.com")
    expect ann.send(Server.people.list()) fails e and e.kind is :signed_out
  })
}

test "a lead can't give a role, or change their equals or an admin" with scenarios {
  play(() => {
    ((ann, _), _) = (invited("ann", :lead), invited("bo", :lead))
    inviting = Server.people.invite("cy", "cy@example.com", :lead)
    expect ann.send(inviting) fails e and e.kind is :forbidden
    for person in ann.send(Server.people.list()) {
      expect ann.send(Server.people.set_disabled(person.id, true)) fails e and e.kind is :forbidden
    }
  })
}

test "an admin can disable another, even the first, but not themselves" with scenarios {
  play(() => {
    ((ann, ann_id), first) = (invited("ann", :admin), signed_in("admin"))
    ann.send(Server.people.set_disabled(account_id(ann, "admin"), true))
    expect first.send(Server.people.list()) fails e and e.kind is :signed_out
    expect ann.send(Server.people.set_disabled(ann_id, true)) fails e and e.kind is :forbidden
  })
}

test "a withdrawn invitation lets nobody in, and one that's been accepted can't be withdrawn"
    with scenarios {
  play(() => {
    ((lee, _), (ann, ann_id)) = (invited("lee", :lead), invited("ann"))
    since = checkpoint()
    lee.send(Server.people.invite("bo", "bo@example.com", :tester))
    code = mailed_code("bo", since)
    lee.send(Server.people.withdraw(account_id(lee, "bo")))
    expect anonymous().send(Server.reset.set_password(code, "a-password")) fails e
      and e.kind is :invalid
    expect lee.send(Server.people.withdraw(ann_id)) fails e and e.kind is :invalid
    expect lee.send(Server.people.list()).map(it => it.name).sorted() == ["Admin", "ann", "lee"]
    expect ann.send(Server.account.my_name()) == "ann"
  })
}

test "inviting someone again doesn't let a lead rename or demote them" with scenarios {
  play(() => {
    (admin, (lee, _), _) = (signed_in("admin"), invited("lee", :lead), invited("ann"))
    admin.send(Server.people.invite("bo", "bo@example.com", :admin))
    before = admin.send(Server.people.list())
    for (name, code) in [("admin", "taken"), ("ann", "taken"), ("bo", "outranked")] {
      expect lee.send(Server.people.invite("Nobody", "{name}@example.com", :tester)) fails e
        and e.code == code
    }

    expect admin.send(Server.people.list()) == before
  })
}

test "a half-typed invitation is still there after the list of people has changed"
    with scenarios, test_tabs {
  play(() => {
    tab = signed_in("admin").open_tab("/people")
    tab.type("Their name", "Ann")
    tab.type("Their email", "ann@example.com")
    tab.click("Lists")
    _ = invited("bo")
    tab.back()
    expect (tab.value("Their name"), tab.value("Their email")) == ("Ann", "ann@example.com")
  })
}
