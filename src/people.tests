import calls { ExportCall }
import test_tabs { css, open_tab }
import server/scenarios { TestClient, anonymous, checkpoint }
import ./account { mailed_code, signed_in }
import ./board
import ./main { play }
import ./people
import ./reset
import ./roles { Role }
import ./team {
  Team, admin_with_lists, close_and_reopen, new_team, page_of, post, reply, tester,
  withdrawing_reply,
}

// Returns someone whom the admin has invited, and their account's id.
pub fn invited(name: Str, role: Role = :tester) -> (TestClient, Text) {
  (admin, mailbox, since) = (signed_in("admin"), name.lower_ascii(), checkpoint())
  admin.send(Server.people.invite(name, "{mailbox}@example.com", role))
  anonymous().send(Server.reset.set_password(mailed_code(mailbox, since), "a-password"))
  (signed_in(mailbox), account_id(admin, mailbox))
}

pub fn account_id(staff: TestClient, mailbox: Str) -> Text {
  everyone = staff.send(Server.people.list())
  copy (everyone.first_where(it => it.email == "{mailbox}@example.com") else panic("not listed")).id
}

test "an admin invites someone as a lead, demotes them, and disables them"
    with scenarios, test_tabs {
  play(() => {
    (office, since) = (signed_in("admin").open_tab("/"), checkpoint())
    office.click("People")
    office.type("Their name", "ann")
    office.type("Their email", "ann@example.com")
    office.type("Their role", "lead")
    office.click("Invite")
    anonymous().send(Server.reset.set_password(mailed_code("ann", since), "a-password"))

    ann = signed_in("ann")
    expect ann.send(Server.people.list()).size == 2
    office.click("Make ann@example.com tester")
    expect ann.send(Server.people.list()) fails e and e.kind is :forbidden
    office.click("Disable ann@example.com")
    expect ann.send(Server.people.list()) fails e and e.kind is :signed_out
  })
}

test "someone who is disabled isn't named as able to help, until they're enabled"
    with scenarios, test_tabs {
  play(() => {
    Team { lee, ann, .. } = new_team()
    office = lee.open_tab("/people")
    office.click("Disable bo@example.com")
    expect ann.open_tab("/faults/1").texts(css(".owners"))
      == ["Nobody has a setup that would help. This one would:"]
    office.click("Enable bo@example.com")
    expect signed_in("bo").open_tab("/faults/1").texts(css(".next-trials :is(.owners, .chips)"))
      == ["Bo", "Chrome iPad French", "Bo", "Firefox Mac Arabic"]
  })
}

test "a lead can't give a role, or change their equals or an admin" with scenarios {
  play(() => {
    ((ann, _), _) = (invited("ann", :lead), invited("bo", :lead))
    inviting = Server.people.invite("cy", "cy@example.com", :lead)
    expect ann.send(inviting) fails e and e.kind is :forbidden
    for person in ann.send(Server.people.list()) {
      expect ann.send(Server.people.set_disabled(person.id, true)) fails e and e.kind is :forbidden
    }
  })
}

test "an admin can disable another, even the first, but not themselves" with scenarios {
  play(() => {
    ((ann, ann_id), first) = (invited("ann", :admin), signed_in("admin"))
    ann.send(Server.people.set_disabled(account_id(ann, "admin"), true))
    expect first.send(Server.people.list()) fails e and e.kind is :signed_out
    expect ann.send(Server.people.set_disabled(ann_id, true)) fails e and e.kind is :forbidden
  })
}

// ## Correcting a name

pub fn correcting(id: Str, was: UserName, now: UserName) -> ExportCall<UserName> {
  Server.people.correct_name(id, Edit.of(was, now))
}

test "a corrected name shows on all that its owner wrote, which stays theirs"
    with scenarios, test_tabs {
  play(() => {
    (admin, (lee, _)) = (admin_with_lists(), invited("Lee", :lead))
    (ann, bo) = (tester("Ann", ["Safari, Phone, French"]), tester("Bo", []))
    reply(ann, post(ann, "Login loops"), "Safari, Phone, French", true)
    close_and_reopen(ann, 1)

    office = lee.open_tab("/people")
    office.click("Correct the name of ann@example.com")
    office.type(css("li input"), "Bo")
    office.click("Save")
    expect office.has_text(css(".people"), "Someone else is already called Bo.")
    office.type(css("li input"), "Anne")
    office.click("Save")
    expect office.is_visible("Anne") and not office.is_visible("Ann")

    tab = bo.open_tab("/faults/1")
    expect tab.has_text(css("hgroup"), "Posted by Anne ")
    expect tab.texts(css(".reply-line")) == ["Anne sees it on Safari Phone French"]
    expect tab.texts(css(".closings p")) == ["Anne closed it as Fixed", "Anne reopened it"]
    expect bo.send(Server.board.rows()).map(it => it.author) == ["Anne"]

    // Whoever takes her old name gets nothing with it.
    _ = lee.send(correcting(account_id(lee, "ann"), "Anne", "ANNE"))
    _ = lee.send(correcting(account_id(lee, "bo"), "Bo", "Ann"))
    expect page_of(bo, 1).replies is [only] and only.author == "ANNE"
    withdrawing = withdrawing_reply(bo, 1, 0)
    for other in [bo, lee, admin] {
      expect other.send(withdrawing) fails e and e.kind is :forbidden
    }

    ann.send(withdrawing)
    expect page_of(bo, 1).replies.is_empty()
  })
}

test "a lead corrects only testers' names, an admin anyone's, and a tester none"
    with scenarios, test_tabs {
  play(() => {
    (admin, (lee, _), (bo, _)) = (signed_in("admin"), invited("Lee", :lead), invited("Bo"))
    _ = (invited("Max", :lead), invited("Ann"), invited("Pat", :admin))
    for (corrector, allowed) in [(bo, ""), (lee, "Ann Bo"), (admin, "Admin Ann Bo Lee Max Pat")] {
      for person in admin.send(Server.people.list()) {
        name = UserName.of(person.name) else panic("it was saved")
        if allowed.contains(name) {
          _ = corrector.send(correcting(person.id, name, "Someone"))
          _ = corrector.send(correcting(person.id, "Someone", name))
        } else {
          expect corrector.send(correcting(person.id, name, "Someone")) fails e
            and e.kind is :forbidden
        }
      }
    }

    offered = lee.send(Server.people.list()).filter(it => it.may_correct_name)
    expect offered.map(it => it.name).sorted() == ["Ann", "Bo"]
    expect not lee.open_tab("/people").is_visible("Correct the name of lee@example.com")

    tab = admin.open_tab("/people")
    tab.click("Correct the name of admin@example.com")
    tab.type(css("li input"), "Priya")
    tab.click("Save")
    expect admin.send(Server.account.my_name()) == "Priya"
  })
}

test "a late correction doesn't undo a newer one, or bring back a deleted invitation's name"
    with scenarios {
  play(() => {
    admin = signed_in("admin")
    admin.send(Server.people.invite("Ann", "ann@example.com", :tester))
    id = account_id(admin, "ann")
    _ = admin.send(correcting(id, "Ann", "Anne"))
    expect admin.send(correcting(id, "Ann", "Anna")) fails e and e.code == "changed_elsewhere"
    admin.send(Server.people.withdraw(id))
    expect admin.send(correcting(id, "Anne", "Anna")) fails e and e.kind is :not_found
  })
}
