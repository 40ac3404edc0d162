import calls { Edit, ExportCall }
import tasks
import test_tabs { css }
import server/scenarios { checkpoint, consistently, start }
import ./account { mailed_code, set_name, signed_in }
import ./board
import ./main { play }
import ./people { account_id, invited }
import ./state { State, UserName }
import ./team {
  Delay, admin_with_lists, close_and_reopen, hold_back, page_of, post, reply, tester,
  withdrawing_reply,
}

with scenarios

test "a name is refused while anyone else has it, whether they're active, invited or disabled" {
  play(() => {
    ((lee, _), _, (_, bo_id)) = (invited("Lee", :lead), invited("Ann"), invited("Bo"))
    lee.send(Server.people.set_disabled(bo_id, true))
    since = checkpoint()
    for (name, holder) in [
      ("ann", "Ann"),
      ("Ann\u{200b}", "Ann"),
      ("Admin", "Admin"),
      ("Bo", "Bo"),
    ] {
      expect lee.send(Server.people.invite(name, "new@example.com", :tester)) fails e
        and e.message
          == "Someone else is already called {holder}. Choose a name that tells them apart."
    }

    expect consistently(20s, () => since.outgoing_calls("MAIL").is_empty())
    inviting = Server.people.invite("Ann B", "annb@example.com", :tester)
    lee.send(inviting)
    (first_link, later) = (mailed_code("annb", since), checkpoint())
    lee.send(inviting)
    expect mailed_code("annb", later) != first_link

    inviting_another = Server.people.invite("Ann B", "new@example.com", :tester)
    expect lee.send(inviting_another) fails e and e.message.contains("already called Ann B.")
    lee.send(Server.people.withdraw(account_id(lee, "annb")))
    lee.send(inviting_another)
  })
}

test "an admin who is added at start-up gets the first free name" {
  play(() => {
    signed_in("admin").send(Server.people.invite("admin  4", "fourth@example.com", :tester))
    for mailbox in ["second", "third", "fifth"] { start(["ADMIN_EMAIL={mailbox}@example.com"]) }
    expect ["admin", "second", "third", "fifth"].map(
      it => signed_in(it).send(Server.account.my_name())
    ) == ["Admin", "Admin 2", "Admin 3", "Admin 5"]
  })
}

// ## Correcting

fn correcting(id: Str, was: UserName, now: UserName) -> ExportCall<UserName> {
  Server.people.correct_name(id, Edit.of(was, now))
}

test "a corrected name shows on all that its owner wrote, which stays theirs" with test_tabs {
  play(() => {
    (admin, (lee, _)) = (admin_with_lists(), invited("Lee", :lead))
    (ann, bo) = (tester("Ann", ["Safari, Phone, French"]), tester("Bo", []))
    reply(ann, post(ann, "Login loops"), "Safari, Phone, French", true)
    close_and_reopen(ann, 1)

    office = lee.open_tab("/people")
    office.click("Correct the name of ann@example.com")
    office.type(css("li input"), "Bo")
    office.click("Save")
    expect office.has_text(css(".people"), "Someone else is already called Bo.")
    office.type(css("li input"), "Anne")
    office.click("Save")
    expect office.is_visible("Anne") and not office.is_visible("Ann")

    tab = bo.open_tab("/faults/1")
    expect tab.has_text(css("hgroup"), "Posted by Anne ")
    expect tab.texts(css(".reply-line")) == ["Anne sees it on Safari Phone French"]
    expect tab.texts(css(".closings p")) == ["Anne closed it as Fixed", "Anne reopened it"]
    expect bo.send(Server.board.rows()).map(it => it.author) == ["Anne"]

    // Whoever takes her old name gets nothing with it.
    _ = lee.send(correcting(account_id(lee, "ann"), "Anne", "ANNE"))
    _ = lee.send(correcting(account_id(lee, "bo"), "Bo", "Ann"))
    expect page_of(bo, 1).replies is [only] and only.author == "ANNE"
    withdrawing = withdrawing_reply(bo, 1, 0)
    for other in [bo, lee, admin] {
      expect other.send(withdrawing) fails e and e.kind is :forbidden
    }

    ann.send(withdrawing)
    expect page_of(bo, 1).replies.is_empty()
  })
}

test "a lead corrects only testers' names, an admin anyone's, and a tester none" with test_tabs {
  play(() => {
    (admin, (lee, _), (bo, _)) = (signed_in("admin"), invited("Lee", :lead), invited("Bo"))
    _ = (invited("Max", :lead), invited("Ann"), invited("Pat", :admin))
    for (corrector, allowed) in [(bo, ""), (lee, "Ann Bo"), (admin, "Admin Ann Bo Lee Max Pat")] {
      for person in admin.send(Server.people.list()) {
        name = UserName.of(person.name) else panic("it was saved")
        if allowed.contains(name) {
          _ = corrector.send(correcting(person.id, name, "Someone"))
          _ = corrector.send(correcting(person.id, "Someone", name))
        } else {
          expect corrector.send(correcting(person.id, name, "Someone")) fails e
            and e.kind is :forbidden
        }
      }
    }

    offered = lee.send(Server.people.list()).filter(it => it.may_correct_name)
    expect offered.map(it => it.name).sorted() == ["Ann", "Bo"]
    expect not lee.open_tab("/people").is_visible("Correct the name of lee@example.com")

    tab = admin.open_tab("/people")
    tab.click("Correct the name of admin@example.com")
    tab.type(css("li input"), "Priya")
    tab.click("Save")
    expect admin.send(Server.account.my_name()) == "Priya"
  })
}

test "a late correction doesn't undo a newer one, or bring back a deleted invitation's name" {
  play(() => {
    admin = signed_in("admin")
    admin.send(Server.people.invite("Ann", "ann@example.com", :tester))
    id = account_id(admin, "ann")
    _ = admin.send(correcting(id, "Ann", "Anne"))
    expect admin.send(correcting(id, "Ann", "Anna")) fails e and e.code == "changed_elsewhere"
    admin.send(Server.people.withdraw(id))
    expect admin.send(correcting(id, "Anne", "Anna")) fails e and e.kind is :not_found
  })
}

// ## Spellings

pub table Gap | text: Str {
  space       | " "
  two_spaces  | "  "
  tab         | "\t"
  no_break    | "\u{a0}"
  narrow      | "\u{202f}"
}

pub table Invisible | text: Str {
  nothing           | ""
  zero_width        | "\u{200b}"
  direction_mark    | "\u{200e}"
  soft_hyphen       | "\u{ad}"
  order_mark        | "\u{feff}"
}

// One of the ways to type or paste a name of two words, all of which read the same.
pub data Spelling { is_upper: Bool, gap: Gap, is_padded: Bool, hidden: [Invisible; 3] }

pub fn Spelling.write(self, first: Str, last: Str) -> Text {
  padding = if @is_padded { @gap.text } else { "" }
  split = "{first[..1]}{@hidden[1].text}{first[1..]}"
  name = "{@hidden[0].text}{padding}{split}{@gap.text}{last}{padding}{@hidden[2].text}"
  if @is_upper { name.upper_ascii() } else { name }
}

fn ann(spelling: Spelling, surname: Str) -> UserName {
  UserName.of(spelling.write("Ann", surname)) else panic("it's short")
}

test "a person's name is refused just when it reads as someone else's does" (
  first: Spelling,
  second: Spelling,
) {
  play(() => {
    admin = signed_in("admin")
    admin.send(Server.people.invite(ann(first, "Ash"), "ash@example.com", :tester))
    taking = Server.people.invite(ann(second, "Ash"), "birch@example.com", :tester)
    expect admin.send(taking) fails e and e.message.contains("already called")
    admin.send(Server.people.invite(ann(second, "Birch"), "birch@example.com", :tester))

    // A second invitation can change a name too.
    expect admin.send(taking) fails e and e.message.contains("already called")
    admin.send(Server.people.invite(ann(first, "Birch"), "birch@example.com", :tester))

    (id, birch) = (account_id(admin, "birch"), ann(first, "Birch"))
    expect admin.send(correcting(id, birch, ann(second, "Ash"))) fails e
      and e.message.contains("already called")
    _ = admin.send(correcting(id, birch, ann(second, "Birch")))
  })
}

test "a person's name that can't be seen is refused" (hidden: Invisible, gap: Gap) {
  play(() => {
    name = UserName.of("\u{200e}{gap.text}{hidden.text}") else panic("the type allows a mark")
    expect signed_in("admin").send(Server.people.invite(name, "ann@example.com", :tester)) fails e
      and e.message == "Enter a name."
  })
}

test "someone whose name already clashes can keep it, but can't be given another spelling of it" {
  var db = State {}
  for id in ["ann", "other ann"] { db.names.insert(id, "Ann") }  // as an older release allowed
  set_name(edit db, "ann", "Ann")
  expect set_name(edit db, "ann", "ANN") fails e and e.message.contains("already called Ann.")
  set_name(edit db, "ann", "Ann B")
  set_name(edit db, "other ann", "ANN")
  expect db.names.all().values() == ["Ann B", "ANN"]
}

test "when leads give out one name at once, just one person gets it" (
  delays: List<Delay>,
  is_correction: [Bool; 3],
) {
  play(() => {
    leads = [invited("Lee", :lead).0, invited("Max", :lead).0, signed_in("admin")]
    testers: List<UserName> = ["Bo", "Cy", "Di"]
    spellings: List<UserName> = ["Ann", "ANN", "ann"]
    ids = testers.map(name => invited(name).1)
    simulate(only: [], () => {
      refusals = tasks.map_index(3, i => {
        hold_back(delays, i)
        {
          if is_correction[i] {
            _ = leads[i].send(correcting(ids[i], testers[i], spellings[i]))
          } else {
            leads[i].send(Server.people.invite(spellings[i], "new{i}@example.com", :tester))
          }
        } catch e {
          return e.message
        }

        ""
      })

      expect refusals.count(it => it == "") == 1
      expect refusals.count(it => it.contains("already called")) == 2
    })

    expect leads[0].send(Server.people.list()).count(it => it.name.lower_ascii() == "ann") == 1
  })
}
