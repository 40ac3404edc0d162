import tasks
import server/scenarios { checkpoint, consistently, start }
import ./account { mailed_code, set_name, signed_in }
import ./main { play }
import ./people { id_of, invited }
import ./state { State, UserName }
import ./team { Delay, hold_back }

with scenarios

test "a name is refused while anyone else has it, whether they're active, invited or disabled" {
  play(() => {
    ((lee, _), _, (_, bo_id)) = (invited("Lee", :lead), invited("Ann"), invited("Bo"))
    lee.send(Server.people.set_disabled(bo_id, true))
    since = checkpoint()
    for (name, holder) in [
      ("ann", "Ann"),
      ("Ann\u{200b}", "Ann"),
      ("Admin", "Admin"),
      ("Bo", "Bo"),
    ] {
      expect lee.send(Server.people.invite(name, "new@example.com", :tester)) fails e
        and e.message
          == "Someone else is already called {holder}. Choose a name that tells them apart."
    }

    expect consistently(20s, () => since.outgoing_calls("MAIL").is_empty())
    inviting = Server.people.invite("Ann B", "annb@example.com", :tester)
    lee.send(inviting)
    (first_link, later) = (mailed_code("annb", since), checkpoint())
    lee.send(inviting)
    expect mailed_code("annb", later) != first_link

    inviting_another = Server.people.invite("Ann B", "new@example.com", :tester)
    expect lee.send(inviting_another) fails e and e.message.contains("already called Ann B.")
    lee.send(Server.people.withdraw(id_of(lee, "annb")))
    lee.send(inviting_another)
  })
}

test "an admin who is added at start-up gets the first free name" {
  play(() => {
    signed_in("admin").send(Server.people.invite("admin  4", "fourth@example.com", :tester))
    for mailbox in ["second", "third", "fifth"] { start(["ADMIN_EMAIL={mailbox}@example.com"]) }
    expect ["admin", "second", "third", "fifth"].map(
      it => signed_in(it).send(Server.account.my_name())
    ) == ["Admin", "Admin 2", "Admin 3", "Admin 5"]
  })
}

// ## Spellings

pub table Gap | text: Str {
  space       | " "
  two_spaces  | "  "
  tab         | "\t"
  no_break    | "\u{a0}"
  narrow      | "\u{202f}"
}

pub table Invisible | text: Str {
  nothing           | ""
  zero_width        | "\u{200b}"
  direction_mark    | "\u{200e}"
  soft_hyphen       | "\u{ad}"
  order_mark        | "\u{feff}"
}

// One of the ways to type or paste a name of two words, all of which read the same.
pub data Spelling { is_upper: Bool, gap: Gap, is_padded: Bool, hidden: [Invisible; 3] }

pub fn Spelling.write(self, first: Str, last: Str) -> Text {
  padding = if @is_padded { @gap.text } else { "" }
  split = "{first[..1]}{@hidden[1].text}{first[1..]}"
  name = "{@hidden[0].text}{padding}{split}{@gap.text}{last}{padding}{@hidden[2].text}"
  if @is_upper { name.upper_ascii() } else { name }
}

fn ann(spelling: Spelling, surname: Str) -> UserName {
  UserName.of(spelling.write("Ann", surname)) else panic("it's short")
}

test "a person's name is refused just when it reads as someone else's does" (
  first: Spelling,
  second: Spelling,
) {
  play(() => {
    admin = signed_in("admin")
    admin.send(Server.people.invite(ann(first, "Ash"), "ash@example.com", :tester))
    taking = Server.people.invite(ann(second, "Ash"), "birch@example.com", :tester)
    expect admin.send(taking) fails e and e.message.contains("already called")
    admin.send(Server.people.invite(ann(second, "Birch"), "birch@example.com", :tester))

    // A second invitation can change a name too.
    expect admin.send(taking) fails e and e.message.contains("already called")
    admin.send(Server.people.invite(ann(first, "Birch"), "birch@example.com", :tester))
  })
}

test "a person's name that can't be seen is refused" (hidden: Invisible, gap: Gap) {
  play(() => {
    name = UserName.of("\u{200e}{gap.text}{hidden.text}") else panic("the type allows a mark")
    expect signed_in("admin").send(Server.people.invite(name, "ann@example.com", :tester)) fails e
      and e.message == "Enter a name."
  })
}

test "someone whose name already clashes can keep it, but can't be given another spelling of it" {
  var db = State {}
  for id in ["ann", "other ann"] { db.names.insert(id, "Ann") }  // as an older release allowed
  set_name(edit db, "ann", "Ann")
  expect set_name(edit db, "ann", "ANN") fails e and e.message.contains("already called Ann.")
  set_name(edit db, "ann", "Ann B")
  set_name(edit db, "other ann", "ANN")
  expect db.names.all().values() == ["Ann B", "ANN"]
}

test "when leads give out one name at once, just one person gets it" (delays: List<Delay>) {
  play(() => {
    leads = [invited("Lee", :lead).0, invited("Max", :lead).0, signed_in("admin")]
    giving = [
      Server.people.invite("Ann", "first@example.com", :tester),
      Server.people.invite("ANN", "second@example.com", :tester),
      Server.people.invite("ann", "third@example.com", :tester),
    ]

    simulate(only: [], () => {
      refusals = tasks.map_index(3, i => {
        hold_back(delays, i)
        leads[i].send(giving[i]) catch e { return e.message }
        ""
      })

      expect refusals.count(it => it == "") == 1
      expect refusals.count(it => it.contains("already called")) == 2
    })

    expect leads[0].send(Server.people.list()).count(it => it.name.lower_ascii() == "ann") == 1
  })
}
