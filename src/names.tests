// Which names of people, settings and groups are refused, and which titles and steps are blank.
import calls { CallError, Edit }
import tasks
import server/scenarios { TestClient, checkpoint, consistently, start }
import ../share/settings { Setting, id_of }
import ./account { mailed_code, set_name, signed_in }
import ./faults { Report, Steps, Title }
import ./lists
import ./main { play }
import ./people { account_id, correcting, invited }
import ./state { UserName }
import ./team {
  Delay, add_group, adding_group, edit_fault, editing_group, groups_of, hold_back,
  lead_with_common_lists, lists_of, new_team, page_of,
}

with scenarios

// ## Spellings that read the same

// These are listed apart from the code that they check. A tab or a line break is drawn as a space.
// The first three are the likeliest to be pasted, and to be generated.
const drawing_nothing: List<(Int, Int)> = [
  (0x200b, 0x200f),  // zero widths, and direction marks
  (0xad, 0xad),      // soft hyphen
  (0xfeff, 0xfeff),  // byte order mark
  (0x0, 0x8),        // control characters
  (0xb, 0xc),
  (0xe, 0x1f),
  (0x7f, 0x9f),
  (0x115f, 0x1160),  // Hangul fillers
  (0x202a, 0x202c),
  (0x2060, 0x206f),
  (0x2800, 0x2800),    // blank Braille
  (0xfe00, 0xfe0f),    // variation selectors
  (0xfff9, 0xfffc),    // annotations, and a missing object
  (0x13430, 0x13442),  // Egyptian layout controls and blanks
  (0x16fe4, 0x16fe4),  // Khitan filler
  (0x1d159, 0x1d159),  // a note with no head
  (0xe0000, 0xe007f),  // tags
]

fn text_of(code: Int) -> Text { "{Char.of(code) else panic("it's no surrogate")}" }

// Any one of those characters.
data Invisible { pick: u16 }

fn Invisible.text(self) -> Text {
  (first, last) = drawing_nothing[Int(@pick) % drawing_nothing.size]
  text_of(first + Int(@pick) / drawing_nothing.size % (last - first + 1))
}

table Gap    | text: Str {
  space      | " "
  two_spaces | "  "
  tab        | "\t"
  no_break   | "\u{a0}"
  narrow     | "\u{202f}"
}

// One of the ways to type or paste a name of two words, all of which read the same.
data Spelling { is_upper: Bool, gap: Gap, is_padded: Bool, hidden: [Invisible?; 3] }

fn Spelling.write(self, first: Str, last: Str) -> Text {
  hidden = @hidden.map(it => it?.text() else "")
  padding = if @is_padded { @gap.text } else { "" }
  split = "{first[..1]}{hidden[1]}{first[1..]}"
  name = "{hidden[0]}{padding}{split}{@gap.text}{last}{padding}{hidden[2]}"
  if @is_upper { name.upper_ascii() } else { name }
}

test "no character that draws nothing counts in a name, wherever it is" {
  for (first, last) in drawing_nothing {
    for code in first..=last {
      hidden = text_of(code)
      expect as_read("{hidden} {hidden}") == ""
      expect as_read("{hidden}A{hidden}nn {hidden} Ash{hidden}") == as_read("Ann Ash")
    }
  }
}

test "characters that can be seen do count" {
  for (name, other) in [
    ("O'Neil", "O’Neil"),
    ("Yıldız", "YILDIZ"),
    ("İpek", "ipek"),
    ("Ann", "Ann\u{2801}"),
    ("Ann", "Ann\u{fffd}"),
    ("Ann Ash", "AnnAsh"),
  ] {
    expect as_read(name) != as_read(other)
  }
}

// ## People

test "a name is refused while anyone else has it, whether they're active, invited or disabled" {
  play(() => {
    ((lee, _), _, (_, bo_id)) = (invited("Lee", :lead), invited("Ann"), invited("Bo"))
    lee.send(Server.people.set_disabled(bo_id, true))
    since = checkpoint()
    for (name, holder) in [
      ("ann", "Ann"),
      ("Ann\u{200b}", "Ann"),
      ("Admin", "Admin"),
      ("Bo", "Bo"),
    ] {
      expect lee.send(Server.people.invite(name, "new@example.com", :tester)) fails e
        and e.message
          == "Someone else is already called {holder}. Choose a name that tells them apart."
    }

    expect consistently(20s, () => since.outgoing_calls("MAIL").is_empty())
    inviting = Server.people.invite("Ann B", "annb@example.com", :tester)
    lee.send(inviting)
    (first_link, later) = (mailed_code("annb", since), checkpoint())
    lee.send(inviting)
    expect mailed_code("annb", later) != first_link

    inviting_another = Server.people.invite("Ann B", "new@example.com", :tester)
    expect lee.send(inviting_another) fails e and e.message.contains("already called Ann B.")
    lee.send(Server.people.withdraw(account_id(lee, "annb")))
    lee.send(inviting_another)
  })
}

fn ann(spelling: Spelling, surname: Str) -> UserName {
  UserName.of(spelling.write("Ann", surname)) else panic("it's short")
}

test "a person's name is refused just when it reads as someone else's does" (
  first: Spelling,
  second: Spelling,
) {
  play(() => {
    admin = signed_in("admin")
    admin.send(Server.people.invite(ann(first, "Ash"), "ash@example.com", :tester))
    taking = Server.people.invite(ann(second, "Ash"), "birch@example.com", :tester)
    expect admin.send(taking) fails e and e.message.contains("already called")
    admin.send(Server.people.invite(ann(second, "Birch"), "birch@example.com", :tester))

    // A second invitation can change a name too.
    expect admin.send(taking) fails e and e.message.contains("already called")
    admin.send(Server.people.invite(ann(first, "Birch"), "birch@example.com", :tester))

    (id, birch) = (account_id(admin, "birch"), ann(first, "Birch"))
    expect admin.send(correcting(id, birch, ann(second, "Ash"))) fails e
      and e.message.contains("already called")
    _ = admin.send(correcting(id, birch, ann(second, "Birch")))
  })
}

test "when leads give out one name at once, just one person gets it" (
  delays: List<Delay>,
  is_correction: [Bool; 3],
) {
  play(() => {
    leads = [invited("Lee", :lead).0, invited("Max", :lead).0, signed_in("admin")]
    testers: List<UserName> = ["Bo", "Cy", "Di"]
    spellings: List<UserName> = ["Ann", "ANN", "ann"]
    ids = testers.map(name => invited(name).1)
    simulate(only: [], () => {
      refusals = tasks.map_index(3, i => {
        hold_back(delays, i)
        {
          if is_correction[i] {
            _ = leads[i].send(correcting(ids[i], testers[i], spellings[i]))
          } else {
            leads[i].send(Server.people.invite(spellings[i], "new{i}@example.com", :tester))
          }
        } catch e {
          return e.message
        }

        ""
      })

      expect refusals.count(it => it == "") == 1
      expect refusals.count(it => it.contains("already called")) == 2
    })

    expect leads[0].send(Server.people.list()).count(it => it.name.lower_ascii() == "ann") == 1
  })
}

test "an admin who is added at start-up gets the first free name" {
  play(() => {
    signed_in("admin").send(Server.people.invite("admin  4", "fourth@example.com", :tester))
    for mailbox in ["second", "third", "fifth"] { start(["ADMIN_EMAIL={mailbox}@example.com"]) }
    expect ["admin", "second", "third", "fifth"].map(
      it => signed_in(it).send(Server.account.my_name())
    ) == ["Admin", "Admin 2", "Admin 3", "Admin 5"]
  })
}

// ## Settings and groups

test "a list can't have a name twice, though two lists can share one" {
  play(() => {
    (lead, _) = invited("lee", :lead)
    lead.send(Server.lists.add(:browser, "Samsung"))
    expect lead.send(Server.lists.add(:browser, " SAMSUNG")) fails e
      and e.message == "Samsung is already on this list."
    lead.send(Server.lists.add(:device, "Samsung"))
  })
}

test "a name that's pasted with a no-break space is the same name" {
  play(() => {
    admin = signed_in("admin")
    admin.send(Server.lists.add(:browser, "Chrome 120"))
    expect admin.send(Server.lists.add(:browser, "Chrome\u{a0}120")) fails e
      and e.message == "Chrome 120 is already on this list."
  })
}

fn chrome(spelling: Spelling, version: Int) -> SettingName {
  SettingName.of(spelling.write("Chrome", "{version}")) else panic("it's short")
}

test "a name is refused, new or changed, just when it reads as another on its list does" (
  first: Spelling,
  second: Spelling,
) {
  play(() => {
    admin = signed_in("admin")
    admin.send(Server.lists.add(:browser, chrome(first, 120)))
    expect admin.send(Server.lists.add(:browser, chrome(second, 120))) fails e
      and e.message.ends_with("is already on this list.")
    admin.send(Server.lists.add(:device, chrome(second, 120)))
    admin.send(Server.lists.add(:browser, chrome(second, 121)))

    newer = lists_of(admin).of_kind(:browser)[1]
    expect admin.send(
      Server.lists.rename(newer.id, Edit.of(newer.name, chrome(second, 120)))
    ) fails e and e.message.ends_with("is already on this list.")
    _ = admin.send(Server.lists.rename(newer.id, Edit.of(newer.name, chrome(first, 121))))
  })
}

test "a setting can't take the name of a group on its list" {
  play(() => {
    lee = lead_with_common_lists()
    taken = "Chromium is already on this list."
    expect lee.send(Server.lists.add(:browser, "CHROMIUM")) fails e and e.message == taken
    expect lee.send(Server.lists.rename(1, Edit.of("Chrome", "chromium"))) fails e
      and e.message == taken
    lee.send(Server.lists.add(:device, "Chromium"))
    add_group(lee, :language, "iOS", ["English", "French"])
  })
}

test "a group can't take a name that's on its list, or one that can't be seen" {
  (name, reason) = each<(SettingName, Str)>(
    ("safari", "Safari is already on this list."),
    ("chro\u{200b}mium", "Chromium is already on this list."),
    ("\u{200e}", "Enter a name."),
  )

  play(() => {
    (lee, settings) = (lead_with_common_lists(), ["Safari", "Edge"])
    add_group(lee, :browser, "Others", ["Firefox", "Safari"])
    before = groups_of(lee)
    expect lee.send(adding_group(lee, :browser, name, settings)) fails e and e.message == reason
    expect lee.send(editing_group(lee, "Others", name, settings)) fails e and e.message == reason
    expect groups_of(lee) == before
  })
}

test "no setting or group is newly called Everywhere, however it's written" {
  name = each<SettingName>("Everywhere", "everywhere", "EVERYWHERE", " Every\u{200b}where\u{a0}")
  reason = "Everywhere is the name of an explanation. Choose another name."
  play(() => {
    lee = lead_with_common_lists()
    before = lists_of(lee)
    renaming = Server.lists.rename(id_of(before, "Mac"), Edit.of("Mac", name))
    expect lee.send(Server.lists.add(:language, name)) fails e and e.message == reason
    expect lee.send(renaming) fails e and e.message == reason
    expect lee.send(adding_group(lee, :device, name, ["Mac", "iPad"])) fails e
      and e.message == reason
    expect lee.send(editing_group(lee, "iOS", name, ["iPad", "iPhone"])) fails e
      and e.message == reason
    expect lists_of(lee) == before
    lee.send(Server.lists.add(:device, "Everywhere kiosk"))
  })
}

// ## What can't be seen, or turns a name round

test "a person's name that can't be seen is refused" (hidden: Invisible?, gap: Gap) {
  play(() => {
    mark = hidden?.text() else ""
    name = UserName.of("\u{200e}{gap.text}{mark}") else panic("the type allows a mark")
    expect signed_in("admin").send(Server.people.invite(name, "ann@example.com", :tester)) fails e
      and e.message == "Enter a name."
  })
}

test "a setting's name that can't be seen is refused" (hidden: Invisible?, gap: Gap) {
  play(() => {
    mark = hidden?.text() else ""
    name = SettingName.of("\u{200e}{gap.text}{mark}") else panic("the type allows a mark")
    expect signed_in("admin").send(Server.lists.add(:browser, name)) fails e
      and e.message == "Enter a name."
  })
}

// Each way to save a name, a title or steps.
type Door =
  | invite
  | invite_again
  | correct_name
  | add_language
  | rename_language
  | add_group
  | rename_group
  | post_title
  | post_steps
  | edit_title
  | edit_steps

// Gives the team's lead, who has also invited Una.
fn lead_with_an_invitation() -> TestClient {
  lee = new_team().lee
  lee.send(Server.people.invite("Una", "una@example.com", :tester))
  lee
}

fn send_through(lee: TestClient, door: Door, text: Str) fails CallError {
  (some(name), some(label), some(title), some(steps)) = (
    UserName.of(Text(text)),
    SettingName.of(Text(text)),
    Title.of(Text(text)),
    Steps.of(Text(text)),
  ) else fail calls.invalid("Its type refuses it.")
  report = page_of(lee, 1).subject.report
  match door {
    :invite => lee.send(Server.people.invite(name, "new@example.com", :tester))
    :invite_again => lee.send(Server.people.invite(name, "una@example.com", :tester))
    :correct_name =>
      _ = lee.send(Server.people.correct_name(account_id(lee, "bo"), Edit.of("Bo", name)))
    :add_language => lee.send(Server.lists.add(:language, label))
    :rename_language => {
      id = id_of(lists_of(lee), "Arabic")
      _ = lee.send(Server.lists.rename(id, Edit.of("Arabic", label)))
    }
    :add_group => add_group(lee, :device, label, ["Mac", "Windows PC"])
    :rename_group => _ = lee.send(editing_group(lee, "iOS", label, ["iPad", "iPhone"]))
    :post_title => _ = lee.send(Server.faults.post(none, Report { ..report, title }))
    :post_steps => _ = lee.send(Server.faults.post(none, Report { ..report, steps }))
    :edit_title => edit_fault(lee, 1, it => Report { ..it, title })
    :edit_steps => edit_fault(lee, 1, it => Report { ..it, steps })
  }
}

// Gives the reason, or none if it's accepted.
fn refusal(lee: TestClient, door: Door, text: Str) -> Text? {
  send_through(lee, door, text) catch e {
    expect e.kind is :invalid
    return e.message
  }

  none
}

const ann_is_taken = "Someone else is already called Ann. Choose a name that tells them apart."

const is_overridden =
  "That name has a hidden mark that changes the order of its letters. Type it afresh."

test "an invisible character makes no blank name, title or steps, and no second copy of a name" {
  cases: List<(Door, Text, Text)> = [
    (:invite, "Ann\u{fff9}", ann_is_taken),
    (:invite, "Ann\u{0}", ann_is_taken),
    (:invite, "\u{2800}", "Enter a name."),
    (:invite, "\u{202e}nnA", is_overridden),
    (:correct_name, "Ann\u{2800}", ann_is_taken),
    (:add_language, "French\u{fffc}", "French is already on this list."),
    (
      :add_language,
      "Everywhere\u{fffc}",
      "Everywhere is the name of an explanation. Choose another name.",
    ),
    (:add_group, "\u{fffc}", "Enter a name."),
    (:post_title, "\u{0}", "Say what goes wrong."),
    (:post_title, "\u{2800}", "Say what goes wrong."),
    (:post_steps, "\u{0}", "Give the steps."),
    (:post_steps, "\u{2800}", "Give the steps."),
  ]

  play(() => {
    lee = lead_with_an_invitation()
    expect cases.map(((door, text, _)) => refusal(lee, door, text) else "accepted")
      == cases.map(it => it.2)
  })
}

test "a name with a direction mark, and steps with line breaks and tabs, are saved as they were typed" {
  play(() => {
    (lee, name, steps) =
      (lead_with_an_invitation(), "مريم\u{200f}", "\n1.\tSign in.\r\n\n2.\tWait.\n")
    expect refusal(lee, :invite, name) is none and refusal(lee, :post_steps, steps) is none
    expect lee.send(Server.people.list()).any(it => it.name == name)
    expect page_of(lee, 2).subject.report.steps == steps
  })
}

// A name that this door mustn't give out again, and the reason.
table taken_at(door: Door) -> (Str, Str)? {
  :invite or :invite_again or :correct_name => some(("Ann", "already called Ann."))
  :add_language or :rename_language         => some(("French", "French is already"))
  :add_group or :rename_group               => some(("Mac", "Mac is already"))
  else                                      => none
}

test "whatever the door, what can't be seen makes nothing new, and a name can't be turned round" (
  picks: [Invisible; 2],
  gap: Gap,
) {
  door = Door.all[each(0..11)]
  hidden = picks.map(it => it.text())
  play(() => {
    lee = lead_with_an_invitation()
    expect refusal(lee, door, "{hidden[0]}{gap.text}{hidden[1]}") is not none
    if taken_at(door) is some((name, reason)) {
      twin = "{name[..1]}{hidden[0]}{name[1..]}{hidden[1]}"
      expect refusal(lee, door, twin) is some(given) and given.contains(reason)
      for turned in ["\u{202e}weN", "Ne{hidden[0]}\u{202d}w"] {
        expect refusal(lee, door, turned) == is_overridden
      }
    }

    expect refusal(lee, door, "{hidden[0]}New{hidden[1]}") is none
  })
}

// ## What's already saved

test "someone whose name already clashes can keep it, but can't be given another spelling of it" {
  var db = State {}
  for id in ["ann", "other ann"] { db.names.insert(id, "Ann") }  // as an older release allowed
  set_name(edit db, "ann", "Ann")
  expect set_name(edit db, "ann", "ANN") fails e and e.message.contains("already called Ann.")
  set_name(edit db, "ann", "Ann B")
  set_name(edit db, "other ann", "ANN")
  expect db.names.all().values() == ["Ann B", "ANN"]
}

test "a setting that's already called Everywhere can be kept or respelled, and no other can" {
  lists = Lists {
    settings: [
      Setting { id: 1, kind: :language, name: "Everywhere " },
      Setting { id: 2, kind: :device, name: "Mac" },
    ],
  }

  expect checked_for_list(lists, :language, "Everywhere ", for_id: 1) == "Everywhere "
  expect checked_for_list(lists, :language, " EVERYWHERE", for_id: 1) == "EVERYWHERE"
  expect checked_for_list(lists, :device, "Everywhere", for_id: 2) fails e
    and e.message.starts_with("Everywhere is the name of an explanation.")
}

test "a blank title or steps can be kept, but not swapped for another blank" {
  expect check_shown("\u{0}", saved: "\u{0}", refusal: "Blank.") succeeds
  expect check_shown("\u{2800}", saved: "\u{0}", refusal: "Blank.") fails e
    and e.message == "Blank."
}
