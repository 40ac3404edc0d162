// Characters that draw nothing, or turn a name round, wherever a name, a title or steps come in.
import calls { CallError, Edit }
import server/scenarios { TestClient }
import ../share/settings { id_of }
import ./faults { Report, Steps, Title }
import ./lists { SettingName }
import ./main { play }
import ./names { Gap, as_read }
import ./people { account_id, invited }
import ./state { UserName }
import ./team { add_group, edit_fault, editing_group, lists_of, new_team, page_of }

with scenarios

// Each way to save a name, a title or steps.
type Door =
  | invite
  | invite_again
  | correct_name
  | add_language
  | rename_language
  | add_group
  | rename_group
  | post_title
  | post_steps
  | edit_title
  | edit_steps

// Gives the team's lead, who has also invited Una.
fn lead_with_an_invitation() -> TestClient {
  lee = new_team().lee
  lee.send(Server.people.invite("Una", "una@example.com", :tester))
  lee
}

fn send_through(lee: TestClient, door: Door, text: Str) fails CallError {
  (some(name), some(label), some(title), some(steps)) = (
    UserName.of(Text(text)),
    SettingName.of(Text(text)),
    Title.of(Text(text)),
    Steps.of(Text(text)),
  ) else fail calls.invalid("Its type refuses it.")
  report = page_of(lee, 1).subject.report
  match door {
    :invite => lee.send(Server.people.invite(name, "new@example.com", :tester))
    :invite_again => lee.send(Server.people.invite(name, "una@example.com", :tester))
    :correct_name =>
      _ = lee.send(Server.people.correct_name(account_id(lee, "bo"), Edit.of("Bo", name)))
    :add_language => lee.send(Server.lists.add(:language, label))
    :rename_language => {
      id = id_of(lists_of(lee), "Arabic")
      _ = lee.send(Server.lists.rename(id, Edit.of("Arabic", label)))
    }
    :add_group => add_group(lee, :device, label, ["Mac", "Windows PC"])
    :rename_group => _ = lee.send(editing_group(lee, "iOS", label, ["iPad", "iPhone"]))
    :post_title => _ = lee.send(Server.faults.post(none, Report { ..report, title }))
    :post_steps => _ = lee.send(Server.faults.post(none, Report { ..report, steps }))
    :edit_title => edit_fault(lee, 1, it => Report { ..it, title })
    :edit_steps => edit_fault(lee, 1, it => Report { ..it, steps })
  }
}

// Gives the reason, or none if it's accepted.
fn refusal(lee: TestClient, door: Door, text: Str) -> Text? {
  send_through(lee, door, text) catch e {
    expect e.kind is :invalid
    return e.message
  }

  none
}

const ann_is_taken = "Someone else is already called Ann. Choose a name that tells them apart."

const is_overridden =
  "That name has a hidden mark that changes the order of its letters. Type it afresh."

test "an invisible character makes no blank name, title or steps, and no second copy of a name" {
  cases: List<(Door, Text, Text)> = [
    (:invite, "Ann\u{fff9}", ann_is_taken),
    (:invite, "Ann\u{0}", ann_is_taken),
    (:invite, "\u{2800}", "Enter a name."),
    (:invite, "\u{202e}nnA", is_overridden),
    (:correct_name, "Ann\u{2800}", ann_is_taken),
    (:add_language, "French\u{fffc}", "French is already on this list."),
    (
      :add_language,
      "Everywhere\u{fffc}",
      "Everywhere is the name of an explanation. Choose another name.",
    ),
    (:add_group, "\u{fffc}", "Enter a name."),
    (:post_title, "\u{0}", "Say what goes wrong."),
    (:post_title, "\u{2800}", "Say what goes wrong."),
    (:post_steps, "\u{0}", "Give the steps."),
    (:post_steps, "\u{2800}", "Give the steps."),
  ]

  play(() => {
    lee = lead_with_an_invitation()
    expect cases.map(((door, text, _)) => refusal(lee, door, text) else "accepted")
      == cases.map(it => it.2)
  })
}

test "a name with a direction mark, and steps with line breaks and tabs, are saved as they were typed" {
  play(() => {
    (lee, name, steps) =
      (lead_with_an_invitation(), "مريم\u{200f}", "\n1.\tSign in.\r\n\n2.\tWait.\n")
    expect refusal(lee, :invite, name) is none and refusal(lee, :post_steps, steps) is none
    expect lee.send(Server.people.list()).any(it => it.name == name)
    expect page_of(lee, 2).subject.report.steps == steps
  })
}

// ## Every such character, by every door

// These are listed apart from the code that they check. A tab or a line break is drawn as a space.
const drawing_nothing: List<(Int, Int)> = [
  (0x0, 0x8),  // control characters
  (0xb, 0xc),
  (0xe, 0x1f),
  (0x7f, 0x9f),
  (0xad, 0xad),      // soft hyphen
  (0x115f, 0x1160),  // Hangul fillers
  (0x200b, 0x200f),  // zero widths, and direction marks
  (0x202a, 0x202c),
  (0x2060, 0x206f),
  (0x2800, 0x2800),  // blank Braille
  (0xfe00, 0xfe0f),  // variation selectors
  (0xfeff, 0xfeff),
  (0xfff9, 0xfffc),    // annotations, and a missing object
  (0x13430, 0x13442),  // Egyptian layout controls and blanks
  (0x16fe4, 0x16fe4),  // Khitan filler
  (0x1d159, 0x1d159),  // a note with no head
  (0xe0000, 0xe007f),  // tags
]

fn text_of(code: Int) -> Text { "{Char.of(code) else panic("it's no surrogate")}" }

test "no character that draws nothing counts in a name, wherever it is" {
  for (first, last) in drawing_nothing {
    for code in first..=last {
      hidden = text_of(code)
      expect as_read("{hidden} {hidden}") == ""
      expect as_read("{hidden}A{hidden}nn {hidden} Ash{hidden}") == as_read("Ann Ash")
    }
  }
}

test "characters that can be seen do count" {
  for (name, other) in [
    ("O'Neil", "O’Neil"),
    ("Yıldız", "YILDIZ"),
    ("İpek", "ipek"),
    ("Ann", "Ann\u{2801}"),
    ("Ann", "Ann\u{fffd}"),
    ("Ann Ash", "AnnAsh"),
  ] {
    expect as_read(name) != as_read(other)
  }
}

// A name that this door mustn't give out again, and the reason.
table taken_at(door: Door) -> (Str, Str)? {
  :invite or :invite_again or :correct_name => some(("Ann", "already called Ann."))
  :add_language or :rename_language         => some(("French", "French is already"))
  :add_group or :rename_group               => some(("Mac", "Mac is already"))
  else                                      => none
}

test "whatever the door, what can't be seen makes nothing new, and a name can't be turned round" (
  picks: [u16; 2],
  gap: Gap,
) {
  door = Door.all[each(0..11)]
  hidden = picks.map(pick => {
    (first, last) = drawing_nothing[Int(pick) % drawing_nothing.size]
    text_of(first + Int(pick) / drawing_nothing.size % (last - first + 1))
  })

  play(() => {
    lee = lead_with_an_invitation()
    expect refusal(lee, door, "{hidden[0]}{gap.text}{hidden[1]}") is not none
    if taken_at(door) is some((name, reason)) {
      twin = "{name[..1]}{hidden[0]}{name[1..]}{hidden[1]}"
      expect refusal(lee, door, twin) is some(given) and given.contains(reason)
      for turned in ["\u{202e}weN", "Ne{hidden[0]}\u{202d}w"] {
        expect refusal(lee, door, turned) == is_overridden
      }
    }

    expect refusal(lee, door, "{hidden[0]}New{hidden[1]}") is none
  })
}
