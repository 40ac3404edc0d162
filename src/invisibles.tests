// Characters that draw nothing, or turn a name round, wherever a name, a title or steps come in.
import calls { CallError, Edit }
import server/scenarios { TestClient }
import ./faults { Report, Steps, Title }
import ./lists { SettingName }
import ./main { play }
import ./people { invited }
import ./state { UserName }
import ./team { add_group, editing_group, id_of, lead_with_common_lists, page_of, post }

with scenarios

// Each way to save a name, a title or steps.
type Door =
  | invite
  | invite_again
  | correct_name
  | add_language
  | rename_language
  | add_group
  | rename_group
  | post_title
  | post_steps
  | edit_title
  | edit_steps

// Gives Lee, on a team that has Ann, Bo, an invitation to Una, the common lists and fault 1.
fn new_team() -> TestClient {
  (lee, _, _) = (lead_with_common_lists(), invited("Ann"), invited("Bo"))
  lee.send(Server.people.invite("Una", "una@example.com", :tester))
  _ = post(lee, "Login loops")
  lee
}

fn send_through(lee: TestClient, door: Door, text: Str) fails CallError {
  (some(name), some(label), some(title), some(steps)) = (
    UserName.of(Text(text)),
    SettingName.of(Text(text)),
    Title.of(Text(text)),
    Steps.of(Text(text)),
  ) else fail calls.invalid("Its type refuses it.")
  report = page_of(lee, 1).subject.report
  match door {
    :invite => lee.send(Server.people.invite(name, "new@example.com", :tester))
    :invite_again => lee.send(Server.people.invite(name, "una@example.com", :tester))
    :correct_name =>
      _ = lee.send(Server.people.correct_name(people.id_of(lee, "bo"), Edit.of("Bo", name)))
    :add_language => lee.send(Server.lists.add(:language, label))
    :rename_language => {
      id = id_of(lee.send(Server.lists.all()), "Arabic")
      _ = lee.send(Server.lists.rename(id, Edit.of("Arabic", label)))
    }
    :add_group => add_group(lee, :device, label, ["Mac", "Windows PC"])
    :rename_group => _ = lee.send(editing_group(lee, "iOS", label, ["iPad", "iPhone"]))
    :post_title => _ = lee.send(Server.faults.post(none, Report { ..report, title }))
    :post_steps => _ = lee.send(Server.faults.post(none, Report { ..report, steps }))
    :edit_title =>
      _ = lee.send(Server.faults.update(1, Edit.of(report, Report { ..report, title })))
    :edit_steps =>
      _ = lee.send(Server.faults.update(1, Edit.of(report, Report { ..report, steps })))
  }
}

// Gives the reason, or none if it's accepted.
fn refusal(lee: TestClient, door: Door, text: Str) -> Text? {
  send_through(lee, door, text) catch e {
    expect e.kind is :invalid
    return e.message
  }

  none
}

const ann_is_taken = "Someone else is already called Ann. Choose a name that tells them apart."

const is_overridden =
  "That name has a hidden mark that changes the order of its letters. Type it afresh."

test "an invisible character makes no blank name, title or steps, and no second copy of a name" {
  cases: List<(Door, Text, Text)> = [
    (:invite, "Ann\u{fff9}", ann_is_taken),
    (:invite, "Ann\u{0}", ann_is_taken),
    (:invite, "\u{2800}", "Enter a name."),
    (:invite, "\u{202e}nnA", is_overridden),
    (:correct_name, "Ann\u{2800}", ann_is_taken),
    (:add_language, "French\u{fffc}", "French is already on this list."),
    (
      :add_language,
      "Everywhere\u{fffc}",
      "Everywhere is the name of an explanation. Choose another name.",
    ),
    (:add_group, "\u{fffc}", "Enter a name."),
    (:post_title, "\u{0}", "Say what goes wrong."),
    (:post_title, "\u{2800}", "Say what goes wrong."),
    (:post_steps, "\u{0}", "Give the steps."),
    (:post_steps, "\u{2800}", "Give the steps."),
  ]

  play(() => {
    lee = new_team()
    expect cases.map(((door, text, _)) => refusal(lee, door, text) else "accepted")
      == cases.map(it => it.2)
  })
}

test "a name with a direction mark, and steps with line breaks and tabs, are saved as they were typed" {
  play(() => {
    (lee, name, steps) = (new_team(), "مريم\u{200f}", "\n1.\tSign in.\r\n\n2.\tWait.\n")
    expect refusal(lee, :invite, name) is none and refusal(lee, :post_steps, steps) is none
    expect lee.send(Server.people.list()).any(it => it.name == name)
    expect page_of(lee, 2).subject.report.steps == steps
  })
}
