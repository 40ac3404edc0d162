// Faults that show everywhere or on a family of settings, starting from the common lists.
import calls { Seen }
import test_tabs { css }
import server/scenarios { TestClient, kill, start }
import ../share/settings { Setup, setup_of }
import ./main { play }
import ./suggestions
import ./team {
  add_group, add_setup, close_as_fixed, deleting_group, editing_group, explanations_in,
  explanations_of, lead_with_common_lists, page_of, post, reply, tester, withdraw_reply,
}

with scenarios, test_tabs

fn board_of(reader: TestClient, is_closed: Bool = false) -> List<Text> {
  reader.open_tab("/faults?closed={is_closed}").texts(css(".progress, .left"))
}

test "a fault that shows everywhere comes down to Everywhere" {
  play(() => {
    _ = post(lead_with_common_lists(), "Login loops")
    ann = tester("Ann", ["Safari, iPhone, French"])
    bo = tester("Bo", ["Chrome, Windows PC, English"])
    cy = tester("Cy", ["Firefox, Mac, Arabic"])
    expect explanations_of(ann, 1).size == 90
    reply(ann, 1, "Safari, iPhone, French", true)
    expect explanations_in(ann.open_tab("/faults/1")) == [
      "Everywhere", "Safari", "iPhone", "iOS", "French", "Safari + iPhone", "Safari + iOS",
      "Safari + French", "iPhone + French", "iOS + French",
    ]
    reply(bo, 1, "Chrome, Windows PC, English", true)
    expect board_of(ann) == ["Down to one", "Everywhere"]
    reply(cy, 1, "Firefox, Mac, Arabic", false)
    expect board_of(ann) == ["Nothing fits", "None"]
    withdraw_reply(cy, 1, 2)
    expect explanations_of(ann, 1) == ["Everywhere"]
  })
}

test "a fault on iPhone and iPad comes down to iOS" {
  play(() => {
    _ = post(lead_with_common_lists(), "Login loops")
    ann = tester("Ann", ["Safari, iPhone, French"])
    bo = tester("Bo", ["Chrome, iPad, English"])
    cy = tester("Cy", [])
    reply(ann, 1, "Safari, iPhone, French", true)
    reply(bo, 1, "Chrome, iPad, English", true)
    expect explanations_of(ann, 1) == ["Everywhere", "iOS"]
    add_setup(cy, "Edge, iPad, Spanish")
    expect cy.send(Server.suggestions.mine()).requests.is_empty()
    add_setup(cy, "Firefox, Mac, Arabic")
    expect cy.open_tab("/faults/1").texts(css(".own-setups li")) == [
      "Edge iPad Spanish No need to try this one. Reply anyway",
      "Firefox Mac Arabic 1 left if seen 1 if not Try it",
    ]
    expect cy.open_tab("/").texts(css(".request .chips")) == ["Firefox Mac Arabic"]
    reply(cy, 1, "Firefox, Mac, Arabic", false)
    expect explanations_of(ann, 1) == ["iOS"]

    tab = bo.open_tab("/faults/1")
    tab.click("Withdraw your reply for Chrome, iPad, English")
    expect tab.is_visible("This brings back 8 explanations that it alone ruled out.")
    tab.click("Withdraw it")
    expect explanations_of(ann, 1).size == 9
  })
}

test "a change to the groups applies at once, open or closed, and leaves the replies alone" {
  play(() => {
    lee = lead_with_common_lists()
    _ = post(lee, "Login loops")
    ann = tester("Ann", ["Safari, iPhone, French"])
    bo = tester("Bo", ["Chrome, iPad, English"])
    cy = tester("Cy", ["Firefox, Mac, Arabic"])
    reply(ann, 1, "Safari, iPhone, French", true)
    reply(bo, 1, "Chrome, iPad, English", true)
    reply(cy, 1, "Firefox, Mac, Arabic", false)
    is_closed = each(false, true)
    if is_closed { close_as_fixed(lee, 1) }
    said = what_was_said(ann)

    add_group(lee, :device, "Phones", ["Android phone", "iPhone"])
    expect page_of(ann, 1).candidate_count == 100 and explanations_of(ann, 1) == ["iOS"]
    expect page_of(ann, 1).replies.map(it => it.left) == [13, 2, 1] and what_was_said(ann) == said
    _ = lee.send(editing_group(lee, "iOS", "iOS", ["iPad", "iPhone", "Mac"]))
    expect explanations_of(ann, 1).is_empty() and what_was_said(ann) == said
    _ = lee.send(editing_group(lee, "iOS", "iOS", ["iPad", "iPhone"]))
    expect explanations_of(ann, 1) == ["iOS"]
    _ = lee.send(editing_group(lee, "iOS", "Apple mobile", ["iPad", "iPhone"]))
    expect board_of(ann, is_closed).last() == "Apple mobile"
    kill()
    start([])
    expect board_of(ann, is_closed).last() == "Apple mobile" and what_was_said(ann) == said
    lee.send(deleting_group(lee, "Apple mobile"))
    expect explanations_of(ann, 1).is_empty() and what_was_said(ann) == said
  })
}

fn what_was_said(reader: TestClient) -> List<(Text, Text, Setup, Bool)> {
  page_of(reader, 1).replies.map(it => (it.id, it.author, it.trial.setup, it.trial.is_seen))
}

test "a fault comes down to two groups together" {
  play(() => {
    _ = post(lead_with_common_lists(), "Login loops")
    ann = tester("Ann", [
      "Chrome, iPhone, French",
      "Edge, iPad, French",
      "Safari, iPad, French",
      "Chrome, Mac, French",
    ])
    reply(ann, 1, "Chrome, iPhone, French", true)
    expect explanations_of(ann, 1).size == 14
    reply(ann, 1, "Edge, iPad, French", true)
    expect explanations_of(ann, 1).size == 7
    reply(ann, 1, "Safari, iPad, French", false)
    expect explanations_of(ann, 1) == ["Chromium", "Chromium + iOS", "Chromium + French"]
    reply(ann, 1, "Chrome, Mac, French", false)
    expect explanations_of(ann, 1) == ["Chromium + iOS"]
  })
}

fn narrow_to_safari_on_ios(ann: TestClient, bo: TestClient) {
  reply(ann, 1, "Safari, iPhone, French", true)
  reply(bo, 1, "Chrome, iPhone, French", false)
  reply(bo, 1, "Safari, Mac, French", false)
}

test "a setup is offered that tells a setting from its group, unless that needs a retired one" {
  play(() => {
    lee = lead_with_common_lists()
    _ = post(lee, "Login loops")
    ann = tester("Ann", ["Safari, iPhone, French"])
    bo = tester("Bo", ["Chrome, iPhone, French", "Safari, Mac, French"])
    narrow_to_safari_on_ios(ann, bo)
    tab = ann.open_tab("/faults/1")
    expect explanations_in(tab) == ["Safari + iPhone", "Safari + iOS"]
    expect tab.texts(css(".next-trials .chips")) == ["Safari iPad Arabic"]
      and tab.is_visible("Add it to my setups")
    lee.open_tab("/lists").click("Retire iPad")
    tab.reload()
    expect explanations_in(tab) == ["Safari + iPhone", "Safari + iOS"]
    expect tab.is_visible("No setup from the lists can tell these explanations apart.")
  })
}

test "a group is marked in the list, the log and the map, and a press shows its settings" {
  play(() => {
    _ = post(lead_with_common_lists(), "Login loops")
    ann = tester("Ann", ["Chrome, iPhone, French"])
    bo = tester("Bo", ["Edge, iPad, French", "Safari, iPad, French"])
    reply(ann, 1, "Chrome, iPhone, French", true)
    tab = ann.open_tab("/faults/1")
    expect explanations_in(tab).size == 14 and not tab.is_visible("Show all 14")
    reply(bo, 1, "Edge, iPad, French", true)
    reply(bo, 1, "Safari, iPad, French", false)
    tab.reload()
    expect tab.texts(css(".explanations .group")) == ["Chromium", "Chromium", "iOS", "Chromium"]
    expect tab.texts(css(".ruled-out del")) == ["Everywhere, iOS, French, iOS + French"]
    expect tab.texts(css(".ruled-out .group")) == ["iOS", "iOS"]
    expect tab.texts(css(".map .group")) == ["iOS", "Chromium", "iOS"]
    expect tab.count(css(".map .square")) == 90
    expect tab.texts(css(".map tbody tr"))[4]
      == "Chromium Chromium fits 1 1 2 1 1 Chromium + iOS fits 1 1 Chromium + French fits 1"

    tab.click(css(each(".explanations .group.kind-device", ".map-groups .kind-device")))
    expect tab.texts(css(".group-settings")) == ["iOS is any one of these: iPad iPhone"]
  })
}

test "when nothing fits, the page says that a group may be missing, and adding it explains the fault" {
  play(() => {
    lee = lead_with_common_lists()
    _ = post(lee, "Login loops")
    ann = tester("Ann", ["Safari, Mac, French"])
    bo = tester("Bo", ["Chrome, Windows PC, English"])
    cy = tester("Cy", ["Firefox, iPad, Arabic"])
    reply(ann, 1, "Safari, Mac, French", true)
    reply(bo, 1, "Chrome, Windows PC, English", true)
    reply(cy, 1, "Firefox, iPad, Arabic", false)
    tab = ann.open_tab("/faults/1")
    expect tab.is_visible("No explanation fits all the replies")
    expect tab.texts(css(".verdict .muted"))[0].contains("a group may be missing")
    add_group(lee, :device, "Desktops", ["Mac", "Windows PC"])
    expect scenarios.becomes_true(15s, () => explanations_in(tab) == ["Desktops"])
  })
}

test "the last explanation may need all three settings, while every sighting is on one setup" {
  play(() => {
    lee = lead_with_common_lists()
    _ = post(lee, "Login loops")
    ann = tester("Ann", ["Safari, iPhone, French"])
    bo = tester("Bo", ["Chrome, iPhone, French", "Safari, Mac, French", "Safari, iPad, English"])
    cy = tester("Cy", ["Safari, iPhone, French"])
    caveat = "It has only been seen on Safari, iPhone, French, so it may need all three."
    narrow_to_safari_on_ios(ann, bo)
    tab = ann.open_tab("/faults/1")
    expect tab.count(css(".caveat")) == 0
    reply(bo, 1, "Safari, iPad, English", false)
    tab.reload()
    expect explanations_in(tab) == ["Safari + iPhone"] and tab.is_visible(caveat)

    add_setup(cy, "Safari, iPhone, English")
    expect cy.send(Server.suggestions.mine()).requests.is_empty()
      and page_of(lee, 1).next_trials.is_empty()
    reply(cy, 1, "Safari, iPhone, French", true)
    tab.reload()
    expect tab.is_visible(caveat)
    reply(cy, 1, "Safari, iPhone, English", true)
    tab.reload()
    expect explanations_in(tab) == ["Safari + iPhone"] and tab.count(css(".caveat")) == 0
  })
}

fn caveats_for(reader: TestClient) -> List<Text> {
  reader.open_tab("/faults/1").texts(css(".caveat"))
}

fn caveat_about(names: Str) -> Text {
  "It has only been seen on {names}, so it may need all three."
}

test "two parts may need a third setting that every sighting has, on whatever setups" {
  play(() => {
    _ = post(lead_with_common_lists(), "Login loops")
    ann = tester("Ann", ["Safari, iPhone, French", "Safari, iPad, French"])
    bo = tester("Bo", ["Chrome, iPad, French", "Safari, Mac, French"])
    cy = tester("Cy", ["Safari, iPad, English"])
    for names in ["Safari, iPhone, French", "Safari, iPad, French"] { reply(ann, 1, names, true) }
    for names in ["Chrome, iPad, French", "Safari, Mac, French"] { reply(bo, 1, names, false) }
    expect explanations_of(ann, 1) == ["Safari + iOS"]
      and caveats_for(ann) == [caveat_about("Safari, iOS, French")]
    reply(cy, 1, "Safari, iPad, English", true)
    expect explanations_of(ann, 1) == ["Safari + iOS"] and caveats_for(ann).is_empty()
    withdraw_reply(cy, 1, 4)
    expect caveats_for(ann) == [caveat_about("Safari, iOS, French")]
  })
}

test "or they may need the smallest group that has every sighting's, the oldest if they tie" {
  play(() => {
    lee = lead_with_common_lists()
    _ = post(lee, "Login loops")
    ann = tester("Ann", ["Safari, iPhone, French", "Safari, iPad, French"])
    bo = tester("Bo", ["Chrome, iPad, French", "Safari, iPad, English"])
    for names in ["Safari, iPhone, French", "Safari, iPad, French"] { reply(ann, 1, names, true) }
    for names in ["Chrome, iPad, French", "Safari, iPad, English"] { reply(bo, 1, names, false) }
    expect explanations_of(ann, 1) == ["Safari + French"]
      and caveats_for(ann) == [caveat_about("Safari, iOS, French")]
    add_group(lee, :device, "Apple", ["iPad", "iPhone", "Mac"])
    expect caveats_for(ann) == [caveat_about("Safari, iOS, French")]
    lee.send(deleting_group(lee, "iOS"))
    add_group(lee, :device, "Anything mobile", ["Android phone", "iPad", "iPhone"])
    expect caveats_for(ann) == [caveat_about("Safari, Apple, French")]
    add_group(lee, :device, "Small", ["iPad", "iPhone"])
    expect caveats_for(ann) == [caveat_about("Safari, Small, French")]
    for name in ["Apple", "Anything mobile", "Small"] { lee.send(deleting_group(lee, name)) }
    expect explanations_of(ann, 1) == ["Safari + French"] and caveats_for(ann).is_empty()
  })
}
