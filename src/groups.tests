// Keeping groups, and what they do to a fault's explanations.
import tasks
import test_tabs { BrowserTab, css }
import server/scenarios { TestClient, kill, start }
import ../share/settings { Setup, id_of }
import ./account { joined }
import ./main { play }
import ./people { invited }
import ./setups
import ./suggestions
import ./team {
  Delay, add_group, add_setup, adding_group, board_of, close_as_fixed, deleting_group,
  editing_group, explanations_in, explanations_of, groups_of, hold_back, lead_with_common_lists,
  lists_of, page_of, post, reply, tester,
}
import ./lists

with scenarios

fn deleting(lead: TestClient, name: Str) -> calls.ExportCall<()> {
  all = lists_of(lead)
  Server.lists.delete(Seen.of(all.find(id_of(all, name)) else panic("it's a setting")))
}

test "a lead adds a group, changes it and deletes it, and a tester sees that" {
  play(() => {
    (lee, ann) = (lead_with_common_lists(), joined("ann"))
    lee.send(Server.lists.set_retired(id_of(lists_of(lee), "Android phone"), true))
    add_group(lee, :device, " Phones ", ["iPhone", "Android phone", "iPhone"])
    expect groups_of(ann)
      == ["Chromium: Chrome, Edge", "iOS: iPad, iPhone", "Phones: Android phone, iPhone"]
    _ = lee.send(editing_group(lee, "iOS", "IOS", ["iPad", "iPhone"]))
    _ = lee.send(editing_group(lee, "IOS", "Apple", ["Mac", "iPad", "iPhone"]))
    deleting_chromium = deleting_group(lee, "Chromium")
    for _ in 0..2 { lee.send(deleting_chromium) }
    expect groups_of(ann) == ["Apple: iPad, iPhone, Mac", "Phones: Android phone, iPhone"]
  })
}

test "a group whose settings break a rule is refused with the reason, whether it's new or changed" {
  too_few = "A group needs two or more settings."
  (name, settings, reason) = each<(SettingName, List<Str>, Str)>(
    ("Gecko", [], too_few),
    ("Gecko", ["Firefox"], too_few),
    ("Gecko", ["Firefox", "Firefox"], too_few),
    ("Mixed", ["Chrome", "iPad"], "One of those settings isn't on the list of browsers."),
    ("Nested", ["Chromium", "Safari"], "One of those settings isn't on the list of browsers."),
    (
      "All",
      ["Chrome", "Edge", "Firefox", "Safari"],
      "A group can't be its whole list. Leave out at least one browser.",
    ),
    ("Blink", ["Edge", "Chrome"], "Chromium already has just those settings."),
  )

  play(() => {
    lee = lead_with_common_lists()
    add_group(lee, :browser, "Others", ["Firefox", "Safari"])
    before = groups_of(lee)
    expect lee.send(adding_group(lee, :browser, name, settings)) fails e and e.message == reason
    expect lee.send(editing_group(lee, "Others", name, settings)) fails e and e.message == reason
    expect groups_of(lee) == before
  })
}

test "a list has up to 10 groups, besides its 30 settings" {
  play(() => {
    lee = lead_with_common_lists()
    for i in 1..=25 { lee.send(Server.lists.add(:device, "Pixel {i}")) }
    for i in 2..=10 { add_group(lee, :device, "Pair {i}", ["Mac", "Pixel {i}"]) }
    eleventh = adding_group(lee, :device, "Pair 11", ["Mac", "Pixel 11"])
    expect lee.send(eleventh) fails e
      and e.message == "A list can have up to 10 groups. Delete one first."
    _ = lee.send(editing_group(lee, "iOS", "Apple", ["iPad", "iPhone", "Mac"]))
    add_group(lee, :language, "Romance", ["French", "Spanish"])
    lee.send(deleting_group(lee, "Apple"))
    lee.send(eleventh)
  })
}

test "a setting that's in a group can be renamed or retired, but not deleted" {
  play(() => {
    lee = lead_with_common_lists()
    expect lee.send(deleting(lee, "iPad")) fails e
      and e.message == "iPad is in iOS, so it can only be retired."
    ipad = id_of(lists_of(lee), "iPad")
    _ = lee.send(Server.lists.rename(ipad, Edit.of("iPad", "iPad Air")))
    lee.send(Server.lists.set_retired(ipad, true))
    expect groups_of(lee)[1] == "iOS: iPad Air, iPhone"
    lee.send(deleting_group(lee, "iOS"))
    lee.send(deleting(lee, "iPad Air"))
  })
}

test "no group becomes its whole list, in which retired settings count" {
  play(() => {
    lee = lead_with_common_lists()
    lee.send(Server.lists.set_retired(id_of(lists_of(lee), "Arabic"), each(false, true)))
    expect lee.send(adding_group(lee, :language, "All", [
      "Arabic", "English", "French", "Spanish",
    ])) fails e and e.message.starts_with("A group can't be its whole list.")
    add_group(lee, :language, "Latin script", ["English", "French", "Spanish"])
    expect lee.send(deleting(lee, "Arabic")) fails e
      and e.message
        == "Without Arabic, Latin script would be the whole list, so it can only be retired."
    lee.send(Server.lists.add(:language, "Greek"))
    lee.send(deleting(lee, "Arabic"))
  })
}

test "a group is never part of a setup" {
  play(() => {
    all = lists_of(lead_with_common_lists())
    setup = Setup {
      browser: id_of(all, "Safari"),
      device: id_of(all, "iOS"),
      language: id_of(all, "French"),
    }

    expect joined("ann").send(Server.setups.add(setup)) fails e
      and e.message.starts_with("One of those settings isn't on its list")
  })
}

test "a tester can't change the groups" {
  play(() => {
    (_, ann) = (lead_with_common_lists(), joined("ann"))
    expect add_group(ann, :device, "Desktops", ["Mac", "Windows PC"]) fails e
      and e.kind is :forbidden
    expect ann.send(editing_group(ann, "iOS", "Apple", ["iPad", "iPhone"])) fails e
      and e.kind is :forbidden
    expect ann.send(deleting_group(ann, "iOS")) fails e and e.kind is :forbidden
  })
}

test "a change or a deletion from a stale screen doesn't undo another lead's" {
  play(() => {
    lee = lead_with_common_lists()
    (renaming, removing) =
      (editing_group(lee, "iOS", "Apple", ["iPad", "iPhone"]), deleting_group(lee, "iOS"))
    _ = lee.send(editing_group(lee, "iOS", "iOS", ["iPad", "iPhone", "Mac"]))
    expect lee.send(renaming) fails e and e.code == "changed_elsewhere"
    expect lee.send(removing) fails e and e.code == "changed_elsewhere"
    expect groups_of(lee)[1] == "iOS: iPad, iPhone, Mac"
    lee.send(deleting_group(lee, "iOS"))
    expect lee.send(renaming) fails e and e.message == "That group has been deleted."
  })
}

// Each pair of changes is fine alone, and would break a rule together.
type Clash = same_settings | same_by_an_edit | same_name | deleted_member | whole_list

test "of two leads' changes that clash, just one is saved" (clash: Clash, delays: List<Delay>) {
  play(() => {
    leads = [lead_with_common_lists(), invited("mo", :lead).0]
    lee = leads[0]
    first = if clash is :whole_list {
      adding_group(lee, :language, "Latin script", ["English", "French", "Spanish"])
    } else {
      adding_group(lee, :device, "Desktops", ["Mac", "Windows PC"])
    }

    editing = editing_group(lee, "iOS", "iOS", ["Mac", "Windows PC"])
    second = match clash {
      :same_settings | :same_by_an_edit =>
        adding_group(lee, :device, "Computers", ["Windows PC", "Mac"])
      :same_name => Server.lists.add(:device, "DESKTOPS")
      :deleted_member => deleting(lee, "Mac")
      :whole_list => deleting(lee, "Arabic")
    }

    simulate(only: [], () => {
      answers = tasks.map_index(2, i => {
        hold_back(delays, i)
        if i == 0 { return leads[0].post_call(first) }
        if clash is :same_by_an_edit {
          leads[1].post_call(editing)
        } else {
          leads[1].post_call(second)
        }
      })

      expect answers.map(it => it.status() / 100).sorted() == [2, 4]
      is_added = answers[0].status() < 300
      expect groups_of(lee).size == 2 + Int(is_added or clash is :same_settings)
    })
  })
}

// ## The Lists screen

fn choose(tab: BrowserTab, name: Str) {
  tab.type("Settings", name)
  tab.click(css("[role=option]", text: name))
}

fn groups_in(tab: BrowserTab) -> List<Text> { tab.texts(css(".groups li > div")) }

test "under Lists, a lead adds, changes and deletes groups, and a tester only reads them"
    with test_tabs {
  play(() => {
    tab = lead_with_common_lists().open_tab("/lists")
    expect groups_in(tab) == ["Chromium Chrome, Edge", "iOS iPad, iPhone"]
    tab.click("Add a group of devices")
    tab.type("Name", "Phones")
    choose(tab, "iPhone")
    tab.click("Save")
    expect tab.is_visible("A group needs two or more settings.")
    tab.press_in("Settings", "arrowdown")
    expect tab.texts(css("[role=option]")) == ["Android phone", "iPad", "Mac", "Windows PC"]
    choose(tab, "Android phone")
    tab.click("Save")
    tab.click("Add a group of devices")
    expect tab.value("Name") == "" and tab.count(css(".chip")) == 0
    tab.click("Cancel")

    tab.click("Edit iOS")
    tab.type("Name", "Large Apple")
    tab.click("Remove: iPhone")
    choose(tab, "Mac")
    tab.click("Save")
    tab.click("Delete Chromium")
    tab.click("Delete it")

    anns = joined("ann").open_tab("/lists")
    expect groups_in(anns) == ["Large Apple iPad, Mac", "Phones Android phone, iPhone"]
    expect groups_in(tab) == groups_in(anns) and anns.count(css("main button")) == 0
  })
}

test "a setting that a group needs has Retire in place of Delete, and says why" with test_tabs {
  play(() => {
    lee = lead_with_common_lists()
    add_group(lee, :language, "Latin script", ["English", "French", "Spanish"])
    tab = lee.open_tab("/lists")
    expect tab.is_visible("Delete Mac")
      and not tab.is_visible("Delete iPad")
      and not tab.is_visible("Delete Arabic")
    expect tab.is_visible("iPad is in iOS, so it can only be retired.")
    expect tab.is_visible(
      "Without Arabic, Latin script would be the whole list, so it can only be retired."
    )
    for name in ["iPad", "Arabic"] { tab.click("Retire {name}") }
    expect tab.texts(css(".retired .setting-name")) == ["iPad", "Arabic"]
  })
}

test "an open form keeps another lead's change to the group" with test_tabs {
  play(() => {
    (tab, (mo, _)) = (lead_with_common_lists().open_tab("/lists"), invited("mo", :lead))
    tab.click("Edit iOS")
    tab.type("Name", "Apple")
    _ = mo.send(editing_group(mo, "iOS", "iOS", ["iPad", "iPhone", "Mac"]))
    tab.click("Save")
    expect groups_of(mo)[1] == "iOS: iPad, iPhone, Mac"
    scenarios.wait(2s)
    tab.click("Save")
    expect groups_of(mo)[1] == "Apple: iPad, iPhone, Mac"
  })
}

test "a chosen setting that's deleted meanwhile is refused, and can be taken out" with test_tabs {
  play(() => {
    lee = lead_with_common_lists()
    tab = lee.open_tab("/lists")
    tab.click("Edit iOS")
    choose(tab, "Mac")
    lee.send(deleting(lee, "Mac"))
    tab.click("Save")
    expect tab.is_visible("One of those settings isn't on the list of devices.")
    expect scenarios.becomes_true(15s, () => tab.is_visible("Remove: A deleted setting"))
    tab.click("Remove: A deleted setting")
    choose(tab, "Windows PC")
    tab.click("Save")
    expect groups_of(lee)[1] == "iOS: iPad, iPhone, Windows PC"
  })
}

// ## Groups in a fault's explanations

test "a fault on iPhone and iPad comes down to iOS" with test_tabs {
  play(() => {
    _ = post(lead_with_common_lists(), "Login loops")
    ann = tester("Ann", ["Safari, iPhone, French"])
    bo = tester("Bo", ["Chrome, iPad, English"])
    cy = tester("Cy", [])
    reply(ann, 1, "Safari, iPhone, French", true)
    reply(bo, 1, "Chrome, iPad, English", true)
    expect explanations_of(ann, 1) == ["Everywhere", "iOS"]
    add_setup(cy, "Edge, iPad, Spanish")
    expect cy.send(Server.suggestions.mine()).requests.is_empty()
    add_setup(cy, "Firefox, Mac, Arabic")
    expect cy.open_tab("/faults/1").texts(css(".own-setups li")) == [
      "Edge iPad Spanish No need to try this one. Reply anyway",
      "Firefox Mac Arabic 1 left if seen 1 if not Try it",
    ]
    expect cy.open_tab("/").texts(css(".suggestion .chips")) == ["Firefox Mac Arabic"]
    reply(cy, 1, "Firefox, Mac, Arabic", false)
    expect explanations_of(ann, 1) == ["iOS"]

    tab = bo.open_tab("/faults/1")
    tab.click("Withdraw your reply for Chrome, iPad, English")
    expect tab.is_visible("This brings back 8 explanations that it alone ruled out.")
    tab.click("Withdraw it")
    expect explanations_of(ann, 1).size == 9
  })
}

test "a fault comes down to two groups together" {
  play(() => {
    _ = post(lead_with_common_lists(), "Login loops")
    ann = tester("Ann", [
      "Chrome, iPhone, French",
      "Edge, iPad, French",
      "Safari, iPad, French",
      "Chrome, Mac, French",
    ])
    reply(ann, 1, "Chrome, iPhone, French", true)
    expect explanations_of(ann, 1).size == 14
    reply(ann, 1, "Edge, iPad, French", true)
    expect explanations_of(ann, 1).size == 7
    reply(ann, 1, "Safari, iPad, French", false)
    expect explanations_of(ann, 1) == ["Chromium", "Chromium + iOS", "Chromium + French"]
    reply(ann, 1, "Chrome, Mac, French", false)
    expect explanations_of(ann, 1) == ["Chromium + iOS"]
  })
}

fn what_was_said(reader: TestClient) -> List<(Text, Text, Setup, Bool)> {
  page_of(reader, 1).replies.map(it => (it.id, it.author, it.trial.setup, it.trial.is_seen))
}

test "a change to the groups applies at once, open or closed, and leaves the replies alone"
    with test_tabs {
  play(() => {
    lee = lead_with_common_lists()
    _ = post(lee, "Login loops")
    ann = tester("Ann", ["Safari, iPhone, French"])
    bo = tester("Bo", ["Chrome, iPad, English"])
    cy = tester("Cy", ["Firefox, Mac, Arabic"])
    reply(ann, 1, "Safari, iPhone, French", true)
    reply(bo, 1, "Chrome, iPad, English", true)
    reply(cy, 1, "Firefox, Mac, Arabic", false)
    is_closed = each(false, true)
    if is_closed { close_as_fixed(lee, 1) }
    said = what_was_said(ann)

    add_group(lee, :device, "Phones", ["Android phone", "iPhone"])
    expect page_of(ann, 1).candidate_count == 100 and explanations_of(ann, 1) == ["iOS"]
    expect page_of(ann, 1).replies.map(it => it.left) == [13, 2, 1] and what_was_said(ann) == said
    _ = lee.send(editing_group(lee, "iOS", "iOS", ["iPad", "iPhone", "Mac"]))
    expect explanations_of(ann, 1).is_empty() and what_was_said(ann) == said
    _ = lee.send(editing_group(lee, "iOS", "iOS", ["iPad", "iPhone"]))
    expect explanations_of(ann, 1) == ["iOS"]
    _ = lee.send(editing_group(lee, "iOS", "Apple mobile", ["iPad", "iPhone"]))
    expect board_of(ann, is_closed).last() == "Apple mobile"
    kill()
    start([])
    expect board_of(ann, is_closed).last() == "Apple mobile" and what_was_said(ann) == said
    lee.send(deleting_group(lee, "Apple mobile"))
    expect explanations_of(ann, 1).is_empty() and what_was_said(ann) == said
  })
}

test "a group is marked in the list, the log and the map, and a press shows its settings"
    with test_tabs {
  play(() => {
    _ = post(lead_with_common_lists(), "Login loops")
    ann = tester("Ann", ["Chrome, iPhone, French"])
    bo = tester("Bo", ["Edge, iPad, French", "Safari, iPad, French"])
    reply(ann, 1, "Chrome, iPhone, French", true)
    tab = ann.open_tab("/faults/1")
    expect explanations_in(tab).size == 14 and not tab.is_visible("Show all 14")
    reply(bo, 1, "Edge, iPad, French", true)
    reply(bo, 1, "Safari, iPad, French", false)
    tab.reload()
    expect tab.texts(css(".explanations .group")) == ["Chromium", "Chromium", "iOS", "Chromium"]
    expect tab.texts(css(".ruled-out del")) == ["Everywhere, iOS, French, iOS + French"]
    expect tab.texts(css(".ruled-out .group")) == ["iOS", "iOS"]
    expect tab.texts(css(".map .group")) == ["iOS", "Chromium", "iOS"]
    expect tab.count(css(".map .square")) == 90
    expect tab.texts(css(".map tbody tr"))[4]
      == "Chromium Chromium fits 1 1 2 1 1 Chromium + iOS fits 1 1 Chromium + French fits 1"

    tab.click(css(each(".explanations .group.kind-device", ".map-groups .kind-device")))
    expect tab.texts(css(".group-settings")) == ["iOS is any one of these: iPad iPhone"]
  })
}

test "when nothing fits, the page says that a group may be missing, and adding it explains the fault"
    with test_tabs {
  play(() => {
    lee = lead_with_common_lists()
    _ = post(lee, "Login loops")
    ann = tester("Ann", ["Safari, Mac, French"])
    bo = tester("Bo", ["Chrome, Windows PC, English"])
    cy = tester("Cy", ["Firefox, iPad, Arabic"])
    reply(ann, 1, "Safari, Mac, French", true)
    reply(bo, 1, "Chrome, Windows PC, English", true)
    reply(cy, 1, "Firefox, iPad, Arabic", false)
    tab = ann.open_tab("/faults/1")
    expect tab.is_visible("No explanation fits all the replies")
    expect tab.texts(css(".verdict .muted"))[0].contains("a group may be missing")
    add_group(lee, :device, "Desktops", ["Mac", "Windows PC"])
    expect scenarios.becomes_true(15s, () => explanations_in(tab) == ["Desktops"])
  })
}
