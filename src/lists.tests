import test_tabs { css }
import server/scenarios
import ../share/explanations { on, sample_lists, setting_id }
import ../share/settings { id_of }
import ./account { joined, signed_in }
import ./main { play }
import ./names { Gap, Invisible, Spelling }
import ./people { invited }
import ./team {
  add_setup, adding_group, admin_with_lists, editing_group, explanations_in, lead_with_common_lists,
  lists_of, page_of, post, remove_setup, reply, tester,
}

with scenarios

test "a lead adds to each list, and a tester can only read them" with test_tabs {
  play(() => {
    (lead, tester) = (invited("lee", :lead).0.open_tab("/lists"), joined("ann"))
    for (kind, name) in [("browser", " Safari "), ("language", "French"), ("browser", "Edge")] {
      lead.type("New {kind}", name)
      lead.click("Add {kind}")
    }

    tab = tester.open_tab("/lists")
    expect tab.texts(css(".kind-browser .setting-name")) == ["Safari", "Edge"]
    expect tab.texts(css(".kind-language .setting-name")) == ["French"]
    expect tab.is_visible("No devices yet.") and not tab.is_visible("Add browser")
    expect tester.send(Server.lists.add(:device, "iPad")) fails e and e.kind is :forbidden
  })
}

test "a list can't have a name twice, though two lists can share one" {
  play(() => {
    (lead, _) = invited("lee", :lead)
    lead.send(Server.lists.add(:browser, "Samsung"))
    expect lead.send(Server.lists.add(:browser, " SAMSUNG")) fails e
      and e.message == "Samsung is already on this list."
    lead.send(Server.lists.add(:device, "Samsung"))
  })
}

test "a name that's pasted with a no-break space is the same name" {
  play(() => {
    admin = signed_in("admin")
    admin.send(Server.lists.add(:browser, "Chrome 120"))
    expect admin.send(Server.lists.add(:browser, "Chrome\u{a0}120")) fails e
      and e.message == "Chrome 120 is already on this list."
  })
}

fn chrome(spelling: Spelling, version: Int) -> SettingName {
  SettingName.of(spelling.write("Chrome", "{version}")) else panic("it's short")
}

test "a name is refused, new or changed, just when it reads as another on its list does" (
  first: Spelling,
  second: Spelling,
) {
  play(() => {
    admin = signed_in("admin")
    admin.send(Server.lists.add(:browser, chrome(first, 120)))
    expect admin.send(Server.lists.add(:browser, chrome(second, 120))) fails e
      and e.message.ends_with("is already on this list.")
    admin.send(Server.lists.add(:device, chrome(second, 120)))
    admin.send(Server.lists.add(:browser, chrome(second, 121)))

    newer = lists_of(admin).of_kind(:browser)[1]
    expect admin.send(
      Server.lists.rename(newer.id, Edit.of(newer.name, chrome(second, 120)))
    ) fails e and e.message.ends_with("is already on this list.")
    _ = admin.send(Server.lists.rename(newer.id, Edit.of(newer.name, chrome(first, 121))))
  })
}

test "a name that can't be seen is refused" (hidden: Invisible, gap: Gap) {
  play(() => {
    name = SettingName.of("\u{200e}{gap.text}{hidden.text}") else panic("the type allows a mark")
    expect signed_in("admin").send(Server.lists.add(:browser, name)) fails e
      and e.message == "Enter a name."
  })
}

test "no setting or group is newly called Everywhere, however it's written" {
  name = each<SettingName>("Everywhere", "everywhere", "EVERYWHERE", " Every\u{200b}where\u{a0}")
  reason = "Everywhere is the name of an explanation. Choose another name."
  play(() => {
    lee = lead_with_common_lists()
    before = lists_of(lee)
    renaming = Server.lists.rename(id_of(before, "Mac"), Edit.of("Mac", name))
    expect lee.send(Server.lists.add(:language, name)) fails e and e.message == reason
    expect lee.send(renaming) fails e and e.message == reason
    expect lee.send(adding_group(lee, :device, name, ["Mac", "iPad"])) fails e
      and e.message == reason
    expect lee.send(editing_group(lee, "iOS", name, ["iPad", "iPhone"])) fails e
      and e.message == reason
    expect lists_of(lee) == before
    lee.send(Server.lists.add(:device, "Everywhere kiosk"))
  })
}

test "a full list takes no more, and the others still do" {
  play(() => {
    (lead, _) = invited("lee", :lead)
    for version in 1..=30 { lead.send(Server.lists.add(:browser, "Edge {version}")) }
    expect lead.send(Server.lists.add(:browser, "Safari")) fails e
      and e.message == "A list can have up to 30 settings. Retire one first."
    lead.send(Server.lists.set_retired(1, true))
    lead.send(Server.lists.add(:browser, "Safari"))
    expect lead.send(Server.lists.set_retired(1, false)) fails e and e.message.contains("up to 30")
    lead.send(Server.lists.add(:device, "iPad"))
  })
}

test "a lead can start with common settings, but only once" with test_tabs {
  play(() => {
    (lead, _) = invited("lee", :lead)
    tab = lead.open_tab("/lists")
    tab.click("Start with common settings")
    expect tab.texts(css(".kind-browser .setting-name")) == ["Chrome", "Edge", "Firefox", "Safari"]
    expect lead.send(Server.lists.add_common()) fails e and e.message.contains("started already")
  })
}

test "each setting says how many people have it, counting each once" with test_tabs {
  play(() => {
    admin = admin_with_lists()
    _ = tester("ann", ["Safari, Phone, French", "Safari, Laptop, French"])
    _ = tester("bo", ["Safari, Phone, French", "Chrome, Phone, French"])
    expect admin.open_tab("/lists").texts(css(".kind-browser li small"))
      == ["1 person has it", "2 people have it", "Nobody has it"]
  })
}

test "a new name shows in old replies, and can't be another setting's" with test_tabs {
  play(() => {
    admin = admin_with_lists()
    reply(
      tester("ann", ["Safari, Phone, French"]),
      post(admin, "Login loops"),
      "Safari, Phone, French",
      true,
    )
    tab = admin.open_tab("/lists")
    tab.click("Rename Safari")
    tab.type(css("li input"), "chrome")
    tab.click("Save")
    expect tab.is_visible("Chrome is already on this list.")
    tab.type(css("li input"), "SAFARI")
    tab.click("Save")
    tab.visit("/faults/1")
    expect explanations_in(tab)[1] == "SAFARI"
  })
}

test "a retired setting is out of new setups, and still in the explanations" with test_tabs {
  play(() => {
    (admin, ann) = (admin_with_lists(), tester("ann", ["Safari, Phone, French"]))
    number = post(admin, "Login loops")
    admin.open_tab("/lists").click("Retire Safari")
    expect ann.open_tab("/setups").texts(css("[name=browser] option"))
      == ["Choose a browser", "Chrome", "Firefox"]
    expect add_setup(ann, "Safari, Laptop, French") fails e
      and e.message.contains("isn't on its list")
    expect page_of(ann, number).remaining.size == 24
    reply(ann, number, "Safari, Phone, French", true)
    expect page_of(ann, number).remaining.size == 7
  })
}

test "a setting is deleted only while no setup or reply uses it" with test_tabs {
  play(() => {
    (admin, ann) = (admin_with_lists(), tester("ann", ["Safari, Phone, French"]))
    deleting = Server.lists.delete(Seen.of(sample_lists.settings[setting_id("Safari") - 1]))
    expect admin.send(deleting) fails e and e.message.contains("can only be retired")
    reply(ann, post(admin, "Login loops"), "Safari, Phone, French", false)
    remove_setup(ann, "Safari, Phone, French")
    expect admin.send(deleting) fails e and e.message.contains("can only be retired")

    // Firefox is one explanation by itself, and is in four pairs.
    admin.open_tab("/lists").click("Delete Firefox")
    expect page_of(ann, 1).remaining.size == 12
    admin.send(Server.lists.add(:browser, "Edge"))
    expect page_of(ann, 1).remaining.size == 17
  })
}
