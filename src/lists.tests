import test_tabs { css }
import server/scenarios
import ../share/explanations { on, sample_lists, setting_id }
import ../share/settings { id_of }
import ./account { joined, signed_in }
import ./main { play }
import ./people { invited }
import ./team {
  add_setup, admin_with_lists, explanations_in, explanations_of, lead_with_common_lists, lists_of,
  new_team, page_of, post, remove_setup, reply, tester,
}

with scenarios

test "a lead adds to each list, and a tester can only read them" with test_tabs {
  play(() => {
    (lead, tester) = (invited("lee", :lead).0.open_tab("/lists"), joined("ann"))
    for (kind, name) in [("browser", " Safari "), ("language", "French"), ("browser", "Edge")] {
      lead.type("New {kind}", name)
      lead.click("Add {kind}")
    }

    tab = tester.open_tab("/lists")
    expect tab.texts(css(".kind-browser .setting-name")) == ["Safari", "Edge"]
    expect tab.texts(css(".kind-language .setting-name")) == ["French"]
    expect tab.is_visible("No devices yet.") and not tab.is_visible("Add browser")
    expect tester.send(Server.lists.add(:device, "iPad")) fails e and e.kind is :forbidden
  })
}

test "a full list takes no more, and the others still do" {
  play(() => {
    (lead, _) = invited("lee", :lead)
    for version in 1..=30 { lead.send(Server.lists.add(:browser, "Edge {version}")) }
    expect lead.send(Server.lists.add(:browser, "Safari")) fails e
      and e.message == "A list can have up to 30 settings. Retire one first."
    lead.send(Server.lists.set_retired(1, true))
    lead.send(Server.lists.add(:browser, "Safari"))
    expect lead.send(Server.lists.set_retired(1, false)) fails e and e.message.contains("up to 30")
    lead.send(Server.lists.add(:device, "iPad"))
  })
}

test "a lead can start with common settings, but only once" with test_tabs {
  play(() => {
    (lead, _) = invited("lee", :lead)
    tab = lead.open_tab("/lists")
    tab.click("Start with common settings")
    expect tab.texts(css(".kind-browser .setting-name")) == ["Chrome", "Edge", "Firefox", "Safari"]
    expect lead.send(Server.lists.add_common()) fails e and e.message.contains("started already")
  })
}

test "each setting says how many people have it, counting each once" with test_tabs {
  play(() => {
    admin = admin_with_lists()
    _ = tester("ann", ["Safari, Phone, French", "Safari, Laptop, French"])
    _ = tester("bo", ["Safari, Phone, French", "Chrome, Phone, French"])
    expect admin.open_tab("/lists").texts(css(".kind-browser li small"))
      == ["1 person has it", "2 people have it", "Nobody has it"]
  })
}

test "a new name shows in old replies, and can't be another setting's" with test_tabs {
  play(() => {
    admin = admin_with_lists()
    reply(
      tester("ann", ["Safari, Phone, French"]),
      post(admin, "Login loops"),
      "Safari, Phone, French",
      true,
    )
    tab = admin.open_tab("/lists")
    tab.click("Rename Safari")
    tab.type(css("li input"), "chrome")
    tab.click("Save")
    expect tab.is_visible("Chrome is already on this list.")
    tab.type(css("li input"), "SAFARI")
    tab.click("Save")
    tab.visit("/faults/1")
    expect explanations_in(tab)[1] == "SAFARI"
  })
}

test "a retired setting is out of new setups, and still in the explanations" with test_tabs {
  play(() => {
    (admin, ann) = (admin_with_lists(), tester("ann", ["Safari, Phone, French"]))
    number = post(admin, "Login loops")
    admin.open_tab("/lists").click("Retire Safari")
    expect ann.open_tab("/setups").texts(css("[name=browser] option"))
      == ["Choose a browser", "Chrome", "Firefox"]
    expect add_setup(ann, "Safari, Laptop, French") fails e
      and e.message.contains("isn't on its list")
    expect page_of(ann, number).remaining.size == 24
    reply(ann, number, "Safari, Phone, French", true)
    expect page_of(ann, number).remaining.size == 7
  })
}

test "Restore undoes Retire, and neither changes a fault's explanations" with test_tabs {
  play(() => {
    lee = new_team().lee
    tab = lee.open_tab("/lists")
    for (button, said, offered) in [
      ("Retire", "Retired, so not offered for new setups", "Chrome, Edge, Firefox"),
      ("Restore", "1 person has it", "Chrome, Edge, Firefox, Safari"),
    ] {
      tab.click("{button} Safari")
      expect tab.texts(css(".kind-browser .list:not(.groups) li small")).last() == said
      options = lee.open_tab("/setups").texts(css("[name=browser] option"))
      expect options[1..].join(", ") == offered and explanations_of(lee, 1).size == 10
    }
  })
}

test "a setting is deleted only while no setup or reply uses it" with test_tabs {
  play(() => {
    (admin, ann) = (admin_with_lists(), tester("ann", ["Safari, Phone, French"]))
    deleting = Server.lists.delete(Seen.of(sample_lists.settings[setting_id("Safari") - 1]))
    expect admin.send(deleting) fails e and e.message.contains("can only be retired")
    reply(ann, post(admin, "Login loops"), "Safari, Phone, French", false)
    remove_setup(ann, "Safari, Phone, French")
    expect admin.send(deleting) fails e and e.message.contains("can only be retired")

    // Firefox is one explanation by itself, and is in four pairs.
    admin.open_tab("/lists").click("Delete Firefox")
    expect page_of(ann, 1).remaining.size == 12
    admin.send(Server.lists.add(:browser, "Edge"))
    expect page_of(ann, 1).remaining.size == 17
  })
}

test "a setting that has been deleted can't be renamed" with test_tabs {
  play(() => {
    lee = lead_with_common_lists()
    renaming = Server.lists.rename(id_of(lists_of(lee), "Spanish"), Edit.of("Spanish", "Catalan"))
    lee.open_tab("/lists").click("Delete Spanish")
    expect lee.send(renaming) fails e and e.message == "That setting has been deleted."
  })
}
