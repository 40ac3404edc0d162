import test_tabs { css }
import server/scenarios
import ./account { joined }
import ./main { play }
import ./people { invited }

with scenarios

test "a lead adds to each list, and a tester can only read them" with test_tabs {
  play(() => {
    (lead, tester) = (invited("lee", :lead).0.open_tab("/lists"), joined("ann"))
    for (kind, name) in [("browser", " Safari "), ("language", "French"), ("browser", "Edge")] {
      lead.type("New {kind}", name)
      lead.click("Add {kind}")
    }

    tab = tester.open_tab("/lists")
    expect tab.texts(css(".kind-browser .setting-name")) == ["Safari", "Edge"]
    expect tab.texts(css(".kind-language .setting-name")) == ["French"]
    expect tab.is_visible("No devices yet.") and not tab.is_visible("Add browser")
    expect tester.send(Server.lists.add(:device, "iPad")) fails e and e.kind is :forbidden
  })
}

test "a list can't have a name twice, though two lists can share one" {
  play(() => {
    (lead, _) = invited("lee", :lead)
    lead.send(Server.lists.add(:browser, "Samsung"))
    expect lead.send(Server.lists.add(:browser, " SAMSUNG")) fails e
      and e.message == "Samsung is already on this list."
    lead.send(Server.lists.add(:device, "Samsung"))
  })
}

test "a full list takes no more, and the others still do" {
  play(() => {
    (lead, _) = invited("lee", :lead)
    for version in 1..=30 { lead.send(Server.lists.add(:browser, "Edge {version}")) }
    expect lead.send(Server.lists.add(:browser, "Safari")) fails e
      and e.message == "A list can have up to 30 settings."
    lead.send(Server.lists.add(:device, "iPad"))
  })
}
