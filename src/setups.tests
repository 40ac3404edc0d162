import tasks
import test_tabs { BrowserTab, css }
import server/scenarios
import ../share/explanations { numbered_setup, on, setting_id }
import ./account { joined }
import ./main { play }
import ./team { Delay, add_setup_by_form, admin_with_lists, hold_back, remove_setup, tester }

with scenarios

test "a tester adds setups, is stopped from adding one twice, and removes one" with test_tabs {
  play(() => {
    _ = admin_with_lists()
    _ = tester("bo", ["Firefox, Laptop, French"])
    tab = joined("ann").open_tab("/setups")
    expect tab.is_visible("You have no setups yet.")
    add_setup_by_form(tab, "Safari, Phone, French")
    add_setup_by_form(tab, "Chrome, Laptop, English")
    add_setup_by_form(tab, "Safari, Phone, French")
    expect tab.is_visible("You already have that setup.")
    expect tab.texts(css(".own-setups .chips")) == ["Chrome Laptop English", "Safari Phone French"]

    tab.click("Remove Chrome, Laptop, English")
    expect tab.texts(css(".own-setups .chips")) == ["Safari Phone French"]
  })
}

test "while a list is empty, a tester is told why they can't add a setup" with test_tabs {
  play(() => {
    tab = joined("ann").open_tab("/setups")
    expect tab.has_text(css("aside"), "A lead has to put") and not tab.is_visible("Add setup")
  })
}

test "a setup has one setting from each list" {
  play(() => {
    (_, ann) = (admin_with_lists(), joined("ann"))
    usual = on("Safari, Phone, French")
    for odd in [
      Setup { ..usual, browser: 99 },
      Setup { ..usual, device: setting_id("Chrome") },
      Setup { ..usual, language: -1 },
    ] {
      expect ann.send(Server.setups.add(odd)) fails e and e.message.contains("isn't on its list")
    }
  })
}

test "removing a setup leaves a colleague's, even if it's the same" {
  play(() => {
    _ = admin_with_lists()
    (ann, bo) = (tester("ann", ["Safari, Phone, French"]), tester("bo", ["Safari, Phone, French"]))
    remove_setup(bo, "Safari, Phone, French")
    expect ann.send(Server.setups.mine()).size == 1 and bo.send(Server.setups.mine()).is_empty()
  })
}

test "of twelve setups that are added at once, eight are kept" (delays: List<Delay>) {
  play(() => {
    (_, ann) = (admin_with_lists(), joined("ann"))
    simulate(only: [], () => {
      replies = tasks.map_index(12, i => {
        hold_back(delays, i)
        ann.post_call(Server.setups.add(numbered_setup(i)))
      })

      expect replies.count(reply => reply.contains("You can have up to 8 setups.")) == 4
      expect ann.send(Server.setups.mine()).size == 8
    })
  })
}
