import test_tabs { BrowserTab, css }
import server/scenarios { becomes_true }
import ./account { joined }
import ./main { play }
import ./team { add_setup, admin_with_lists, post, reply, tester, withdraw_reply }

with scenarios

fn titles(tab: BrowserTab) -> List<Text> { tab.texts(css(".suggestion h2")) }

test "a tester's page ranks faults by how evenly their best setup divides them" with test_tabs {
  play(() => {
    admin = admin_with_lists()
    for title in ["Untried", "Uneven", "Even", "All agree", "Nothing fits"] {
      _ = post(admin, title)
    }

    ann = tester("ann", [
      "Safari, Phone, French",
      "Chrome, Laptop, French",
      "Firefox, Laptop, French",
    ])
    reply(ann, 2, "Firefox, Laptop, French", true)
    reply(ann, 3, "Safari, Phone, French", true)
    reply(ann, 4, "Firefox, Laptop, French", true)
    reply(ann, 4, "Chrome, Laptop, French", false)
    reply(ann, 5, "Safari, Phone, French", true)
    reply(tester("cy", ["Safari, Phone, French"]), 5, "Safari, Phone, French", false)

    tab = tester("bo", ["Chrome, Laptop, English", "Safari, Phone, English"]).open_tab("/")
    expect titles(tab) == ["#3 Even", "#1 Untried", "#2 Uneven"]
    expect tab.texts(css(".suggestion .split-words"))
      == ["4 left if seen 3 if not", "7 left if seen 17 if not", "2 left if seen 5 if not"]
    expect tab.texts(css(".suggestion .chips"))
      == ["Safari Phone English", "Chrome Laptop English", "Chrome Laptop English"]
    expect tab.attribute(css(".suggestion:nth-child(2) .split-parts .seen"), "style")
      == "flex-grow: 7;"
    expect tab.attribute(css(".suggestion:nth-child(2) .split-parts .unseen"), "style")
      == "flex-grow: 17;"
  })
}

test "a suggestion goes when a colleague answers it, and comes back if they withdraw"
    with test_tabs {
  play(() => {
    number = post(admin_with_lists(), "Login loops")
    ann = tester("ann", ["Safari, Phone, French"])
    tab = tester("bo", ["Safari, Phone, French"]).open_tab("/")
    expect titles(tab) == ["#1 Login loops"]
    reply(ann, number, "Safari, Phone, French", false)
    expect becomes_true(15s, () => tab.is_visible("Nothing to try right now"))
    withdraw_reply(ann, number, 0)
    expect becomes_true(15s, () => titles(tab) == ["#1 Login loops"])
  })
}

test "a newcomer's page says what's missing" with test_tabs {
  play(() => {
    ann = joined("ann")
    tab = ann.open_tab("/")
    expect tab.is_visible("First, the lists")
    _ = post(admin_with_lists(), "Login loops")
    expect becomes_true(15s, () => tab.is_visible("What can you test on?"))
    add_setup(ann, "Safari, Phone, French")
    expect becomes_true(15s, () => titles(tab) == ["#1 Login loops"])
  })
}

test "a long queue is cut after it's ranked, and says so" with test_tabs {
  play(() => {
    admin = admin_with_lists()
    for _ in 1..=22 { _ = post(admin, "Login loops") }
    reply(tester("ann", ["Safari, Phone, French"]), 22, "Safari, Phone, French", true)
    tab = tester("bo", ["Safari, Phone, English"]).open_tab("/")
    expect titles(tab).size == 20 and titles(tab)[..2] == ["#22 Login loops", "#1 Login loops"]
    expect tab.is_visible("These are the best 20 of 22.")
  })
}
