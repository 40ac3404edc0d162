import test_tabs { css }
import server/scenarios
import ./main { play }
import ./team { admin_with_lists, close_as_fixed, post, reply, tester }

test "the board shows how far each fault has got" with scenarios, test_tabs {
  play(() => {
    admin = admin_with_lists()
    for title in ["Unseen", "Seen once", "Solved", "Contradicted"] { _ = post(admin, title) }
    ann = tester("ann", [
      "Safari, Phone, French",
      "Safari, Laptop, English",
      "Chrome, Laptop, English",
    ])
    reply(ann, 1, "Safari, Phone, French", false)
    for number in 2..=4 { reply(ann, number, "Safari, Phone, French", true) }
    reply(ann, 3, "Safari, Laptop, English", true)
    reply(ann, 3, "Chrome, Laptop, English", false)
    reply(ann, 4, "Chrome, Laptop, English", true)
    reply(ann, 4, "Safari, Laptop, English", false)

    tab = ann.open_tab("/faults")
    expect tab.texts(css(".row-link"))
      == ["#4 Contradicted", "#3 Solved", "#2 Seen once", "#1 Unseen"]
    expect tab.texts(css(".progress"))
      == ["Nothing fits", "Down to one", "Narrowing", "Not seen yet"]
    expect tab.texts(css(".left")) == ["None", "Safari", "7 left", "17 left"]
    expect tab.texts(css(".reply-count")) == ["3", "3", "1", "1"]
    tab.type(css("input[type=search]"), "safari")
    expect tab.texts(css(".row-link")) == ["#3 Solved"]
  })
}

test "a tester's page follows the open faults that they posted" with scenarios, test_tabs {
  play(() => {
    (admin, ann) = (admin_with_lists(), tester("ann", ["Safari, Phone, French"]))
    _ = post(admin, "Not hers")
    close_as_fixed(ann, post(ann, "Closed"))
    reply(ann, post(ann, "Hers"), "Safari, Phone, French", true)
    expect ann.open_tab("/").texts(css(".posted li")) == ["#3 Hers Narrowing 7 left"]
  })
}

test "a fault is found by its number, written as the board writes it" with scenarios, test_tabs {
  play(() => {
    admin = admin_with_lists()
    for title in ["Login loops", "Logout hangs", "Pay is hidden"] { _ = post(admin, title) }
    tab = admin.open_tab("/faults")
    tab.type(css("input[type=search]"), "#2")
    expect tab.texts(css(".row-link")) == ["#2 Logout hangs"]
  })
}

test "each fault is found by its link's text, and by its cause" with scenarios, test_tabs {
  play(() => {
    admin = admin_with_lists()
    ann = tester("ann", [
      "Safari, Phone, French",
      "Safari, Laptop, French",
      "Chrome, Phone, French",
      "Safari, Phone, English",
    ])
    for title in ["Login loops", "Pay: 5% (£) is cut", "Écran vide"] { _ = post(admin, title) }
    for setup in ["Safari, Phone, French", "Safari, Laptop, French"] { reply(ann, 1, setup, true) }
    for setup in ["Chrome, Phone, French", "Safari, Phone, English"] { reply(ann, 1, setup, false) }
    is_closed = each(false, true)
    if is_closed {
      for number in 1..=3 { close_as_fixed(admin, number) }
    }

    tab = ann.open_tab("/faults?closed={is_closed}")
    links = tab.texts(css(".row-link"))
    expect links.size == 3 and tab.texts(css(".left strong")) == ["Safari + French"]
    for link in links {
      tab.type(css("input[type=search]"), link)
      expect tab.texts(css(".row-link")) == [link]
    }

    tab.type(css("input[type=search]"), "Safari + French")
    expect tab.texts(css(".row-link")) == ["#1 Login loops"]
  })
}
