import calls { Seen }
import test_tabs { css }
import server/scenarios
import ./faults
import ./main { play }
import ./team { admin_with_lists, page_of, post, reply, tester }

test "the board shows how far each fault has got" with scenarios, test_tabs {
  play(() => {
    admin = admin_with_lists()
    for title in ["Unseen", "Seen once", "Solved", "Contradicted"] { _ = post(admin, title) }
    ann = tester("ann", ["Safari Phone French", "Safari Laptop English", "Chrome Laptop English"])
    reply(ann, 1, "Safari Phone French", false)
    for number in 2..=4 { reply(ann, number, "Safari Phone French", true) }
    reply(ann, 3, "Safari Laptop English", true)
    reply(ann, 4, "Chrome Laptop English", true)

    tab = ann.open_tab("/faults")
    expect tab.texts(css(".row-link"))
      == ["#4 Contradicted", "#3 Solved", "#2 Seen once", "#1 Unseen"]
    expect tab.texts(css(".progress"))
      == ["Nothing fits", "Down to one", "Narrowing", "Not seen yet"]
    expect tab.texts(css(".left")) == ["None", "Safari", "6 left", "17 left"]
    expect tab.texts(css(".reply-count")) == ["2", "2", "1", "1"]
    tab.type(css("input[type=search]"), "safari")
    expect tab.texts(css(".row-link")) == ["#3 Solved"]
  })
}

test "a tester's page follows the open faults that they posted" with scenarios, test_tabs {
  play(() => {
    (admin, ann) = (admin_with_lists(), tester("ann", ["Safari Phone French"]))
    _ = post(admin, "Not hers")
    ann.send(Server.faults.close(Seen.of(page_of(ann, post(ann, "Closed")).version), :fixed, ""))
    reply(ann, post(ann, "Hers"), "Safari Phone French", true)
    expect ann.open_tab("/").texts(css(".posted li")) == ["#3 Hers Narrowing 6 left"]
  })
}

test "a fault is found by its number, written as the board writes it" with scenarios, test_tabs {
  play(() => {
    admin = admin_with_lists()
    for title in ["Login loops", "Logout hangs", "Pay is hidden"] { _ = post(admin, title) }
    tab = admin.open_tab("/faults")
    tab.type(css("input[type=search]"), "#2")
    expect tab.texts(css(".row-link")) == ["#2 Logout hangs"]
  })
}
