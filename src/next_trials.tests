import test_tabs { css }
import server/scenarios
import ../share/explanations {
  SetupNumber, left_after, numbered_setup, on, sample_lists, setting_id,
}
import ./main { play }
import ./people { invited }
import ./setups
import ./team { admin_with_lists, page_of, post, reply, tester }
import ./lists

test "a fault's page names the people whose setups would reveal the most"
    with scenarios, test_tabs {
  play(() => {
    number = post(admin_with_lists(), "Login loops")
    reply(tester("ann", ["Safari Phone French"]), number, "Safari Phone French", true)
    _ = tester("di", ["Safari Phone English"])
    _ = tester("ed", ["Firefox Laptop English", "Safari Phone French"])
    _ = tester("cy", ["Safari Phone English"])
    tab = tester("bo", ["Chrome Laptop English", "Chrome Laptop French"])
      .open_tab("/faults/{number}")
    expect tab.texts(css(".next-trials li")) == [
      "cy, di Safari Phone English 3 left if seen 3 if not",
      "bo Chrome Laptop French 1 left if seen 5 if not",
    ]
    expect tab.texts(css(".own-setups li")) == [
      "Chrome Laptop English No need to try this one. Reply anyway",
      "Chrome Laptop French 1 left if seen 5 if not Try it",
    ]
  })
}

test "if nobody's setup would help, the page offers one that would" with scenarios, test_tabs {
  play(() => {
    number = post(admin_with_lists(), "Login loops")
    ann = tester("ann", ["Safari Phone French"])
    reply(ann, number, "Safari Phone French", true)
    tab = ann.open_tab("/faults/{number}")
    expect tab.texts(css(".next-trials .chips")) == ["Chrome Phone French"]
    expect tab.texts(css(".next-trials .split-words")) == ["3 left if seen 3 if not"]
    expect tab.is_visible("Nobody has a setup that would help. This one would:")
    tab.click("Add it to my setups")
    expect tab.texts(css(".owners")) == ["ann"]
      and tab.is_visible("Try it on Chrome, Phone, French")
  })
}

test "a retired setting isn't offered, even if nothing else would help" with scenarios, test_tabs {
  play(() => {
    (admin, ann) = (admin_with_lists(), tester("ann", ["Safari Phone French"]))
    reply(ann, post(admin, "Login loops"), "Safari Phone French", true)
    for name in ["Chrome", "Firefox", "Laptop"] {
      admin.send(Server.lists.set_retired(setting_id(name), true))
    }

    expect page_of(ann, 1).next_trials.map(it => it.split.setup) == [on("Safari Phone English")]
    admin.send(Server.lists.set_retired(setting_id("English"), true))
    expect ann.open_tab("/faults/1")
      .is_visible("No setup from the lists can tell these explanations apart.")
  })
}

test "only the four most telling setups are listed" with scenarios {
  play(() => {
    (admin, ann) = (admin_with_lists(), tester("ann", []))
    for number in 4..12 { ann.send(Server.setups.add(numbered_setup(number))) }
    reply(ann, post(admin, "Login loops"), "Safari Phone French", true)
    expect page_of(ann, 1).next_trials.map(it => it.split.smaller_part()) == [3, 3, 3, 3]
  })
}

test "someone who has left isn't named" with scenarios {
  play(() => {
    (admin, (bo, bo_id)) = (admin_with_lists(), invited("bo"))
    number = post(admin, "Login loops")
    bo.send(Server.setups.add(on("Safari Phone French")))
    expect page_of(admin, number).next_trials.map(it => it.owners) == [["bo"]]
    admin.send(Server.people.set_disabled(bo_id, true))
    expect page_of(admin, number).next_trials.all(it => it.owners.is_empty())
    admin.send(Server.people.set_disabled(bo_id, false))
    expect page_of(admin, number).next_trials.map(it => it.owners) == [["bo"]]
  })
}

test "the setups that are considered divide whenever any setup does" (
  tried: List<(SetupNumber, Bool)>,
) {
  trials = tried[..min(tried.size, 5)].map(((number, is_seen)) => {
    explanations.Trial { setup: numbered_setup(number), is_seen }
  })

  (left, every_setup) = (left_after(trials), List.filled_by(12, number => numbered_setup(number)))
  expect (splits.best_split(left, setups_to_consider(sample_lists, left)) is none)
    == (splits.best_split(left, every_setup) is none)
}
