import tasks
import test_tabs { css }
import server/scenarios { TestClient, anonymous, becomes_true, wait }
import ../share/explanations { on, unseen }
import ./account { signed_in }
import ./main { play }
import ./team {
  Delay, Team, add_setup, admin_with_lists, explanations_in, hold_back, new_team, page_of, post,
  remove_setup, reply, replying, safari_iphone, tester, withdraw_reply, withdrawing_reply,
}

with scenarios

test "each reply shrinks the list on a colleague's screen" with test_tabs {
  play(() => {
    number = post(admin_with_lists(), "Login loops")
    ann = tester("ann", ["Safari, Phone, French", "Safari, Laptop, French"])
    bo = tester("bo", ["Safari, Phone, English", "Chrome, Phone, French"])
    tab = tester("cy", []).open_tab("/faults/{number}")
    expect tab.is_visible("24 explanations remain") and explanations_in(tab).size == 12
    tab.click("Show all 24")
    expect explanations_in(tab).size == 24

    reply(bo, number, "Safari, Phone, English", false)
    expect becomes_true(
      15s,
      () => tab.is_visible("7 of 24 have been ruled out. Nobody has seen the fault yet."),
    )
    reply(ann, number, "Safari, Phone, French", true)
    expect becomes_true(15s, () => tab.is_visible("3 explanations remain"))
    expect explanations_in(tab) == ["French", "Safari + French", "Phone + French"]

    reply(ann, number, "Safari, Laptop, French", true)
    reply(bo, number, "Chrome, Phone, French", false)
    expect becomes_true(15s, () => tab.is_visible("1 explanation remains"))
    expect explanations_in(tab) == ["Safari + French"]
      and not tab.is_visible("Who can tell us most")
    expect tab.is_visible(
      "23 of 24 have been ruled out. By the replies so far, it shows on just the setups that have this."
    )
    expect tab.texts(css(".reply-line")) == [
      "bo doesn't see it on Safari Phone English",
      "ann sees it on Safari Phone French",
      "ann sees it on Safari Laptop French",
      "bo doesn't see it on Chrome Phone French",
    ]
  })
}

test "a tester replies with a note, once, whatever the network does" with test_tabs {
  play(() => {
    number = post(admin_with_lists(), "Login loops")
    tab = tester("ann", ["Safari, Phone, French"]).open_tab("/faults/{number}")
    tab.click("Try it on Safari, Phone, French")
    tab.type(css("textarea"), "Only the second time.")
    tab.set_network(each(:ok, :lost_request(1), :lost_reply(1), :repeat(5s)))
    tab.click("I see the fault")
    expect becomes_true(
      45s,
      () => tab.is_visible("Your reply ruled out 17 explanations, leaving 7."),
    )
    wait(45s)
    expect tab.count(css(".reply")) == 1 and tab.is_visible("Only the second time.")
    expect tab.is_visible("You saw it here.")
      and not tab.is_visible("Try it on Safari, Phone, French")
  })
}

test "each button saves its own answer, with or without a note" with test_tabs {
  play(() => {
    (is_seen, note) = (each(false, true), each("", "Only the second time."))
    number = post(admin_with_lists(), "Login loops")
    ann = tester("ann", ["Chrome, Laptop, English", "Safari, Phone, French"])
    tab = ann.open_tab("/faults/{number}")
    tab.click("Try it on Safari, Phone, French")
    tab.type(css("textarea"), note)
    tab.click(if is_seen { "I see the fault" } else { "I don't see the fault" })
    expect page_of(ann, number).replies is [saved]
      and (saved.trial.setup, saved.trial.is_seen, saved.note)
        == (on("Safari, Phone, French"), is_seen, note)
  })
}

test "no key in the note sends an answer that the tester didn't choose" with test_tabs {
  play(() => {
    number = post(admin_with_lists(), "Login loops")
    ann = tester("ann", ["Safari, Phone, French"])
    tab = ann.open_tab("/faults/{number}")
    tab.click("Try it on Safari, Phone, French")
    for key in ["enter", "ctrl+enter", "meta+enter"] { tab.press_in(css("textarea"), key) }
    expect page_of(ann, number).replies.is_empty()
  })
}

// People come back from the window in which they tried the fault by clicking anywhere on this one.
test "a click outside a dialog doesn't throw away the note that's in it" with test_tabs {
  play(() => {
    _ = admin_with_lists()
    ann = tester("ann", ["Safari, Phone, French"])
    tab = ann.open_tab("/faults/{post(ann, "Login loops")}")
    tab.click(each("Try it on Safari, Phone, French", "Close"))
    note = css("dialog [name=note]")
    tab.type(note, "Only the second time.")
    tab.point_at(css("dialog"), -30.0, 0.0)
    tab.pointer_down()
    tab.pointer_up()
    expect tab.count(note) == 1 and tab.value(note) == "Only the second time."
    tab.press("escape")
    expect tab.count(note) == 0
  })
}

test "a reply is about the setup that was tried, even if the page now suggests another"
    with test_tabs {
  play(() => {
    number = post(admin_with_lists(), "Login loops")
    ann = tester("ann", ["Safari, Phone, French"])
    tab = tester("bo", ["Chrome, Laptop, English", "Safari, Phone, English"]).open_tab("/")
    tab.click("Try #1")
    reply(ann, number, "Safari, Phone, French", true)
    expect becomes_true(15s, () => tab.texts(css(".suggestion .chips")) == ["Safari Phone English"])
    tab.click("I don't see the fault")
    expect page_of(ann, number).replies[1].trial == unseen("Chrome, Laptop, English")
    expect tab.is_visible("Your reply ruled out 1 explanation, leaving 6.")
  })
}

test "a reply that rules nothing out is said to agree" with test_tabs {
  play(() => {
    number = post(admin_with_lists(), "Login loops")
    reply(tester("ann", ["Safari, Phone, French"]), number, "Safari, Phone, French", true)
    tab = tester("bo", ["Safari, Phone, French"]).open_tab("/faults/{number}")
    tab.click("Reply anyway for Safari, Phone, French")
    tab.click("I see the fault")
    expect tab.is_visible("Your reply is saved. It agrees with the others.")
  })
}

test "a note that was begun for one fault doesn't turn up in another's reply" with test_tabs {
  play(() => {
    admin = admin_with_lists()
    for title in ["Login loops", "Logout hangs"] { _ = post(admin, title) }
    tab = tester("ann", ["Safari, Phone, French"]).open_tab("/")
    tab.click("Try #1")
    tab.type(css("textarea"), "It loops twice.")
    if each(false, true) { tab.reload() } else { tab.click("Cancel") }
    tab.click("Try #2")
    expect tab.value(css("textarea")) == ""
  })
}

test "when two people disagree, the page says that nothing fits" with test_tabs {
  play(() => {
    number = post(admin_with_lists(), "Login loops")
    reply(tester("ann", ["Safari, Phone, French"]), number, "Safari, Phone, French", true)
    tab = tester("bo", ["Safari, Phone, French"]).open_tab("/faults/{number}")
    tab.click("Reply anyway for Safari, Phone, French")
    tab.click("I don't see the fault")
    expect tab.is_visible("No explanation fits all the replies") and explanations_in(tab).is_empty()
    expect tab.is_visible("Your reply is saved. No explanation fits all the replies.")
  })
}

test "a reply counts only for its own fault" {
  play(() => {
    (admin, ann) = (admin_with_lists(), tester("ann", ["Safari, Phone, French"]))
    for _ in 1..=11 { _ = post(admin, "Login loops") }
    reply(ann, 11, "Safari, Phone, French", true)
    reply(ann, 2, "Safari, Phone, French", false)
    expect [1, 2, 11].map(number => page_of(ann, number).remaining.size) == [24, 17, 7]
  })
}

test "nobody replies on a setup that isn't theirs, or without signing in" {
  play(() => {
    number = post(admin_with_lists(), "Login loops")
    (ann, bo) = (tester("ann", ["Safari, Phone, French"]), tester("bo", []))
    call = replying(ann, number, "Safari, Phone, French", true)
    expect bo.send(call) fails e and e.message == "That isn't one of your setups any more."
    expect anonymous().send(call) fails e and e.kind is :signed_out
  })
}

test "of replies that are sent at once, each person's first counts" (delays: List<Delay>) {
  play(() => {
    number = post(admin_with_lists(), "Login loops")
    team = ["ann", "bo"].map(name => tester(name, ["Safari, Phone, French"]))
    call = replying(team[0], number, "Safari, Phone, French", true)
    simulate(only: [], () => {
      answers = tasks.map_index(4, i => {
        hold_back(delays, i)
        team[i % 2].post_call(call)
      })

      expect answers.count(answer => answer.contains("You've already replied")) == 2
      expect page_of(team[0], number).replies.map(it => it.author).sorted() == ["ann", "bo"]
    })
  })
}

test "a reply outlasts its setup, and is saved once even if the server crashes" {
  play(() => {
    number = post(admin_with_lists(), "Login loops")
    ann = tester("ann", ["Safari, Phone, French"])
    (same_call, call) = (
      ann.with_header("idempotency-key", "k1"),
      replying(ann, number, "Safari, Phone, French", true),
    )
    _ = simulate(() => same_call.post_call(call))
    expect same_call.send(call).left == 7
    remove_setup(ann, "Safari, Phone, French")
    expect page_of(ann, number).replies.size == 1 and page_of(ann, number).remaining.size == 7
  })
}

// ## The log, and withdrawing

// Safari is ruled out twice over, and Phone only by Bo.
fn three_replies() -> (TestClient, TestClient, TestClient) {
  number = post(admin_with_lists(), "Login loops")
  (ann, bo) = (tester("ann", ["Safari, Phone, French"]), tester("bo", ["Safari, Phone, English"]))
  cy = tester("cy", ["Safari, Laptop, English"])
  reply(ann, number, "Safari, Phone, French", true)
  reply(bo, number, "Safari, Phone, English", false)
  reply(cy, number, "Safari, Laptop, English", false)
  (ann, bo, cy)
}

test "the log shows what each reply ruled out, and how many were left" with test_tabs {
  play(() => {
    tab = three_replies().0.open_tab("/faults/1")
    expect tab.texts(css(".gauge")) == ["24 left", "7 left", "3 left", "3 left"]
    expect tab.texts(css(".ruled-out")) == [
      "Ruled out 17 explanations",
      "Ruled out Everywhere, Safari, Phone, Safari + Phone",
      "Ruled out nothing new",
    ]
    expect tab.attribute(css(".reply:nth-child(3) .bar-left"), "style") == "width: 13%;"
    expect tab.attribute(css(".reply:nth-child(3) .bar-before"), "style") == "width: 30%;"
    expect tab.count(css(".suspect")) == 0
  })
}

test "the map fills the squares that fit, and numbers the rest by their reply" with test_tabs {
  play(() => {
    tab = three_replies().0.open_tab("/faults/1")
    expect tab.texts(css(".map thead th")) == ["Alone", "Laptop", "Phone", "English", "French"]
    expect tab.texts(css(".map tbody tr")) == [
      "Chrome 1 1 1 1 1",
      "Safari 2 1 2 1 Safari + French fits",
      "Firefox 1 1 1 1 1",
      "Laptop 1 1 1",
      "Phone 2 1 Phone + French fits",
      "Alone 2 1 French fits",
    ]
    expect tab.count(css(".map .square")) == 24
  })
}

test "withdrawing a reply restores what it alone had ruled out" with test_tabs {
  play(() => {
    tab = three_replies().1.open_tab("/faults/1")
    expect tab.count(css(".reply button")) == 1
    tab.click("Withdraw your reply for Safari, Phone, English")
    expect tab.is_visible("This brings back 2 explanations that it alone ruled out.")
    tab.click("Withdraw it")
    expect explanations_in(tab)
      == ["Phone", "French", "Safari + Phone", "Safari + French", "Phone + French"]
    expect tab.texts(css(".gauge")) == ["24 left", "7 left", "5 left"]

    tab.click("Try it on Safari, Phone, English")
    tab.click("I see the fault")
    expect explanations_in(tab) == ["Phone", "Safari + Phone"]
  })
}

test "withdrawing one of two replies that agree restores nothing, and withdrawing both restores all"
    with test_tabs {
  play(() => {
    Team { ann, cy, .. } = new_team()
    add_setup(cy, safari_iphone)
    reply(cy, 1, safari_iphone, true)
    tab = ann.open_tab("/faults/1")
    tab.click("Withdraw your reply for {safari_iphone}")
    expect tab.is_visible("No explanation comes back, since it isn't the only reply against any.")
    tab.click("Withdraw it")
    expect tab.is_visible("80 of 90 have been ruled out. Each of these agrees with every reply.")
    expect tab.texts(css(".ruled-out")) == ["Ruled out 80 explanations"]

    withdraw_reply(cy, 1, 0)
    expect becomes_true(15s, () => tab.is_visible("90 explanations remain"))
    expect tab.is_visible(
      "Nobody has replied, so it could show everywhere, or depend on any one or two settings or groups."
    )
  })
}

test "nobody else can withdraw a reply, not even an admin who posted the fault" {
  play(() => {
    (ann, bo, _) = three_replies()
    withdrawing = withdrawing_reply(bo, 1, 1)
    for other in [copy ann, signed_in("admin")] {
      expect other.send(withdrawing) fails e
        and e.message == "Only its author can withdraw a reply."
      expect not page_of(other, 1).replies[1].may_withdraw
    }

    bo.send(withdrawing)
    bo.send(withdrawing)
    expect page_of(ann, 1).replies.map(it => it.author) == ["ann", "cy"]
  })
}

test "when nothing fits, the log points to the replies that could be mistaken" with test_tabs {
  play(() => {
    _ = three_replies()
    di = tester("di", ["Safari, Phone, French"])
    reply(di, 1, "Safari, Phone, French", false)
    tab = di.open_tab("/faults/1")
    expect tab.texts(css(".suspect")) == [
      "Without this reply, 11 explanations would fit.",
      "Without this reply, 3 explanations would fit.",
    ]
  })
}
