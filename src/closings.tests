// Closing and reopening a fault, the record of both, and what stops a closing.
import test_tabs { css }
import server/scenarios { TestClient, becomes_true, kill, start, wait }
import ../share/explanations { on }
import ./account { joined }
import ./faults { Outcome, Report }
import ./main { play }
import ./people { invited }
import ./team {
  admin_with_lists, close_and_reopen, close_as_fixed, closing_fault, edit_fault, longer_title,
  page_of, post, reopening_fault, reply, tester, withdraw_reply,
}

with scenarios

test "a closed fault asks nobody, until it's reopened" with test_tabs {
  play(() => {
    _ = admin_with_lists()
    (ann, bo) = (tester("ann", []), tester("bo", ["Safari, Phone, French"]))
    (tab, bos_tab) = (ann.open_tab("/faults/{post(ann, "Login loops")}"), bo.open_tab("/"))
    tab.click("Close")
    tab.type("Outcome", "Won't fix")
    tab.type("Note (optional)", "That page is going.")
    tab.click("Close fault")
    expect tab.texts(css(".closed-notice")) == ["Won't fix. Closed by ann now. That page is going."]
    expect becomes_true(15s, () => bos_tab.is_visible("Nothing to try right now"))
    expect page_of(bo, 1).next_trials.is_empty() and page_of(bo, 1).own_setups.is_empty()

    bos_tab.visit("/faults")
    expect bos_tab.count(css(".row-link")) == 0
    bos_tab.click("Closed")
    expect bos_tab.texts(css(".row-link")) == ["#1 Login loops"] and bos_tab.is_visible("Won't fix")

    tab.click("Reopen")
    bos_tab.visit("/")
    expect bos_tab.is_visible("Try #1")
  })
}

test "a closed fault takes no replies, but its authors can still withdraw theirs" with test_tabs {
  play(() => {
    admin = admin_with_lists()
    number = post(admin, "Login loops")
    ann = tester("ann", ["Safari, Phone, French", "Safari, Phone, English"])
    reply(ann, number, "Safari, Phone, French", true)
    tab = ann.open_tab("/")
    tab.click("Try #1")
    close_as_fixed(admin, number)
    tab.click("I see the fault")
    expect tab.is_visible("This fault has been closed, so it takes no more replies.")
    withdraw_reply(ann, number, 0)
    expect page_of(ann, number).remaining.size == 24
  })
}

test "a late Close doesn't undo a newer Reopen" {
  play(() => {
    ann = joined("ann")
    stale = closing_fault(ann, post(ann, "Login loops"), :fixed)
    close_and_reopen(ann, 1)
    expect ann.send(stale) fails e and e.code == "changed_elsewhere"
  })
}

test "closing a closed fault doesn't replace its outcome" {
  play(() => {
    ann = joined("ann")
    close_as_fixed(ann, post(ann, "Login loops"))
    closing = closing_fault(ann, 1, :duplicate)
    expect ann.send(closing) fails e and e.message == "This fault is already closed."
    expect page_of(ann, 1).closure?.outcome == :fixed
  })
}

test "an open fault can't be reopened" {
  play(() => {
    ann = joined("ann")
    expect ann.send(reopening_fault(ann, post(ann, "Login loops"))) fails e
      and e.message == "This fault is already open."
  })
}

test "everyone sees each closing and reopening, oldest first, even after a restart" with test_tabs {
  play(() => {
    (ann, bo, (lee, _)) = (joined("Ann"), joined("Bo"), invited("Lee", :lead))
    address = "/faults/{post(ann, "Login loops")}"
    (leads, posters, readers) = (lee.open_tab(address), ann.open_tab(address), bo.open_tab(address))
    expect not readers.is_visible("Closings and reopenings")
    leads.click("Close")
    leads.type("Outcome", "Won't fix")
    leads.type("Note (optional)", "Agreed with Risk, ref 4471")
    leads.click("Close fault")
    wait(2m)
    posters.click("Reopen")
    wait(3m)
    posters.click("Close")
    posters.click("Close fault")

    for is_restarted in [false, true] {
      if is_restarted {
        kill()
        start([])
      }

      readers.reload()
      expect readers.screen().contains("Agreed with Risk, ref 4471")
      expect readers.texts(css(".closings li")) == [
        "Lee closed it as Won't fix Agreed with Risk, ref 4471 Mar 1, 2027, 9:00 AM",
        "Ann reopened it Mar 1, 2027, 9:02 AM",
        "Ann closed it as Fixed Mar 1, 2027, 9:05 AM",
      ]
    }
  })
}

// ## New sightings

test "a new sighting stops a closing as not reproduced once, and the note stays" with test_tabs {
  play(() => {
    _ = admin_with_lists()
    (bo, (lee, _)) = (tester("Bo", ["Safari, Phone, French"]), invited("Lee", :lead))
    tab = lee.open_tab("/faults/{post(bo, "Login loops")}")
    tab.click("Close")
    tab.type("Outcome", "Not reproduced")
    tab.type("Note (optional)", "Tried all week.")
    reply(bo, 1, "Safari, Phone, French", true)
    tab.click("Close fault")
    expect page_of(bo, 1).closure is none
    expect tab.has_text(css("dialog [role=alert]"), "still open, because of a new sighting")
    expect tab.texts(css("dialog .reply-line")) == ["Bo sees it on Safari Phone French"]
    expect tab.value("Note (optional)") == "Tried all week."

    tab.click("Close fault")
    expect tab.texts(css(".closings p")) == ["Lee closed it as Not reproduced", "Tried all week."]
  })
}

test "a double click doesn't get past a new sighting" with test_tabs {
  play(() => {
    (admin, bo) = (admin_with_lists(), tester("Bo", ["Safari, Phone, French"]))
    tab = admin.open_tab("/faults/{post(bo, "Login loops")}")
    tab.click("Close")
    tab.type("Outcome", "Not reproduced")
    reply(bo, 1, "Safari, Phone, French", true)
    tab.double_click("Close fault")
    expect page_of(bo, 1).closure is none and tab.has_text(css("dialog"), "a new sighting")
  })
}

test "an edit while the dialog is open stops a closing once too" with test_tabs {
  play(() => {
    ann = joined("Ann")
    tab = ann.open_tab("/faults/{post(ann, "Login loops")}")
    tab.click("Close")
    edit_fault(ann, 1, longer_title)
    wait(15s)
    tab.click("Close fault")
    expect page_of(ann, 1).closure is none and tab.has_text(css("dialog"), "has changed since")
    tab.click("Close fault")
    expect page_of(ann, 1).closure is not none
  })
}

const bos_setups: List<Text> = ["Safari, Phone, French", "Chrome, Laptop, English"]

type Which = Int where 0 <= it <= 1

// Bo replaces his answer on one of his setups, or with none just withdraws it.
data Answer { which: Which, is_seen: Bool? }

type Answers = List<Answer> where it.size <= 3

fn give(bo: TestClient, answer: Answer) {
  names = bos_setups[answer.which]
  if page_of(bo, 1).replies.find_where(it => it.trial.setup == on(names)) is some(earlier) {
    withdraw_reply(bo, 1, earlier)
  }

  if answer.is_seen is some(is_seen) { reply(bo, 1, names, is_seen) }
}

// Bo gives some answers before the dialog opens, and some before each press. A page that's cut
// off is offline until the press, so it hasn't heard of those.
fn check_closing(outcome: Outcome, earlier: [Answer], rounds: [Answers], is_cut_off: Bool) {
  admin = admin_with_lists()
  bo = tester("Bo", bos_setups.map(it => it[..]))
  _ = post(admin, "Login loops")
  for answer in earlier { give(bo, answer) }
  tab = admin.open_tab("/faults/1")
  tab.click("Close")
  tab.type("Outcome", outcome.name)
  tab.type("Note (optional)", "Tried all week.")

  for answers in rounds + [[]] {
    if is_cut_off { tab.set_network(:offline) }
    var is_new = [false, false]
    for answer in answers {
      give(bo, answer)
      is_new[answer.which] = answer.is_seen == true
    }

    wait(2s)
    tab.set_network(:ok)
    tab.click("Close fault")
    if outcome != :not_reproduced or not is_new.has(true) { break }
    expect page_of(bo, 1).closure is none
    expect tab.count(css("dialog .reply-line")) == is_new.count(it => it)
  }

  page = page_of(bo, 1)
  expect page.closure is some(saved) and (saved.outcome, saved.note) == (outcome, "Tried all week.")
  expect page.reopenings.is_empty() and tab.count(css("dialog")) == 0
}

test "another outcome, a reply that doesn't see it, or a withdrawn sighting stops nothing"
    with test_tabs {
  sighting = Answer { which: 0, is_seen: true }
  (outcome, answers) = each<(Outcome, Answers)>(
    (:fixed, [sighting]),
    (:not_reproduced, [Answer { which: 0, is_seen: false }]),
    (:not_reproduced, [sighting, Answer { which: 0, is_seen: none }]),
  )

  play(() => check_closing(outcome, [], [answers], is_cut_off: false))
}

test "a closing is stopped just when it says not reproduced, and its closer hasn't been told of a sighting" (
  outcome: Outcome?,  // With none it's not reproduced, so that most runs are.
  earlier: Answers,
  rounds: [Answers; 2],
  is_cut_off: Bool,
) with test_tabs {
  set_time_limit(5m)
  play(() => check_closing(outcome else :not_reproduced, earlier, rounds, is_cut_off))
}
