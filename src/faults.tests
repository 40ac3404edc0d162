import tasks
import test_tabs { css }
import server/scenarios { TestClient, becomes_true, kill, start, wait }
import ../share/explanations { on }
import ./account { joined }
import ./board
import ./main { play }
import ./team {
  Delay, admin_with_lists, close_and_reopen, close_as_fixed, closing_fault, edit_fault,
  editing_fault, explanations_in, hold_back, longer_steps, longer_title, page_of, post,
  reopening_fault, reply, replying, tester, withdraw_reply,
}
import ./people { invited }

with scenarios

test "a fault is posted, and a colleague finds it on the board" with test_tabs {
  play(() => {
    (ann, bo) = (joined("ann").open_tab("/faults"), joined("bo"))
    expect ann.is_visible("There are no faults here.")
    _ = post(bo, "Login loops")
    ann.click("Post a fault")
    ann.type("What goes wrong", "Pay button is hidden")
    ann.type(css("textarea"), "Open a payment.")
    ann.click("Post")
    expect ann.address() == "/faults/2"

    tab = bo.open_tab("/faults")
    expect tab.texts(css(".row-link")) == ["#2 Pay button is hidden", "#1 Login loops"]
    tab.type(css("input[type=search]"), "pay")
    expect tab.texts(css(".row-link")) == ["#2 Pay button is hidden"]
    tab.click(css(".row-link"))
    expect tab.texts(css(".steps")) == ["Open a payment."]
    expect tab.has_text(css("hgroup"), "Posted by ann")
  })
}

test "where its poster saw a fault is its first reply" with test_tabs {
  play(() => {
    _ = admin_with_lists()
    tab = tester("ann", ["Chrome, Laptop, English", "Safari, Phone, French"]).open_tab("/post")
    tab.type("What goes wrong", "Pay button is hidden")
    tab.type(css("textarea"), "Open a payment.")
    tab.click("Chrome, Laptop, English")
    tab.click("Safari, Phone, French")
    tab.click("Post")
    expect tab.texts(css(".reply-line")) == ["ann sees it on Safari Phone French"]
    expect explanations_in(tab).size == 7
  })
}

test "after a reload, the sighting that's posted is the one that's ticked" with test_tabs {
  play(() => {
    _ = admin_with_lists()
    tab = tester("ann", ["Chrome, Laptop, English", "Safari, Phone, French"]).open_tab("/post")
    tab.type("What goes wrong", "Pay button is hidden")
    tab.type(css("textarea"), "Open a payment.")
    tab.click("Safari, Phone, French")
    tab.reload()
    expect tab.value("What goes wrong") == "Pay button is hidden"
    expect tab.is_checked("Safari, Phone, French")
    tab.click("Post")
    expect tab.texts(css(".reply-line")) == ["ann sees it on Safari Phone French"]
  })
}

test "nothing is posted if the sighting is on someone else's setup" {
  play(() => {
    (admin, _) = (admin_with_lists(), tester("ann", ["Safari, Phone, French"]))
    posting =
      Server.faults.post(on("Safari, Phone, French"), Report { title: "Loops", steps: "Sign in." })
    expect admin.send(posting) fails e and e.message == "That isn't one of your setups any more."
    expect admin.send(Server.board.rows()).is_empty()
  })
}

test "a blank title is explained, and the steps that were typed stay" with test_tabs {
  play(() => {
    tab = joined("ann").open_tab("/post")
    tab.type("What goes wrong", " ")
    tab.type(css("textarea"), "Open a payment.")
    tab.click("Post")
    expect tab.is_visible("Say what goes wrong, in up to 120 characters.")
    expect tab.value(css("textarea")) == "Open a payment."
  })
}

test "an address with no fault says so" with test_tabs {
  play(() => {
    expect joined("ann").open_tab("/faults/7").is_visible("There's no fault #7.")
  })
}

test "faults that are posted at once get different numbers" (delays: List<Delay>) {
  play(() => {
    team = ["ann", "bo", "cy"].map(name => joined(name))
    simulate(only: [], () => {
      numbers = tasks.map_index(3, i => {
        hold_back(delays, i)
        post(team[i], "Login loops")
      })

      expect numbers.sorted() == [1, 2, 3]
      expect numbers.map(number => page_of(team[0], number).author) == ["ann", "bo", "cy"]
    })
  })
}

test "a fault is posted once, even if it's sent again after the server is killed" {
  play(() => {
    ann = joined("ann")
    same_call = ann.with_header("idempotency-key", "k1")
    expect post(same_call, "Login loops") == 1
    kill()
    start([])
    expect post(same_call, "Login loops") == 1
    expect ann.send(Server.board.rows()).size == 1
  })
}

// ## Editing and closing

test "a closed fault asks nobody, until it's reopened" with test_tabs {
  play(() => {
    _ = admin_with_lists()
    (ann, bo) = (tester("ann", []), tester("bo", ["Safari, Phone, French"]))
    (tab, asked) = (ann.open_tab("/faults/{post(ann, "Login loops")}"), bo.open_tab("/"))
    tab.click("Close")
    tab.type("Outcome", "Won't fix")
    tab.type("Note (optional)", "That page is going.")
    tab.click("Close fault")
    expect tab.texts(css(".closed-notice")) == ["Won't fix. Closed by ann now. That page is going."]
    expect becomes_true(15s, () => asked.is_visible("Nothing to try right now"))
    expect page_of(bo, 1).next_trials.is_empty() and page_of(bo, 1).own_setups.is_empty()

    asked.visit("/faults")
    expect asked.count(css(".row-link")) == 0
    asked.click("Closed")
    expect asked.texts(css(".row-link")) == ["#1 Login loops"] and asked.is_visible("Won't fix")

    tab.click("Reopen")
    asked.visit("/")
    expect asked.is_visible("Try #1")
  })
}

test "only its poster or a lead edits, closes or reopens a fault" with test_tabs {
  play(() => {
    (ann, bo, (lead, _)) = (joined("ann"), joined("bo"), invited("lee", :lead))
    number = post(ann, "Login loops")
    tab = bo.open_tab("/faults/{number}")
    expect not tab.is_visible("Edit") and not tab.is_visible("Close")
    tab.visit("/faults/{number}/edit")
    expect tab.is_visible("Only its poster or a lead can change a fault.")

    editing = editing_fault(bo, number, longer_title)
    expect bo.send(editing) fails e and e.kind is :forbidden
    expect close_as_fixed(bo, number) fails e and e.kind is :forbidden
    _ = lead.send(editing)
    close_as_fixed(lead, number)
    reopening = reopening_fault(bo, number)
    expect bo.send(reopening) fails e and e.kind is :forbidden
    ann.send(reopening)
  })
}

test "a late Close doesn't undo a newer Reopen" {
  play(() => {
    ann = joined("ann")
    stale = closing_fault(ann, post(ann, "Login loops"), :fixed)
    close_and_reopen(ann, 1)
    expect ann.send(stale) fails e and e.code == "changed_elsewhere"
  })
}

test "closing a closed fault doesn't replace its outcome" {
  play(() => {
    ann = joined("ann")
    close_as_fixed(ann, post(ann, "Login loops"))
    closing = closing_fault(ann, 1, :duplicate)
    expect ann.send(closing) fails e and e.message == "This fault is already closed."
    expect page_of(ann, 1).closure?.outcome == :fixed
  })
}

test "a closed fault takes no replies, but its authors can still withdraw theirs" with test_tabs {
  play(() => {
    admin = admin_with_lists()
    number = post(admin, "Login loops")
    ann = tester("ann", ["Safari, Phone, French", "Safari, Phone, English"])
    reply(ann, number, "Safari, Phone, French", true)
    tab = ann.open_tab("/")
    tab.click("Try #1")
    close_as_fixed(admin, number)
    tab.click("I see the fault")
    expect tab.is_visible("This fault has been closed, so it takes no more replies.")
    withdraw_reply(ann, number, 0)
    expect page_of(ann, number).remaining.size == 24
  })
}

test "a tester whose steps were edited meanwhile is stopped once, and shown them" with test_tabs {
  play(() => {
    admin = admin_with_lists()
    editor = admin.open_tab("/faults/{post(admin, "Login loops")}")
    ann = tester("ann", ["Safari, Phone, French"])
    (tab, stale_call) = (ann.open_tab("/"), replying(ann, 1, "Safari, Phone, French", true))
    tab.click("Try #1")
    editor.click("Edit")
    editor.type(css("textarea"), "Sign in twice.")
    editor.click("Save")
    expect editor.has_text(css("hgroup"), "and edited")
    expect ann.send(stale_call) fails e and e.code == "changed_elsewhere"

    expect becomes_true(15s, () => tab.is_visible("Sign in twice."))
    tab.click("I see the fault")
    expect tab.has_text(css("dialog"), "has changed since") and page_of(ann, 1).replies.is_empty()
    tab.click("I see the fault")
    expect page_of(ann, 1).replies.size == 1
  })
}

test "steps that change on the fault's own page stop a reply that's begun afterwards"
    with test_tabs {
  play(() => {
    admin = admin_with_lists()
    _ = post(admin, "Login loops")
    tab = tester("ann", ["Safari, Phone, French"]).open_tab("/faults/1")
    edit_fault(admin, 1, it => Report { ..it, steps: "Sign in twice." })
    expect becomes_true(15s, () => tab.is_visible("Sign in twice."))
    wait(5m)
    tab.click("Try it on Safari, Phone, French")
    tab.click("I don't see the fault")
    expect page_of(admin, 1).replies.is_empty() and tab.has_text(css("dialog"), "has changed since")
    tab.click("I don't see the fault")
    expect page_of(admin, 1).replies.size == 1
  })
}

// What happens between a tester's reading the steps and their answer.
type Event = title_edited | steps_edited | colleague_replied | tab_hidden | dialog_toggled

// A fault's page always shows the steps. A tester's own page only shows them in the dialog, so
// there it stays open.
test "a reply is stopped once just when the fault was edited after its steps were shown" (
  events: List<Event>,
  is_on_own_page: Bool,
  is_seen: Bool,
) with test_tabs {
  play(() => {
    admin = admin_with_lists()
    number = post(admin, "Login loops")
    bo = tester("bo", ["Chrome, Laptop, English"])
    tab = tester("ann", ["Safari, Phone, French"])
      .open_tab(if is_on_own_page { "/" } else { "/faults/1" })
    opener = if is_on_own_page { "Try #1" } else { "Try it on Safari, Phone, French" }
    if is_on_own_page { tab.click(opener) }

    var is_edited = false, is_open = is_on_own_page
    for event in events[..min(events.size, 5)] {
      match event {
        :title_edited => edit_fault(admin, number, longer_title)
        :steps_edited => edit_fault(admin, number, longer_steps)
        :colleague_replied => {
          if not page_of(bo, number).replies.is_empty() { withdraw_reply(bo, number, 0) }
          reply(bo, number, "Chrome, Laptop, English", false)
        }
        :tab_hidden => tab.hide()
        :dialog_toggled => if not is_on_own_page {
          tab.show()
          wait(2s)
          tab.click(if is_open { "Cancel" } else { opener })
          is_open = not is_open
        }
      }

      if event is :title_edited | :steps_edited { is_edited = true }
      wait(2s)
    }

    tab.show()
    wait(2s)
    if not is_open { tab.click(opener) }
    answer = if is_seen { "I see the fault" } else { "I don't see the fault" }
    tab.click(answer)
    expect tab.screen().contains("has changed since") == is_edited
    if is_edited {
      expect not page_of(bo, number).replies.any(it => it.author == "ann")
      tab.click(answer)
    }

    expect page_of(bo, number).replies.last() is some(saved)
      and (saved.author, saved.trial.is_seen) == ("ann", is_seen)
  })
}
