// A reply is stopped once if its fault was edited after that tab showed the steps.
import calls { Edit, Seen }
import test_tabs { BrowserTab, css }
import server/scenarios { TestClient, becomes_true, wait }
import ../share/settings { setup_of }
import ./account { sign_in_by_form, signed_in }
import ./asks
import ./faults { Report }
import ./main { play }
import ./people { account_id }
import ./team {
  Team, add_setup, admin_with_lists, chrome_ipad, close_and_reopen, edit_fault, explanations_of,
  firefox_mac, lists_of, longer_steps, longer_title, new_team, page_of, post, reply, replying,
  tester, withdraw_reply,
}

with scenarios, test_tabs

fn edit_steps(editor: TestClient) {
  edit_fault(editor, 1, it => Report { ..it, steps: "Sign in twice." })
  wait(2s)
}

// Presses "I don't see the fault", and says whether that was stopped. If it wasn't, it's saved.
fn is_stopped(tab: BrowserTab, watcher: TestClient, number: Int = 1) -> Bool {
  count = page_of(watcher, number).replies.size
  wait(1s)
  tab.click("I don't see the fault")
  is_warned = tab.screen().contains("has changed since")
  expect page_of(watcher, number).replies.size == count + Int(not is_warned)
  is_warned
}

fn end_session(client: TestClient) {
  expect client.post("/_calls/sign_out", "").status() == 204
  wait(1m)
}

test "a tester whose steps were edited meanwhile is stopped once, and shown them" {
  play(() => {
    admin = admin_with_lists()
    editor = admin.open_tab("/faults/{post(admin, "Login loops")}")
    ann = tester("ann", ["Safari, Phone, French"])
    (tab, stale_call) = (ann.open_tab("/"), replying(ann, 1, "Safari, Phone, French", true))
    tab.click("Try #1")
    editor.click("Edit")
    editor.type(css("textarea"), "Sign in twice.")
    editor.click("Save")
    expect editor.has_text(css("hgroup"), "and edited")
    expect ann.send(stale_call) fails e and e.code == "changed_elsewhere"

    expect becomes_true(15s, () => tab.is_visible("Sign in twice."))
    tab.click("I see the fault")
    expect tab.has_text(css("dialog"), "has changed since") and page_of(ann, 1).replies.is_empty()
    tab.click("I see the fault")
    expect page_of(ann, 1).replies.size == 1
  })
}

test "steps that change on the fault's own page stop a reply that's begun afterwards" {
  play(() => {
    admin = admin_with_lists()
    _ = post(admin, "Login loops")
    tab = tester("ann", ["Safari, Phone, French"]).open_tab("/faults/1")
    edit_fault(admin, 1, it => Report { ..it, steps: "Sign in twice." })
    expect becomes_true(15s, () => tab.is_visible("Sign in twice."))
    wait(5m)
    tab.click("Try it on Safari, Phone, French")
    tab.click("I don't see the fault")
    expect page_of(admin, 1).replies.is_empty() and tab.has_text(css("dialog"), "has changed since")
    tab.click("I don't see the fault")
    expect page_of(admin, 1).replies.size == 1
  })
}

test "a reply is stopped once if the steps were edited while its author was signed out" {
  play(() => {
    Team { ann, bo, .. } = new_team()
    (address, opener) = each(("/", "Try #1"), ("/faults/1", "Try it on {chrome_ipad}"))
    tab = bo.open_tab(address)
    tab.click(opener)
    end_session(bo)
    edit_steps(ann)
    sign_in_by_form(tab, "bo", "a-password")
    expect is_stopped(tab, ann) and explanations_of(ann, 1).size == 10
    expect tab.texts(css("dialog .steps")) == ["Sign in twice."]
    expect not is_stopped(tab, ann) and explanations_of(ann, 1).size == 6
  })
}

test "a reply is stopped once if the steps were edited while another save was waiting" {
  play(() => {
    Team { ann, bo, .. } = new_team()
    reply(bo, 1, chrome_ipad, false)
    tab = bo.open_tab("/faults/1")
    tab.set_network(:offline)
    tab.click("Withdraw your reply for {chrome_ipad}")
    tab.click("Withdraw it")
    edit_steps(ann)
    tab.set_network(:ok)
    wait(20s)
    tab.click("Try it on {chrome_ipad}")
    expect is_stopped(tab, ann) and not is_stopped(tab, ann)
  })
}

test "a reply is stopped once, on any setup, after the dialog that had the edit is canceled" {
  play(() => {
    Team { lee, ann, bo, .. } = new_team()
    ann.send(Server.asks.add(1, account_id(lee, "bo"), setup_of(lists_of(bo), firefox_mac)))
    tab = bo.open_tab("/")
    tab.click("Try #1")
    edit_steps(ann)
    tab.click("Cancel")
    tab.click("Try #1 on {firefox_mac}")
    expect is_stopped(tab, ann) and not is_stopped(tab, ann)
    wait(1s)
    tab.click("Try #1")
    expect not is_stopped(tab, ann)
  })
}

test "a reply is stopped once after the page that had the edit is reloaded" {
  play(() => {
    Team { ann, bo, .. } = new_team()
    tab = bo.open_tab("/faults/1")
    edit_steps(ann)
    tab.reload()
    tab.click("Try it on {chrome_ipad}")
    expect is_stopped(tab, ann) and not is_stopped(tab, ann)
  })
}

test "an edit stops no reply to another fault, from a later reader, or from its editor's tab" {
  play(() => {
    Team { ann, bo, cy, .. } = new_team()
    add_setup(ann, firefox_mac)
    add_setup(cy, chrome_ipad)
    _ = post(ann, "Logout hangs")
    (editor, bos_tab) = (ann.open_tab("/faults/1"), bo.open_tab("/faults/2"))
    bos_tab.visit("/faults/1")
    editor.click("Edit")
    editor.type(css("textarea"), "Sign in twice.")
    editor.click("Save")
    bos_tab.visit("/faults/2")
    cys_tab = cy.open_tab("/faults/1")
    for (tab, number, names) in [
      (editor, 1, firefox_mac),
      (bos_tab, 2, firefox_mac),
      (cys_tab, 1, chrome_ipad),
    ] {
      wait(2s)
      tab.click("Try it on {names}")
      expect not is_stopped(tab, ann, number)
    }
  })
}

test "with no edit, neither a reload nor signing in again stops a reply" {
  play(() => {
    Team { ann, bo, .. } = new_team()
    tab = bo.open_tab("/faults/1")
    tab.reload()
    tab.click("Try it on {chrome_ipad}")
    end_session(bo)
    sign_in_by_form(tab, "bo", "a-password")
    expect not is_stopped(tab, ann)
  })
}

test "someone else who signs in on the tab isn't stopped by an edit from before they came" {
  play(() => {
    Team { lee, ann, bo, .. } = new_team()
    add_setup(lee, chrome_ipad)
    tab = bo.open_tab("/faults/1")
    edit_steps(ann)
    tab.click("Sign out")
    sign_in_by_form(tab, "lee", "a-password")
    tab.click("Try #1")
    expect not is_stopped(tab, ann)
  })
}

test "a reply is stopped once, and only once, on a device that can't store anything more" {
  play(() => {
    Team { ann, bo, .. } = new_team()
    (tab, is_full_at_first) = (bo.open_tab("/"), each(false, true))
    tab.set_storage_full(is_full_at_first)
    tab.click("Try #1")
    tab.set_storage_full(true)
    edit_steps(ann)
    tab.click("Cancel")
    tab.click("Try #1")
    expect is_stopped(tab, ann) and not is_stopped(tab, ann)
  })
}

test "an edit that hasn't reached the page stops one reply, even if it has been undone" {
  play(() => {
    Team { ann, bo, .. } = new_team()
    tab = bo.open_tab("/faults/1")
    tab.click("Try it on {chrome_ipad}")
    tab.set_network(:offline)
    make_change(ann, each(:steps, :undone))
    tab.click("I don't see the fault")
    expect not tab.has_text(css("hgroup"), "and edited")
    tab.set_network(:ok)
    expect becomes_true(20s, () => tab.has_text(css("dialog"), "has changed since"))
    expect tab.has_text(css("hgroup"), "and edited") and explanations_of(ann, 1).size == 10
    expect not is_stopped(tab, ann)
  })
}

// ## Whatever happens between reading and answering

// What happens between a tester's reading the steps and their answer.
type Event = title_edited | steps_edited | colleague_replied | tab_hidden | dialog_toggled

// A fault's page always shows the steps. A tester's own page only shows them in the dialog, so
// there it stays open.
test "a reply is stopped once just when the fault was edited after its steps were shown" (
  events: List<Event>,
  is_on_own_page: Bool,
  is_seen: Bool,
) {
  play(() => {
    admin = admin_with_lists()
    number = post(admin, "Login loops")
    bo = tester("bo", ["Chrome, Laptop, English"])
    tab = tester("ann", ["Safari, Phone, French"])
      .open_tab(if is_on_own_page { "/" } else { "/faults/1" })
    opener = if is_on_own_page { "Try #1" } else { "Try it on Safari, Phone, French" }
    if is_on_own_page { tab.click(opener) }

    var is_edited = false, is_open = is_on_own_page
    for event in events[..min(events.size, 5)] {
      match event {
        :title_edited => edit_fault(admin, number, longer_title)
        :steps_edited => edit_fault(admin, number, longer_steps)
        :colleague_replied => {
          if not page_of(bo, number).replies.is_empty() { withdraw_reply(bo, number, 0) }
          reply(bo, number, "Chrome, Laptop, English", false)
        }
        :tab_hidden => tab.hide()
        :dialog_toggled => if not is_on_own_page {
          tab.show()
          wait(2s)
          tab.click(if is_open { "Cancel" } else { opener })
          is_open = not is_open
        }
      }

      if event is :title_edited | :steps_edited { is_edited = true }
      wait(2s)
    }

    tab.show()
    wait(2s)
    if not is_open { tab.click(opener) }
    answer = if is_seen { "I see the fault" } else { "I don't see the fault" }
    tab.click(answer)
    expect tab.screen().contains("has changed since") == is_edited
    if is_edited {
      expect not page_of(bo, number).replies.any(it => it.author == "ann")
      tab.click(answer)
    }

    expect page_of(bo, number).replies.last() is some(saved)
      and (saved.author, saved.trial.is_seen) == ("ann", is_seen)
  })
}

type Change = nothing | title | steps | undone | closed_and_reopened

// What Lee's tab is going through when Ann makes her change.
type Circumstance =
  | watching
  | hidden
  | offline
  | session_ended
  | session_ended_and_reloaded
  | signed_out
  | saving

// What Lee does next, from her reply dialog.
type Move = stay | reopen_dialog | reload | switch_screen | edit_herself | answer

data Round { change: Change, during: Circumstance, then: Move }

type Rounds = List<Round> where 2 <= it.size <= 4

fn make_change(ann: TestClient, change: Change) {
  match change {
    :nothing => {}
    :title => edit_fault(ann, 1, longer_title)
    :steps => edit_fault(ann, 1, longer_steps)
    :undone => {
      first = page_of(ann, 1).subject.report
      make_change(ann, :steps)
      edit_fault(ann, 1, _ => copy first)
    }
    :closed_and_reopened => close_and_reopen(ann, 1)
  }

  wait(2s)
}

// Opens her dialog on this screen, unless it's open already.
fn open_dialog(tab: BrowserTab) {
  wait(2s)
  if tab.count(css(".reply-dialog")) > 0 { return }
  tab.click(if tab.address() == "/" { "Try #1" } else { "Try it on {chrome_ipad}" })
}

fn switch_screen(tab: BrowserTab) {
  tab.click("Cancel")
  tab.click(if tab.address() == "/" { css(".suggestion a") } else { "For you" })
}

fn go_through(tab: BrowserTab, circumstance: Circumstance, meanwhile: fn()) {
  match circumstance {
    :watching => meanwhile()
    :hidden => {
      tab.hide()
      meanwhile()
      tab.show()
    }
    :offline => {
      tab.set_network(:offline)
      meanwhile()
      tab.set_network(:ok)
    }
    :session_ended | :session_ended_and_reloaded => {
      _ = signed_in("lee").send(Server.account.change_password("a-password", "a-password"))
      expect becomes_true(1m, () => tab.is_visible("Your session has ended."))
      meanwhile()
      if circumstance is :session_ended_and_reloaded { tab.reload() }
      sign_in_by_form(tab, "lee", "a-password")
    }
    :signed_out => {
      meanwhile()
      tab.click("Cancel")
      tab.click("Sign out")
      sign_in_by_form(tab, "lee", "a-password")
    }
    :saving => {
      // She withdraws a reply that she sent from elsewhere.
      reply(signed_in("lee"), 1, firefox_mac, false)
      tab.visit("/faults/1")
      tab.set_network(:offline)
      tab.click("Withdraw your reply for {firefox_mac}")
      tab.click("Withdraw it")
      meanwhile()
      tab.set_network(:ok)
      wait(20s)
    }
  }
}

test "a reply is stopped once just when its fault was edited elsewhere since that tab showed it" (
  rounds: Rounds,
  is_on_own_page: Bool,
) {
  set_time_limit(5m)
  play(() => {
    Team { lee, ann, .. } = new_team()
    for names in [chrome_ipad, firefox_mac] { add_setup(lee, names) }
    tab = lee.open_tab(if is_on_own_page { "/" } else { "/faults/1" })
    var is_owed = false
    last = Round { change: :nothing, during: :watching, then: :answer }
    for Round { change, during, then } in rounds + [last] {
      open_dialog(tab)
      go_through(tab, during, () => make_change(ann, change))
      if change is :title | :steps | :undone { is_owed = true }
      open_dialog(tab)
      match then {
        :stay => {}
        :reopen_dialog => tab.click("Cancel")
        :reload => tab.reload()
        :switch_screen => switch_screen(tab)
        :edit_herself => {
          if tab.address() == "/" { switch_screen(tab) } else { tab.click("Cancel") }
          tab.click("Edit")
          tab.type(css("textarea"), "{tab.value(css("textarea"))} Slowly.")
          tab.click("Save")
        }
        :answer => {
          expect is_stopped(tab, ann) == is_owed
          if is_owed {
            expect tab.texts(css("dialog .steps")) == [page_of(ann, 1).subject.report.steps]
            expect not is_stopped(tab, ann)
          }

          is_owed = false
          withdraw_reply(signed_in("lee"), 1, 1)
        }
      }
    }
  })
}
