// A reply is stopped once if its fault was edited after that tab showed the steps.
import calls { Edit }
import test_tabs { BrowserTab, css }
import server/scenarios { TestClient, wait }
import ./account { joined, sign_in_by_form }
import ./asks
import ./families { add_setup, left, misses, on, sees }
import ./faults { Report }
import ./main { play }
import ./people { id_of }
import ./team { lead_with_common_lists, page_of, post }

with scenarios, test_tabs

const on_ipad = "Chrome, iPad, French"
const on_mac = "Firefox, Mac, Arabic"

// Gives Lee, Ann and Bo. Ann has posted fault 1 and seen it, which leaves 10 explanations.
fn new_team() -> (TestClient, TestClient, TestClient) {
  (lee, ann, bo) = (lead_with_common_lists(), joined("ann"), joined("bo"))
  for names in [on_ipad, on_mac] { add_setup(bo, names) }
  _ = post(ann, "Login loops")
  sees(ann, "Safari, iPhone, French")
  (lee, ann, bo)
}

fn revise(editor: TestClient, number: Int = 1, change: fn(Report) -> Report) {
  report = page_of(editor, number).subject.report
  _ = editor.send(Server.faults.update(number, Edit.of(report, change(report))))
  wait(2s)
}

fn edit_steps(editor: TestClient) {
  revise(editor, it => Report { ..it, steps: "Sign in twice." })
}

// Presses "I don't see the fault", and says whether that was stopped. If it wasn't, it's saved.
fn is_stopped(tab: BrowserTab, watcher: TestClient, number: Int = 1) -> Bool {
  count = page_of(watcher, number).replies.size
  wait(1s)
  tab.click("I don't see the fault")
  is_warned = tab.screen().contains("has changed since")
  expect page_of(watcher, number).replies.size == count + Int(not is_warned)
  is_warned
}

fn end_session(client: TestClient) {
  expect client.post("/_calls/sign_out", "").status() == 204
  wait(1m)
}

test "a reply is stopped once if the steps were edited while its author was signed out" {
  play(() => {
    (_, ann, bo) = new_team()
    (address, opener) = each(("/", "Try #1"), ("/faults/1", "Try it on {on_ipad}"))
    tab = bo.open_tab(address)
    tab.click(opener)
    end_session(bo)
    edit_steps(ann)
    sign_in_by_form(tab, "bo", "a-password")
    expect is_stopped(tab, ann) and left(ann).size == 10
    expect tab.texts(css("dialog .steps")) == ["Sign in twice."]
    expect not is_stopped(tab, ann) and left(ann).size == 6
  })
}

test "a reply is stopped once if the steps were edited while another save was waiting" {
  play(() => {
    (_, ann, bo) = new_team()
    misses(bo, on_ipad)
    tab = bo.open_tab("/faults/1")
    tab.set_network(:offline)
    tab.click("Withdraw your reply for {on_ipad}")
    tab.click("Withdraw it")
    edit_steps(ann)
    tab.set_network(:ok)
    wait(20s)
    tab.click("Try it on {on_ipad}")
    expect is_stopped(tab, ann) and not is_stopped(tab, ann)
  })
}

test "a reply is stopped once, on any setup, after the dialog that had the edit is canceled" {
  play(() => {
    (lee, ann, bo) = new_team()
    ann.send(Server.asks.add(1, id_of(lee, "bo"), on(bo, on_mac)))
    tab = bo.open_tab("/")
    tab.click("Try #1")
    edit_steps(ann)
    tab.click("Cancel")
    tab.click("Try #1 on {on_mac}")
    expect is_stopped(tab, ann) and not is_stopped(tab, ann)
    wait(1s)
    tab.click("Try #1")
    expect not is_stopped(tab, ann)
  })
}

test "a reply is stopped once after the page that had the edit is reloaded" {
  play(() => {
    (_, ann, bo) = new_team()
    tab = bo.open_tab("/faults/1")
    edit_steps(ann)
    tab.reload()
    tab.click("Try it on {on_ipad}")
    expect is_stopped(tab, ann) and not is_stopped(tab, ann)
  })
}

test "an edit stops no reply to another fault, from a later reader, or from its editor's tab" {
  play(() => {
    (_, ann, bo) = new_team()
    cy = joined("cy")
    add_setup(ann, on_mac)
    add_setup(cy, on_ipad)
    _ = post(ann, "Logout hangs")
    (editor, bos_tab) = (ann.open_tab("/faults/1"), bo.open_tab("/faults/2"))
    bos_tab.visit("/faults/1")
    editor.click("Edit")
    editor.type(css("textarea"), "Sign in twice.")
    editor.click("Save")
    bos_tab.visit("/faults/2")
    cys_tab = cy.open_tab("/faults/1")
    for (tab, number, names) in [(editor, 1, on_mac), (bos_tab, 2, on_mac), (cys_tab, 1, on_ipad)] {
      wait(2s)
      tab.click("Try it on {names}")
      expect not is_stopped(tab, ann, number)
    }
  })
}

test "with no edit, neither a reload nor signing in again stops a reply" {
  play(() => {
    (_, ann, bo) = new_team()
    tab = bo.open_tab("/faults/1")
    tab.reload()
    tab.click("Try it on {on_ipad}")
    end_session(bo)
    sign_in_by_form(tab, "bo", "a-password")
    expect not is_stopped(tab, ann)
  })
}
