// Which replies are marked as having come before a fault's last edit.
import calls { Seen }
import test_tabs { BrowserTab, css }
import server/scenarios { TestClient }
import ../share/explanations { on }
import ./faults { Report, close_as_fixed }
import ./main { play }
import ./team { admin_with_lists, explanations_in, page_of, reply, tester }

with scenarios

// Says which of the log's replies are marked.
fn marks_in(tab: BrowserTab) -> List<Bool> {
  tab.texts(css(".reply")).map(text => text.contains("Before the last edit"))
}

fn close_and_reopen(poster: TestClient) {
  close_as_fixed(poster, 1)
  poster.send(Server.faults.reopen(Seen.of(page_of(poster, 1).version)))
}

test "replies from before the last edit are marked, and still count" with test_tabs {
  play(() => {
    _ = admin_with_lists()
    ann = tester("Ann", ["Safari Phone French"])
    bo = tester("Bo", ["Chrome Phone French", "Safari Laptop French"])
    report = Report { title: "Login loops", steps: "Sign in." }
    _ = ann.send(Server.faults.post(on("Safari Phone French"), report))
    reply(bo, 1, "Chrome Phone French", false)
    tab = ann.open_tab("/faults/1")
    left = explanations_in(tab)
    expect left.size == 3 and marks_in(tab) == [false, false]

    tab.click("Edit")
    tab.type(css("textarea"), "Sign in twice.")
    tab.click("Save")
    expect explanations_in(tab) == left
    reply(bo, 1, "Safari Laptop French", false)
    tab.reload()
    expect explanations_in(tab) == ["Safari + Phone"]
    expect marks_in(tab) == [true, true, false]

    tab.click("Edit")
    tab.click("Save")
    close_and_reopen(ann)
    tab.reload()
    expect marks_in(tab) == [true, true, false]
  })
}
