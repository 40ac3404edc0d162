// Posting a fault, and who may change it.
import tasks
import test_tabs { css }
import server/scenarios { TestClient, becomes_true, kill, start, wait }
import ../share/explanations { on }
import ./account { joined }
import ./board
import ./main { play }
import ./team {
  Delay, admin_with_lists, close_as_fixed, editing_fault, explanations_in, hold_back, longer_title,
  page_of, post, reopening_fault, tester,
}
import ./people { invited }

with scenarios

test "a fault is posted, and a colleague finds it on the board" with test_tabs {
  play(() => {
    (ann, bo) = (joined("ann").open_tab("/faults"), joined("bo"))
    expect ann.is_visible("There are no faults here.")
    _ = post(bo, "Login loops")
    ann.click("Post a fault")
    ann.type("What goes wrong", "Pay button is hidden")
    ann.type(css("textarea"), "Open a payment.")
    ann.click("Post")
    expect ann.address() == "/faults/2"

    tab = bo.open_tab("/faults")
    expect tab.texts(css(".row-link")) == ["#2 Pay button is hidden", "#1 Login loops"]
    tab.type(css("input[type=search]"), "pay")
    expect tab.texts(css(".row-link")) == ["#2 Pay button is hidden"]
    tab.click(css(".row-link"))
    expect tab.texts(css(".steps")) == ["Open a payment."]
    expect tab.has_text(css("hgroup"), "Posted by ann")
  })
}

test "where its poster saw a fault is its first reply" with test_tabs {
  play(() => {
    _ = admin_with_lists()
    tab = tester("ann", ["Chrome, Laptop, English", "Safari, Phone, French"]).open_tab("/post")
    tab.type("What goes wrong", "Pay button is hidden")
    tab.type(css("textarea"), "Open a payment.")
    tab.click("Chrome, Laptop, English")
    tab.click("Safari, Phone, French")
    tab.click("Post")
    expect tab.texts(css(".reply-line")) == ["ann sees it on Safari Phone French"]
    expect explanations_in(tab).size == 7
  })
}

test "nothing is posted if the sighting is on someone else's setup" {
  play(() => {
    (admin, _) = (admin_with_lists(), tester("ann", ["Safari, Phone, French"]))
    posting =
      Server.faults.post(on("Safari, Phone, French"), Report { title: "Loops", steps: "Sign in." })
    expect admin.send(posting) fails e and e.message == "That isn't one of your setups any more."
    expect admin.send(Server.board.rows()).is_empty()
  })
}

test "an address with no fault says so" with test_tabs {
  play(() => {
    expect joined("ann").open_tab("/faults/7").is_visible("There's no fault #7.")
  })
}

test "faults that are posted at once get different numbers" (delays: List<Delay>) {
  play(() => {
    team = ["ann", "bo", "cy"].map(name => joined(name))
    simulate(only: [], () => {
      numbers = tasks.map_index(3, i => {
        hold_back(delays, i)
        post(team[i], "Login loops")
      })

      expect numbers.sorted() == [1, 2, 3]
      expect numbers.map(number => page_of(team[0], number).author) == ["ann", "bo", "cy"]
    })
  })
}

test "a fault is posted once, even if it's sent again after the server is killed" {
  play(() => {
    ann = joined("ann")
    same_call = ann.with_header("idempotency-key", "k1")
    expect post(same_call, "Login loops") == 1
    kill()
    start([])
    expect post(same_call, "Login loops") == 1
    expect ann.send(Server.board.rows()).size == 1
  })
}

test "only its poster or a lead edits, closes or reopens a fault" with test_tabs {
  play(() => {
    (ann, bo, (lead, _)) = (joined("ann"), joined("bo"), invited("lee", :lead))
    number = post(ann, "Login loops")
    tab = bo.open_tab("/faults/{number}")
    expect not tab.is_visible("Edit") and not tab.is_visible("Close")
    tab.visit("/faults/{number}/edit")
    expect tab.is_visible("Only its poster or a lead can change a fault.")

    editing = editing_fault(bo, number, longer_title)
    expect bo.send(editing) fails e and e.kind is :forbidden
    expect close_as_fixed(bo, number) fails e and e.kind is :forbidden
    _ = lead.send(editing)
    close_as_fixed(lead, number)
    reopening = reopening_fault(bo, number)
    expect bo.send(reopening) fails e and e.kind is :forbidden
    ann.send(reopening)
  })
}
