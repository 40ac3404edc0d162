import tasks
import test_tabs { css }
import server/scenarios { kill, start }
import ../share/explanations { on }
import ./account { joined }
import ./board
import ./main { play }
import ./team { admin_with_lists, explanations_in, post, tester }

with scenarios

test "a fault is posted, and a colleague finds it on the board" with test_tabs {
  play(() => {
    (ann, bo) = (joined("ann").open_tab("/faults"), joined("bo"))
    expect ann.is_visible("There are no faults here.")
    _ = post(bo, "Login loops")
    ann.click("Post a fault")
    ann.type("What goes wrong", "Pay button is hidden")
    ann.type(css("textarea"), "Open a payment.")
    ann.click("Post")
    expect ann.address() == "/faults/2"

    tab = bo.open_tab("/faults")
    expect tab.texts(css(".row-link")) == ["#2 Pay button is hidden", "#1 Login loops"]
    tab.type(css("input[type=search]"), "pay")
    expect tab.texts(css(".row-link")) == ["#2 Pay button is hidden"]
    tab.click(css(".row-link"))
    expect tab.texts(css(".steps")) == ["Open a payment."]
    expect tab.has_text(css("hgroup"), "Posted by ann")
  })
}

test "where its poster saw a fault is its first reply" with test_tabs {
  play(() => {
    _ = admin_with_lists()
    tab = tester("ann", ["Chrome Laptop English", "Safari Phone French"]).open_tab("/post")
    tab.type("What goes wrong", "Pay button is hidden")
    tab.type(css("textarea"), "Open a payment.")
    tab.click("Chrome, Laptop, English")
    tab.click("Safari, Phone, French")
    tab.click("Post")
    expect tab.texts(css(".reply-line")) == ["ann sees it on Safari Phone French"]
    expect explanations_in(tab).size == 6
  })
}

test "nothing is posted if the sighting is on someone else's setup" {
  play(() => {
    (admin, _) = (admin_with_lists(), tester("ann", ["Safari Phone French"]))
    posting =
      Server.faults.post(on("Safari Phone French"), Report { title: "Loops", steps: "Sign in." })
    expect admin.send(posting) fails e and e.message == "That isn't one of your setups any more."
    expect admin.send(Server.board.rows()).is_empty()
  })
}

test "a blank title is explained, and the steps that were typed stay" with test_tabs {
  play(() => {
    tab = joined("ann").open_tab("/post")
    tab.type("What goes wrong", " ")
    tab.type(css("textarea"), "Open a payment.")
    tab.click("Post")
    expect tab.is_visible("Say what goes wrong, in up to 120 characters.")
    expect tab.value(css("textarea")) == "Open a payment."
  })
}

test "an address with no fault says so" with test_tabs {
  play(() => {
    expect joined("ann").open_tab("/faults/7").is_visible("There's no fault #7.")
  })
}

test "faults that are posted at once get different numbers" {
  play(() => {
    team = ["ann", "bo", "cy"].map(name => joined(name))
    simulate(only: [], () => {
      expect tasks.map_index(3, i => post(team[i], "Login loops")).sorted() == [1, 2, 3]
    })
  })
}

test "a fault is posted once, even if it's sent again after the server is killed" {
  play(() => {
    ann = joined("ann")
    same_call = ann.with_header("idempotency-key", "k1")
    expect post(same_call, "Login loops") == 1
    kill()
    start([])
    expect post(same_call, "Login loops") == 1
    expect ann.send(Server.board.rows()).size == 1
  })
}
