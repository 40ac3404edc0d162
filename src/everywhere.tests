// The explanation Everywhere, on a fault's page and on the board.
import test_tabs { css }
import server/scenarios
import ./main { play }
import ./team {
  admin_with_lists, board_of, explanations_in, explanations_of, lead_with_common_lists, post, reply,
  tester, withdraw_reply,
}

with scenarios, test_tabs

test "a fault that shows everywhere comes down to Everywhere" {
  play(() => {
    _ = post(lead_with_common_lists(), "Login loops")
    ann = tester("Ann", ["Safari, iPhone, French"])
    bo = tester("Bo", ["Chrome, Windows PC, English"])
    cy = tester("Cy", ["Firefox, Mac, Arabic"])
    expect explanations_of(ann, 1).size == 90
    reply(ann, 1, "Safari, iPhone, French", true)
    expect explanations_in(ann.open_tab("/faults/1")) == [
      "Everywhere", "Safari", "iPhone", "iOS", "French", "Safari + iPhone", "Safari + iOS",
      "Safari + French", "iPhone + French", "iOS + French",
    ]
    reply(bo, 1, "Chrome, Windows PC, English", true)
    expect board_of(ann) == ["Down to one", "Everywhere"]
    reply(cy, 1, "Firefox, Mac, Arabic", false)
    expect board_of(ann) == ["Nothing fits", "None"]
    withdraw_reply(cy, 1, 2)
    expect explanations_of(ann, 1) == ["Everywhere"]
  })
}

test "a fault that shows everywhere is asked about until that's all that's left" {
  play(() => {
    number = post(admin_with_lists(), "Login loops")
    ann = tester("ann", [
      "Safari, Phone, French",
      "Chrome, Laptop, French",
      "Chrome, Laptop, English",
    ])
    for setup in ["Safari, Phone, French", "Chrome, Laptop, French"] {
      reply(ann, number, setup, true)
    }

    tab = ann.open_tab("/faults/{number}")
    expect explanations_in(tab) == ["Everywhere", "French"]
    tab.click("Try it on Chrome, Laptop, English")
    tab.click("I see the fault")
    expect explanations_in(tab) == ["Everywhere"]
    expect tab.is_visible(
      "23 of 24 have been ruled out. By the replies so far, it shows on every setup."
    )
    tab.visit("/faults")
    expect tab.texts(css(".progress")) == ["Down to one"]
      and tab.texts(css(".left")) == ["Everywhere"]
  })
}

test "with empty lists, Everywhere is the only explanation, but isn't shown as the answer" {
  play(() => {
    ann = tester("ann", [])
    tab = ann.open_tab("/faults/{post(ann, "Login loops")}")
    expect explanations_in(tab) == ["Everywhere"] and tab.count(css(".solved")) == 0
    expect tab.is_visible("The lists are empty, so there are no settings to blame yet.")
    tab.visit("/faults")
    expect tab.texts(css(".progress")) == ["Not seen yet"]
  })
}
