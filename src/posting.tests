// What the Post form keeps through a refusal or a reload, and while its poster is away from it.
import test_tabs { BrowserTab, css }
import server/scenarios { wait }
import ../share/explanations { on }
import ./account { joined, sign_in_by_form }
import ./main { play }
import ./setups
import ./team { add_setup_by_form, admin_with_lists, page_of, tester }

with scenarios

const no_setup = "Not on a setup of mine, as when a customer reported it"

fn begin_post(tab: BrowserTab) {
  tab.type("What goes wrong", "Pay button is hidden")
  tab.type(css("textarea"), "Open a payment.\nScroll down.")
}

fn has_the_text(tab: BrowserTab) -> Bool {
  (tab.value("What goes wrong"), tab.value(css("textarea")))
    == ("Pay button is hidden", "Open a payment.\nScroll down.")
}

test "after a reload, the sighting that's posted is the one that's ticked" with test_tabs {
  play(() => {
    _ = admin_with_lists()
    tab = tester("ann", ["Chrome, Laptop, English", "Safari, Phone, French"]).open_tab("/post")
    tab.type("What goes wrong", "Pay button is hidden")
    tab.type(css("textarea"), "Open a payment.")
    tab.click("Safari, Phone, French")
    tab.reload()
    expect tab.value("What goes wrong") == "Pay button is hidden"
    expect tab.is_checked("Safari, Phone, French")
    tab.click("Post")
    expect tab.texts(css(".reply-line")) == ["ann sees it on Safari Phone French"]
  })
}

test "a blank title is explained, and the steps that were typed stay" with test_tabs {
  play(() => {
    tab = joined("ann").open_tab("/post")
    tab.type("What goes wrong", " ")
    tab.type(css("textarea"), "Open a payment.")
    tab.click("Post")
    expect tab.is_visible("Say what goes wrong, in up to 120 characters.")
    expect tab.value(css("textarea")) == "Open a payment."
  })
}

test "the text and the tick are still there after a change to My setups" with test_tabs {
  is_removed = each(false, true)
  play(() => {
    _ = admin_with_lists()
    tab = tester("Ann", ["Safari, Phone, French"]).open_tab("/post")
    begin_post(tab)
    tab.click("Safari, Phone, French")
    tab.click("My setups")
    add_setup_by_form(tab, "Chrome, Laptop, English")
    if is_removed { tab.click("Remove Safari, Phone, French") }
    tab.back()
    expect has_the_text(tab)
    expect tab.is_checked(if is_removed { no_setup } else { "Safari, Phone, French" })

    tab.click("Post")
    expect tab.texts(css(".reply-line")).join("")
      == if is_removed { "" } else { "Ann sees it on Safari Phone French" }
  })
}

const choices: List<Text> = [
  "Chrome, Laptop, English",
  "Safari, Phone, French",
  "Firefox, Phone, English",
]

type Choice = Int where 0 <= it <= 2

fn label_of(choice: Choice?) -> Text { choices[choice else return Text(no_setup)] }

// With `never_left`, the setups are changed from another device.
type Return = back | link | reload_and_back | never_left

// She ticks a setup, if `tick` is one of hers. Then she adds or removes one, and returns.
data Trip { tick: Choice?, toggled: Choice, way_back: Return }

test "the form is as it was left, less a setup that has gone, and that's what is posted" (
  trips: [Trip; 3],
) with test_tabs {
  set_time_limit(5m)
  play(() => {
    _ = admin_with_lists()
    ann = tester("Ann", choices[..2].map(it => it[..]))
    tab = ann.open_tab("/post")
    begin_post(tab)
    var has = [true, true, false], ticked: Choice? = none
    for trip in trips {
      if trip.tick is some(choice) and has[choice] {
        tab.click(label_of(choice))
        ticked = choice
      }

      if trip.way_back is not :never_left { tab.click("My setups") }
      setup = on(choices[trip.toggled])
      ann.send(
        if has[trip.toggled] { Server.setups.remove(setup) } else { Server.setups.add(setup) }
      )
      has[trip.toggled] = not has[trip.toggled]
      if ticked == trip.toggled { ticked = none }
      wait(2s)

      match trip.way_back {
        :back => tab.back()
        :link => {
          tab.click("Faults")
          tab.click("Post a fault")
        }
        :reload_and_back => {
          tab.reload()
          tab.back()
        }
        :never_left => {}
      }

      expect has_the_text(tab) and tab.is_checked(label_of(ticked))
    }

    tab.click("Post")
    page = page_of(ann, 1)
    expect page.subject.report.steps == "Open a payment.\nScroll down."
    expect page.replies.first()?.trial.setup == ticked.map(it => on(choices[it]))
  })
}

test "the form starts afresh after it's posted or canceled, and after a sign-out" with test_tabs {
  button = each("Post", "Cancel", "Sign out")
  play(() => {
    _ = admin_with_lists()
    tab = tester("Ann", ["Safari, Phone, French"]).open_tab("/post")
    begin_post(tab)
    tab.click("Safari, Phone, French")
    wait(5s)
    tab.click(button)
    if button == "Sign out" { sign_in_by_form(tab, "ann", "a-password") }
    tab.visit("/post")
    expect tab.value("What goes wrong") == "" and tab.is_checked(no_setup)
    expect not tab.screen().contains("Pay button")
  })
}

test "a tick that's been taken back or discarded isn't posted" with test_tabs {
  is_discarded = each(false, true)
  play(() => {
    _ = admin_with_lists()
    ann = tester("Ann", ["Safari, Phone, French"])
    tab = ann.open_tab("/post")
    begin_post(tab)
    tab.click("Safari, Phone, French")
    if not is_discarded { tab.click(no_setup) }
    tab.click("My setups")
    tab.back()
    if is_discarded {
      tab.click("Discard")
      expect tab.value("What goes wrong") == ""
      begin_post(tab)
    }

    expect has_the_text(tab) and tab.is_checked(no_setup)
    tab.click("Post")
    expect page_of(ann, 1).replies.is_empty()
  })
}

test "the form outlasts a session that ends by itself" with test_tabs {
  play(() => {
    ann = joined("Ann")
    tab = ann.open_tab("/post")
    begin_post(tab)
    expect ann.post("/_calls/sign_out", "").status() == 204
    wait(40s)
    tab.reload()
    sign_in_by_form(tab, "ann", "a-password")
    expect has_the_text(tab)
  })
}

test "a post that may have been saved doesn't come back as if it hadn't been" with test_tabs {
  play(() => {
    tab = joined("Ann").open_tab("/post")
    begin_post(tab)
    tab.set_network(:lost_reply(50))
    tab.click("Post")
    tab.set_network(:ok)
    tab.reload()
    expect tab.value("What goes wrong") == ""
      and tab.screen().contains("may already have been saved")
  })
}
