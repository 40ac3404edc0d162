// What the Post form keeps while its poster is away from it.
import test_tabs { BrowserTab, css }
import server/scenarios
import ./main { play }
import ./team { admin_with_lists, tester }

with scenarios

const no_setup = "Not on a setup of mine, as when a customer reported it"

fn begin_post(tab: BrowserTab) {
  tab.type("What goes wrong", "Pay button is hidden")
  tab.type(css("textarea"), "Open a payment.\nScroll down.")
}

fn has_the_text(tab: BrowserTab) -> Bool {
  (tab.value("What goes wrong"), tab.value(css("textarea")))
    == ("Pay button is hidden", "Open a payment.\nScroll down.")
}

// Adds a setup such as "Safari, Phone, French", under My setups.
fn add_setup(tab: BrowserTab, label: Str) {
  for i, name in label.split_text(", ").list() {
    tab.type(["Browser", "Device", "Language"][i], name)
  }

  tab.click("Add setup")
}

test "the text and the tick are still there after a change to My setups" with test_tabs {
  is_removed = each(false, true)
  play(() => {
    _ = admin_with_lists()
    tab = tester("Ann", ["Safari Phone French"]).open_tab("/post")
    begin_post(tab)
    tab.click("Safari, Phone, French")
    tab.click("My setups")
    add_setup(tab, "Chrome, Laptop, English")
    if is_removed { tab.click("Remove Safari, Phone, French") }
    tab.back()
    expect has_the_text(tab)
    expect tab.is_checked(if is_removed { no_setup } else { "Safari, Phone, French" })

    tab.click("Post")
    expect tab.texts(css(".reply-line")).join("")
      == if is_removed { "" } else { "Ann sees it on Safari Phone French" }
  })
}
