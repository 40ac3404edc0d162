// The example in README.md, step by step, so that it stays true.
import test_tabs { css, open_tab }
import server/scenarios { checkpoint, wait }
import ./account { mailed_code, sign_in_by_form }
import ./main { play }
import ./team { add_setup_by_form, explanations_in }

test "a newcomer narrows a fault down to iOS" with scenarios, test_tabs {
  play(() => {
    own = open_tab("/")
    sign_in_by_form(own, "admin", "a-password")
    own.click("Lists")
    own.click("Start with common settings")
    own.click("My setups")
    add_setup_by_form(own, "Safari, iPhone, French")

    own.click("Faults")
    own.click("Post a fault")
    own.type("What goes wrong", "Login loops")
    own.type(css("textarea"), "Sign in.")
    own.click("Safari, iPhone, French")
    own.click("Post")
    expect own.is_visible("10 explanations remain")
      and own.has_text(css(".verdict"), "80 of 90 have been ruled out.")

    since = checkpoint()
    own.click("People")
    own.type("Their name", "Bo")
    own.type("Their email", "bo@example.com")
    own.click("Invite")
    bos = open_tab("/reset#{mailed_code("bo", since)}", browser: "private")
    bos.type("Password", "another-password")
    bos.click("Set password")
    bos.click("Sign in with it")
    sign_in_by_form(bos, "bo", "another-password")
    bos.click("My setups")
    for names in ["Chrome, iPad, English", "Firefox, Mac, Arabic"] { add_setup_by_form(bos, names) }

    bos.click("For you")
    suggested = css(".suggestion :is(.chips, .split-words)")
    expect bos.texts(suggested) == ["Chrome iPad English", "2 left if seen 8 if not"]
    bos.click("Try #1")
    bos.click("I see the fault")
    expect bos.is_visible("Your reply ruled out 8 explanations, leaving 2.")
    expect bos.texts(suggested) == ["Firefox Mac Arabic", "1 left if seen 1 if not"]
    wait(1s)
    bos.click("Try #1")
    bos.click("I don't see the fault")

    own.click("Faults")
    own.click(css(".row-link"))
    expect own.is_visible("1 explanation remains") and explanations_in(own) == ["iOS"]
    expect own.has_text(css(".verdict"), "89 of 90 have been ruled out.")
  })
}
