// How long each text may be, in characters and not in bytes.
import test_tabs { BrowserTab, css }
import server/scenarios
import ./main { play }
import ./team { add_setup, chrome_ipad, lists_of, new_team, page_of }
import ./people

table Field | address: Str | limit: Int | refusal: Str {
  title     | "/post"      | 120        | "Say what goes wrong, in up to 120 characters."
  steps     | "/post"      | 4_000      | "Give the steps, in up to 4,000 characters."
  note      | "/"          | 500        | "Keep the note to 500 characters."
  language  | "/lists"     | 30         | "Enter a name of up to 30 characters."
  person    | "/people"    | 100        | "Enter a name of up to 100 characters."
}

fn send(tab: BrowserTab, field: Field, text: Str) {
  match field {
    :title | :steps => {
      tab.type("What goes wrong", if field is :title { text } else { "Logout hangs" })
      tab.type(css("textarea"), if field is :steps { text } else { "Sign out." })
      tab.click("Post")
    }
    :note => {
      tab.type(css("textarea"), text)
      tab.click("I see the fault")
    }
    :language => {
      tab.type("New language", text)
      tab.click("Add language")
    }
    :person => {
      tab.type("Their name", text)
      tab.type("Their email", "una@example.com")
      tab.click("Invite")
    }
  }
}

test "each text is saved at its longest, and refused with one more" with scenarios, test_tabs {
  field = Field.all[each(0..5)]
  play(() => {
    lee = new_team().lee
    add_setup(lee, chrome_ipad)
    (tab, longest) = (lee.open_tab(field.address), "é".repeat(field.limit))
    if field is :note { tab.click("Try #1") }
    send(tab, field, "{longest}é")
    expect tab.is_visible(field.refusal)
    send(tab, field, longest)
    saved = match field {
      :title => page_of(lee, 2).subject.report.title
      :steps => page_of(lee, 2).subject.report.steps
      :note => page_of(lee, 1).replies[1].note
      :language => lists_of(lee).settings.last()?.name else ""
      :person => lee.send(Server.people.list()).last()?.name else ""
    }

    expect saved == longest
  })
}
