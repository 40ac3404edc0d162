// Asking a colleague to try a fault, starting from the common lists.
import calls { ExportCall, Seen }
import tasks
import test_tabs { BrowserTab, css }
import server/scenarios { TestClient, becomes_true, checkpoint, kill, start, wait }
import ../share/settings { setup_of }
import ./account { signed_in }
import ./main { play }
import ./people { account_id, invited }
import ./suggestions
import ./team {
  Delay, Team, add_setup, chrome_ipad, close_and_reopen, close_as_fixed, closing_fault,
  explanations_of, firefox_mac, hold_back, lists_of, new_team, page_of, post_seen, remove_setup,
  reply, safari_iphone, withdraw_reply,
}

with scenarios

const safari_mac = "Safari, Mac, English"
const anns_ask = "Ann: #1 on Firefox, Mac, Arabic"

// Cy has a setup too, so there are two colleagues to ask.
fn team_to_ask() -> Team {
  team = new_team()
  add_setup(team.cy, safari_mac)
  team
}

fn Team.asking(self, colleague: Str, names: Str, number: Int = 1) -> ExportCall<()> {
  Server.asks.add(number, account_id(@lee, colleague), setup_of(lists_of(@lee), names))
}

// Ann has also asked Bo to try Firefox, Mac, Arabic.
fn team_with_an_ask() -> Team {
  team = team_to_ask()
  team.ann.send(team.asking("bo", firefox_mac))
  team
}

fn asks_of(reader: TestClient) -> List<Text> {
  all = lists_of(reader)
  reader.send(Server.asks.mine())
    .map(it => "{it.asker}: #{it.number} on {all.describe(it.setup.ids())}")
}

test "an ask reaches just that colleague, sends no mail, and survives a restart" {
  play(() => {
    team = team_to_ask()
    (suggested, since) = (team.bo.send(Server.suggestions.mine()), checkpoint())
    team.ann.send(team.asking("bo", firefox_mac))
    wait(1h)
    expect since.outgoing_calls("").is_empty()
    for _ in 0..2 {
      expect asks_of(team.bo) == [anns_ask] and asks_of(team.cy) == [] and asks_of(team.ann) == []
      expect team.bo.send(Server.suggestions.mine()) == suggested
        and explanations_of(team.ann, 1).size == 10
      kill()
      start([])
    }
  })
}

test "asking again changes nothing, and the oldest ask is first" {
  play(() => {
    team = team_with_an_ask()
    team.lee.send(team.asking("bo", firefox_mac))
    expect asks_of(team.bo) == [anns_ask]
    team.lee.send(team.asking("bo", chrome_ipad))
    team.ann.send(team.asking("bo", firefox_mac))
    expect asks_of(team.bo) == [anns_ask, "Lee: #1 on Chrome, iPad, French"]
  })
}

test "two people who ask at once make one ask" (delays: List<Delay>) {
  play(() => {
    team = team_with_an_ask()
    asking = team.asking("cy", safari_mac)
    _ = simulate(only: [], () => tasks.map([0, 1], caller => {
      hold_back(delays, caller)
      if caller == 0 { team.ann.send(asking) } else { team.lee.send(asking) }
    }))

    expect asks_of(team.cy) is [only]
      and ["Ann: #1 on {safari_mac}", "Lee: #1 on {safari_mac}"].has(only)
  })
}

test "an ask that isn't allowed is refused with the reason" {
  play(() => {
    team = team_with_an_ask()
    expect team.cy.send(team.asking("bo", chrome_ipad)) fails e
      and (e.kind, e.message)
        == (:forbidden, "Only its poster or a lead can ask someone to try a fault.")
    expect team.ann.send(team.asking("bo", safari_mac)) fails e
      and e.message == "They haven't got that setup."
    expect team.ann.send(
      Server.asks.add(1, "nobody", setup_of(lists_of(team.ann), safari_mac))
    ) fails e and e.message == "They haven't got that setup."
    expect team.lee.send(team.asking("bo", chrome_ipad, number: 2)) fails e and e.kind is :not_found
    add_setup(team.lee, safari_mac)
    expect team.lee.send(team.asking("lee", safari_mac)) fails e
      and e.message == "You can't ask yourself."
    team.lee.send(Server.people.set_disabled(account_id(team.lee, "cy"), true))
    expect team.ann.send(team.asking("cy", safari_mac)) fails e
      and e.message == "They've left the team."
    expect asks_of(team.bo) == [anns_ask] and asks_of(team.lee) == []
    close_as_fixed(team.ann, 1)
    expect team.ann.send(team.asking("bo", firefox_mac)) fails e
      and e.message == "This fault has been closed, so nobody can be asked to try it."
  })
}

test "nobody is asked by a colleague to try a setup on which all the explanations agree" {
  play(() => {
    team = team_with_an_ask()
    team.lee.send(team.asking("bo", chrome_ipad))
    both = asks_of(team.bo)

    // Either answer settles that setup, and so does any other that rules out Everywhere.
    (names, is_seen) =
      each((firefox_mac, true), (firefox_mac, false), ("Edge, Mac, Spanish", false))
    add_setup(team.cy, names)
    reply(team.cy, 1, names, is_seen)
    expect asks_of(team.bo) == if is_seen { both[..0] } else { both[1..] }
    add_setup(team.ann, firefox_mac)
    expect team.lee.send(team.asking("ann", firefox_mac)) fails e
      and e.message == "Trying that setup wouldn't tell the remaining explanations apart."
    withdraw_reply(team.cy, 1, 1)
    expect asks_of(team.bo) == both and asks_of(team.ann) == []
  })
}

test "an ask stays when its asker is renamed or leaves, and while its colleague is disabled" {
  play(() => {
    team = team_with_an_ask()
    (ann_id, bo_id) = (account_id(team.lee, "ann"), account_id(team.lee, "bo"))
    _ = team.lee.send(Server.people.correct_name(ann_id, calls.Edit.of("Ann", "Anne")))
    for id in [ann_id, bo_id] { team.lee.send(Server.people.set_disabled(id, true)) }
    team.lee.send(Server.people.set_disabled(bo_id, false))
    expect asks_of(signed_in("bo")) == ["Anne: #1 on {firefox_mac}"]
  })
}

test "a lead who is made a tester can ask no more, and their ask stays" with test_tabs {
  play(() => {
    team = new_team()
    team.lee.send(team.asking("bo", firefox_mac))
    signed_in("admin").send(Server.people.set_role(account_id(team.lee, "lee"), :tester))
    expect asks_in(team.bo.open_tab("/")) == [anns_row.replace("Ann", "Lee")]
    expect helpers_in(team.lee.open_tab("/faults/1"))
      == ["Bo Chrome iPad French 4", "Bo Asked by Lee Firefox Mac Arabic 1"]
  })
}

// ## Ending an ask

fn declining_first(colleague: TestClient) -> ExportCall<()> {
  Server.asks.decline(colleague.send(Server.asks.mine())[0].id)
}

fn remove_and_add(owner: TestClient, names: Str) {
  remove_setup(owner, names)
  add_setup(owner, names)
}

test "only the person who was asked can decline" {
  play(() => {
    team = team_with_an_ask()
    declining = declining_first(team.bo)
    for other in [team.ann, team.lee, team.cy, signed_in("admin")] {
      expect other.send(declining) fails e
        and (e.kind, e.message) == (:forbidden, "Only the person who was asked can decline.")
    }

    expect asks_of(team.bo) == [anns_ask]
    team.bo.send(declining)
    expect asks_of(team.bo) == []
  })
}

test "declining an ask that has gone doesn't end a newer one" {
  play(() => {
    team = team_with_an_ask()
    declining = declining_first(team.bo)
    team.bo.send(declining)
    team.lee.send(team.asking("bo", firefox_mac))
    team.bo.send(declining)
    expect asks_of(team.bo) == ["Lee: #1 on {firefox_mac}"]
  })
}

test "closing the fault or removing the setup ends an ask for good, even one that's answered" {
  is_answered = each(false, true)
  play(() => {
    team = team_with_an_ask()
    if is_answered { reply(team.bo, 1, firefox_mac, false) }
    close_and_reopen(team.ann, 1)
    if is_answered { withdraw_reply(team.bo, 1, 1) }
    expect asks_of(team.bo) == []

    team.ann.send(team.asking("bo", firefox_mac))
    expect asks_of(team.bo) == [anns_ask]
    if is_answered { reply(team.bo, 1, firefox_mac, false) }
    remove_and_add(team.bo, firefox_mac)
    if is_answered { withdraw_reply(team.bo, 1, 1) }
    expect asks_of(team.bo) == []
  })
}

test "that leaves the asks about other faults, other setups and other people" {
  play(() => {
    team = team_with_an_ask()
    _ = post_seen(team.ann, "Logout hangs", safari_iphone)
    add_setup(team.cy, firefox_mac)
    for (colleague, names) in [("bo", firefox_mac), ("bo", chrome_ipad), ("cy", firefox_mac)] {
      team.ann.send(team.asking(colleague, names, number: 2))
    }

    // A closing that's stopped ends nothing.
    stopped = closing_fault(team.ann, 1, :not_reproduced)
    expect team.ann.send(stopped) is :stopped(_) and asks_of(team.bo).size == 3
    close_and_reopen(team.ann, 1)
    expect asks_of(team.bo) == ["Ann: #2 on {firefox_mac}", "Ann: #2 on {chrome_ipad}"]
    remove_and_add(team.bo, firefox_mac)
    expect asks_of(team.bo) == ["Ann: #2 on {chrome_ipad}"]
      and asks_of(team.cy) == ["Ann: #2 on {firefox_mac}"]
  })
}

// ## The "For you" page

const anns_row = "#1 Login loops Asked by Ann On your Firefox Mac Arabic Try it Decline"

fn asks_in(tab: BrowserTab) -> List<Text> { tab.texts(css(".asks li")) }
fn has_box(tab: BrowserTab) -> Bool { tab.count(css(".asks")) > 0 }

fn suggestions_in(tab: BrowserTab) -> List<Text> {
  tab.texts(css(".suggestion h2, .suggestion .chips, .suggestion .split-words"))
}

const bos_suggestion: List<Text> = [
  "#1 Login loops",
  "Chrome iPad French",
  "4 left if seen 6 if not",
]

test "asks arrive in a box of their own, oldest first, and the suggestion stays" with test_tabs {
  play(() => {
    team = team_to_ask()
    tab = team.bo.open_tab("/")
    expect not has_box(tab) and suggestions_in(tab) == bos_suggestion
    team.ann.send(team.asking("bo", firefox_mac))
    expect becomes_true(15s, () => asks_in(tab) == [anns_row])
    team.lee.send(team.asking("bo", chrome_ipad))
    kill()
    start([])
    tab.reload()
    expect asks_in(tab)
      == [anns_row, "#1 Login loops Asked by Lee On your Chrome iPad French Try it Decline"]
    expect suggestions_in(tab) == bos_suggestion and not has_box(team.cy.open_tab("/"))
  })
}

test "an ask waits for a reply on its own setup, and a withdrawal puts it back" with test_tabs {
  play(() => {
    team = team_with_an_ask()
    reply(team.bo, 1, chrome_ipad, true)
    tab = team.bo.open_tab("/")
    expect explanations_of(team.bo, 1).size == 4 and asks_in(tab) == [anns_row]
    tab.click("Try #1 on {firefox_mac}")
    expect tab.texts(css(".reply-dialog .chips")) == ["Firefox Mac Arabic"]
    tab.click("I don't see the fault")
    expect explanations_of(team.bo, 1).size == 3 and not has_box(tab)
    withdraw_reply(team.bo, 1, 2)
    expect becomes_true(15s, () => asks_in(tab) == [anns_row])
  })
}

test "Decline takes the box away, and leaves the suggestion" with test_tabs {
  play(() => {
    team = team_with_an_ask()
    tab = team.bo.open_tab("/")
    tab.click("Decline #1 on {firefox_mac}")
    expect not has_box(tab) and suggestions_in(tab) == bos_suggestion
    team.lee.send(team.asking("bo", firefox_mac))
    expect becomes_true(15s, () => asks_in(tab) == [anns_row.replace("Ann", "Lee")])
  })
}

test "an ask reaches someone whose 20 suggestions leave its fault out" with test_tabs {
  play(() => {
    team = team_to_ask()
    add_setup(team.lee, "Safari, Mac, French")
    for _ in 0..20 {
      _ = post_seen(team.lee, "Logout hangs", "Safari, Mac, French")
    }

    suggested = List.filled_by(20, i => i + 2).flat_map(number => [
      "#{number} Logout hangs",
      "Safari Mac English",
      "4 left if seen 3 if not",
    ])
    expect suggestions_in(team.cy.open_tab("/")) == suggested
    team.ann.send(team.asking("cy", safari_mac))
    tab = team.cy.open_tab("/")
    expect asks_in(tab) == ["#1 Login loops Asked by Ann On your Safari Mac English Try it Decline"]
    expect suggestions_in(tab) == suggested
  })
}

// ## A fault's page

fn helpers_in(tab: BrowserTab) -> List<Text> {
  tab.texts(css(".next-trials li")).map(it => it.cut_text(" left if seen").0)
}

test "its poster and leads can ask each colleague, and everyone sees who has" with test_tabs {
  play(() => {
    team = team_to_ask()
    add_setup(team.lee, firefox_mac)
    expect helpers_in(team.cy.open_tab("/faults/1"))
      == ["Bo Chrome iPad French 4", "Cy Safari Mac English 2", "Bo, Lee Firefox Mac Arabic 1"]
    tab = team.ann.open_tab("/faults/1")
    expect helpers_in(tab)[2] == "Bo Ask Lee Ask Firefox Mac Arabic 1"
    tab.click("Ask Bo to try {firefox_mac}")
    expect asks_of(team.bo) == [anns_ask] and asks_of(team.lee) == []
    expect helpers_in(tab) == [
      "Bo Ask Chrome iPad French 4",
      "Cy Ask Safari Mac English 2",
      "Bo Asked by Ann Lee Ask Firefox Mac Arabic 1",
    ]

    kill()
    start([])
    asked = "Bo Asked by Ann Lee Firefox Mac Arabic 1"
    expect helpers_in(team.cy.open_tab("/faults/1"))
      == ["Bo Chrome iPad French 4", "Cy Safari Mac English 2", asked]
    expect helpers_in(team.lee.open_tab("/faults/1"))
      == ["Bo Ask Chrome iPad French 4", "Cy Ask Safari Mac English 2", asked]
    expect helpers_in(signed_in("admin").open_tab("/faults/1"))
      == helpers_in(team.ann.open_tab("/faults/1"))
  })
}

test "the button comes back when they decline, and is only gone for that fault" with test_tabs {
  play(() => {
    team = team_with_an_ask()
    _ = post_seen(team.ann, "Logout hangs", safari_iphone)
    button = "Ask Bo to try {firefox_mac}"
    tab = team.ann.open_tab("/faults/1")
    expect not tab.is_visible(button) and team.ann.open_tab("/faults/2").is_visible(button)
    team.bo.send(declining_first(team.bo))
    expect becomes_true(15s, () => tab.is_visible(button))
    team.lee.open_tab("/faults/1").click(button)
    expect becomes_true(15s, () => tab.is_visible("Asked by Lee"))
  })
}

test "an ask waits even if its setup drops out of the fault's four" {
  play(() => {
    team = team_with_an_ask()
    for names in ["Safari, iPad, English", "Edge, iPhone, French"] { add_setup(team.cy, names) }
    listed = page_of(team.ann, 1).next_trials.map(it => it.split.setup)
    expect listed.size == 4 and not listed.has(setup_of(lists_of(team.ann), firefox_mac))
    expect asks_of(team.bo) == [anns_ask]
  })
}

test "a page that hasn't caught up says why an ask is refused" with test_tabs {
  play(() => {
    team = team_to_ask()
    tab = team.ann.open_tab("/faults/1")
    tab.set_network(:late_request(5s))
    tab.click("Ask Bo to try {firefox_mac}")
    remove_setup(team.bo, firefox_mac)
    expect becomes_true(30s, () => tab.screen().contains("They haven't got that setup."))
    wait(10s)  // for the request that was held up
    add_setup(team.bo, firefox_mac)
    expect asks_of(team.bo) == []
  })
}
