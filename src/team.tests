// The helpers that scenes share. Each takes a fault by its number, and a setup as the page writes
// it, as in "Safari, iPhone, French". One whose name ends in -ing only makes a call, from what
// `reader` sees now, so that a scene can send it later or as someone else.
import calls { Edit, ExportCall, Seen }
import test_tabs { BrowserTab, css }
import server/scenarios { TestClient, wait }
import ../share/explanations { sample_lists }
import ../share/settings { Group, Kind, Lists, id_of, setup_of }
import ./account { joined, signed_in }
import ./fault_page { FaultPage }
import ./faults { Closing, Outcome, Report }
import ./groups { GroupDetails }
import ./lists { SettingName }
import ./people { invited }
import ./replies { Effect }
import ./setups

// ## Starting a scene

// Fills the lists, and returns the admin who did that. The server numbers settings from 1, so they
// get the ids that they have in `sample_lists`.
pub fn admin_with_lists() -> TestClient {
  admin = signed_in("admin")
  for setting in sample_lists.settings { admin.send(Server.lists.add(setting.kind, setting.name)) }
  admin
}

pub fn lead_with_common_lists() -> TestClient {
  (lee, _) = invited("Lee", :lead)
  lee.send(Server.lists.add_common())
  lee
}

// Returns a new tester who has these setups.
pub fn tester(name: Str, own: [Str]) -> TestClient {
  client = joined(name)
  for names in own { add_setup(client, names) }
  client
}

pub const safari_iphone = "Safari, iPhone, French"
pub const chrome_ipad = "Chrome, iPad, French"
pub const firefox_mac = "Firefox, Mac, Arabic"

pub data Team { lee: TestClient, ann: TestClient, bo: TestClient, cy: TestClient }

// Lee is the lead, and the lists are the common ones. Ann has posted #1 and seen it, which leaves
// 10 explanations.
pub fn new_team() -> Team {
  team = Team {
    lee: lead_with_common_lists(),
    ann: tester("Ann", [safari_iphone]),
    bo: tester("Bo", [chrome_ipad, firefox_mac]),
    cy: tester("Cy", []),
  }

  _ = post_seen(team.ann, "Login loops", safari_iphone)
  team
}

// ## Lists and setups

pub fn lists_of(reader: TestClient) -> Lists { reader.send(Server.lists.all()) }

pub fn add_setup(owner: TestClient, names: Str) {
  owner.send(Server.setups.add(setup_of(lists_of(owner), names)))
}

pub fn remove_setup(owner: TestClient, names: Str) {
  owner.send(Server.setups.remove(setup_of(lists_of(owner), names)))
}

// The tab has to be at My setups.
pub fn add_setup_by_form(tab: BrowserTab, names: Str) {
  for i, name in names.split_text(", ").list() { tab.type(Kind.all[i].label, name) }
  tab.click("Add setup")
}

// ## Groups

fn group_named(all: Lists, name: Str) -> Group {
  all.groups.first_where(it => it.name == name) else panic("that isn't on a list")
}

// Gives texts such as "iOS: iPad, iPhone".
pub fn groups_of(reader: TestClient) -> List<Text> {
  all = lists_of(reader)
  all.groups.map(group => "{group.name}: {all.describe(group.setting_ids)}")
}

fn details(all: Lists, name: SettingName, settings: [Str]) -> GroupDetails {
  GroupDetails { name, setting_ids: settings.map(it => id_of(all, it)) }
}

pub fn adding_group(
  reader: TestClient,
  kind: Kind,
  name: SettingName,
  settings: [Str],
) -> ExportCall<()> {
  Server.groups.add(kind, details(lists_of(reader), name, settings))
}

pub fn add_group(lead: TestClient, kind: Kind, name: SettingName, settings: [Str]) {
  lead.send(adding_group(lead, kind, name, settings))
}

// The call that gives the group called `was` this name and these settings.
pub fn editing_group(
  reader: TestClient,
  was: SettingName,
  name: SettingName,
  settings: [Str],
) -> ExportCall<GroupDetails> {
  all = lists_of(reader)
  group = group_named(all, was)
  seen = GroupDetails { name: was, setting_ids: group.setting_ids }
  Server.groups.update(group.id, Edit.of(seen, details(all, name, settings)))
}

pub fn deleting_group(reader: TestClient, name: Str) -> ExportCall<()> {
  Server.groups.delete(Seen.of(group_named(lists_of(reader), name)))
}

// ## Faults

// Posts a fault, and returns its number.
pub fn post(poster: TestClient, title: Str) -> Int {
  poster.send(Server.faults.post(none, Report { title, steps: "Sign in." }))
}

pub fn post_seen(poster: TestClient, title: Str, names: Str) -> Int {
  seen_on = setup_of(lists_of(poster), names)
  poster.send(Server.faults.post(seen_on, Report { title, steps: "Sign in." }))
}

pub fn page_of(reader: TestClient, number: Int) -> FaultPage {
  reader.send(Server.fault_page.show(number))
}

pub fn explanations_of(reader: TestClient, number: Int) -> List<Text> {
  page = page_of(reader, number)
  page.remaining.map(it => it.describe(page.lists))
}

pub fn explanations_in(tab: BrowserTab) -> List<Text> { tab.texts(css(".explanations li")) }

// How far each fault on the board has got, and what's left of its explanations.
pub fn board_of(reader: TestClient, is_closed: Bool = false) -> List<Text> {
  reader.open_tab("/faults?closed={is_closed}").texts(css(".progress, .left"))
}

pub fn editing_fault(
  reader: TestClient,
  number: Int,
  change: fn(Report) -> Report,
) -> ExportCall<Report> {
  report = page_of(reader, number).subject.report
  Server.faults.update(number, Edit.of(report, change(report)))
}

pub fn edit_fault(editor: TestClient, number: Int, change: fn(Report) -> Report) {
  _ = editor.send(editing_fault(editor, number, change))
}

// Two changes for those, each of which can be made again and again.
pub fn longer_title(report: Report) -> Report { Report { ..report, title: "{report.title}!" } }

pub fn longer_steps(report: Report) -> Report {
  Report { ..report, steps: "{report.steps} Again." }
}

// The closer knows of no replies.
pub fn closing_fault(reader: TestClient, number: Int, outcome: Outcome) -> ExportCall<Closing> {
  Server.faults.close(Seen.of(page_of(reader, number).version), [], outcome, "")
}

pub fn close_as_fixed(closer: TestClient, number: Int) {
  _ = closer.send(closing_fault(closer, number, :fixed))
}

pub fn reopening_fault(reader: TestClient, number: Int) -> ExportCall<()> {
  Server.faults.reopen(Seen.of(page_of(reader, number).version))
}

pub fn close_and_reopen(closer: TestClient, number: Int) {
  close_as_fixed(closer, number)
  closer.send(reopening_fault(closer, number))
}

// ## Replies

pub fn replying(reader: TestClient, number: Int, names: Str, is_seen: Bool) -> ExportCall<Effect> {
  page = page_of(reader, number)
  Server.replies.add(Seen.of(page.subject), setup_of(page.lists, names), is_seen, "")
}

pub fn reply(author: TestClient, number: Int, names: Str, is_seen: Bool) {
  _ = author.send(replying(author, number, names, is_seen))
}

// A position is in the fault's log, and counts from 0.
pub fn withdrawing_reply(reader: TestClient, number: Int, position: Int) -> ExportCall<()> {
  Server.replies.withdraw(number, page_of(reader, number).replies[position].id)
}

pub fn withdraw_reply(author: TestClient, number: Int, position: Int) {
  author.send(withdrawing_reply(author, number, position))
}

// ## Races

// A scene with `simulate` is only run in about ten orders. So a race takes a list of these, and is
// run with hundreds of lists, each in an order of its own.
pub type Delay = Int where 0 <= it <= 3

// Holds back one of the callers in a race, unless the list is too short to have a delay for them.
pub fn hold_back(delays: [Delay], caller: Int) {
  if delays.get(caller) is some(delay) and delay > 0 { wait(1ms * delay) }
}
