// These tests break each rule on purpose. The mutations never do, so nothing else would notice if a
// rule were weakened or removed. A rule's first test has its sentence as its title.
import server/attachments
import server/backend_uploads { SavedFile }
import server/members
import server/saved_state
import ../share/settings { Kind, Setup }
import ./state {
  Ask, Closure, Fault, SavedInvitation, Reopening, Reply, SavedGroup, SavedSetting, Screenshot,
  SettingName, UserName, database,
}

const safari = 1
const phone = 2
const french = 3
const tablet = 4
const laptop = 5
const desktop = 6
const mobile = 7  // the group of phone and tablet
const anns_setup = Setup { browser: safari, device: phone, language: french }

const anns_reply = Reply {
  author_id: "ann",
  replied_at: Moment.epoch(),
  setup: anns_setup,
  is_seen: true,
  note: "",
}

const bos_closure = Closure {
  closer_id: "bo",
  closed_at: Moment.epoch(),
  outcome: :fixed,
  note: "",
}

const bos_reopening = Reopening {
  closure: bos_closure,
  reopener_id: "bo",
  reopened_at: Moment.epoch(),
}

fn sample_state() -> State {
  var sample = State {}
  for id in ["cy", "other cy"] { sample.names.insert(id, "Cy") }  // as an older release allowed
  sample.settings.insert(safari, SavedSetting { kind: :browser, name: "Safari" })
  sample.settings.insert(phone, SavedSetting { kind: :device, name: "Phone" })
  sample.settings.insert(french, SavedSetting { kind: :language, name: "French" })
  for id in [tablet, laptop, desktop] {
    sample.settings.insert(id, SavedSetting {
      kind: :device,
      name: "Device {id}",
      is_retired: true,
    })
  }

  sample.groups.insert(mobile, devices("Mobile", [phone, tablet]))
  sample.setups.insert(("ann", anns_setup), Moment.epoch())
  sample.faults.insert(1, fault_by("bo"))
  sample.faults.insert(3, fault_by("bo"))
  sample.faults.insert(4, Fault { ..fault_by("bo"), closure: bos_closure })
  sample.faults.insert(6, Fault { ..fault_by("bo"), revision: 3 })
  sample.reopenings.insert((6, 2), bos_reopening)
  sample.replies.insert((1, "first"), anns_reply)
  sample.faults.insert(5, fault_by("cy"))
  sample.screenshots.insert("first", screenshot_of(1))
  sample
}

fn devices(name: SettingName, setting_ids: [Int]) -> SavedGroup {
  SavedGroup { kind: :device, name, setting_ids }
}

fn screenshot_of(fault: Int) -> Screenshot {
  file = SavedFile { file: attachments.fake_file(), name: "a.png", media_type: "image/png" }
  Screenshot { fault, file }
}

fn fault_by(author_id: Str) -> Fault {
  Fault { author_id, posted_at: Moment.epoch(), title: "Login loops", steps: "Sign in." }
}

// Returns the name of the rule that this person would break by making this edit to the sample.
fn broken_by(user_id: Str, role: Role = :tester, make_edit: fn(edit State)) -> Text? {
  broken_from(sample_state(), user_id, role, make_edit)
}

fn broken_from(before: State, user_id: Str, role: Role, make_edit: fn(edit State)) -> Text? {
  var after = copy before, tx = saved_state.fake_tx(user_id, Moment.epoch(), role.rank())
  make_edit(edit after)
  saved_state.run_rules(before, after, edit tx)
  tx.broken_rule.map(rule => "{rule.text()}")
}

// ## People

test "only a lead can set someone else's name" {
  expect broken_by("ann", db => db.names.put("ann", "Ann")) is none
  expect broken_by("lee", :lead, db => db.names.put("ann", "Ann")) is none
  expect broken_by("bo", db => db.names.put("ann", "Ann"))
    == "only a lead can set someone else's name"
}

test "only an admin or a tester's lead corrects a name" {
  (role, owners_role) = (Role.all[each(0..3)], Role.all[each(0..3)])
  var tx = saved_state.fake_tx("lee", Moment.epoch(), role.rank())
  owner = members.add_account(edit tx, "ann@example.com", members.no_password(), database)
  members.set_role(edit tx, owner.id, owners_role.rank(), members.allowed_by_app(), database)
  var before = State {}
  before.names.insert(owner.id, "Ann")
  var after = copy before
  after.names.put(owner.id, "Anne")
  saved_state.run_rules(before, after, edit tx)
  expect (tx.broken_rule is none) == (role is :admin or (role, owners_role) == (:lead, :tester))
}

test "a tester can't change their own name" {
  expect broken_by("cy", db => db.names.put("cy", "Cy B"))
    == "only an admin or a tester's lead corrects a name"
}

test "only a lead says who has left" {
  expect broken_by("lee", :lead, db => db.departures.put("ann", Moment.epoch())) is none
  expect broken_by("bo", db => db.departures.put("ann", Moment.epoch()))
    == "only a lead says who has left"
}

// ## Invitations

test "an invitation says who sent it" {
  sending = SavedInvitation { sender_id: "lee" }
  expect broken_by("lee", :lead, db => db.invitations.put("una", sending)) is none
  expect broken_by("zed", :admin, db => db.invitations.put("una", sending))
    == "an invitation says who sent it"
}

test "an invitation keeps its sender until it's accepted or deleted" {
  var tx = saved_state.fake_tx("zed", Moment.epoch(), Role.admin.rank())
  una = members.add_account(edit tx, "una@example.com", members.no_password(), database)
  var before = State {}
  before.invitations.insert(una.id, SavedInvitation { sender_id: "lee" })
  saved_state.run_rules(before, State {}, edit tx)
  expect tx.broken_rule.map(rule => "{rule.text()}")
    == "an invitation keeps its sender until it's accepted or deleted"
}

test "someone who leaves has no invitations out" {
  var before = sample_state()
  before.invitations.insert("una", SavedInvitation { sender_id: "lee" })
  expect broken_from(before, "zed", :admin, db => db.departures.put("bo", Moment.epoch())) is none
  expect broken_from(before, "zed", :admin, db => db.departures.put("lee", Moment.epoch()))
    == "someone who leaves has no invitations out"
}

// ## Names

test "nobody is given a name that someone else has" {
  (id, name) = (each("ann", "cy"), each<UserName>("CY", "Cy\u{200b}"))
  expect broken_by("lee", :admin, db => db.names.put(id, name))
    == "nobody is given a name that someone else has"
}

test "two people aren't given one name in the same change" {
  broken = broken_by("lee", :admin, db => {
    for id in ["ann", "bo"] { db.names.put(id, "Ann") }
  })

  expect broken == "nobody is given a name that someone else has"
}

test "names that already clash can stay, or be corrected" {
  expect broken_by("lee", :admin, db => db.names.put("cy", each<UserName>("Cy", "Cy B"))) is none
}

test "a new name shows something, and has no direction override" {
  (name, place) = (each<SettingName>("\u{2800}", "\u{202e}nnA"), each(0..3))
  broken = broken_by("lee", :lead, db => match place {
    0 => db.names.put("ann", UserName.of(name) else panic("it's short"))
    1 => db.settings.put(safari, SavedSetting { kind: :browser, name })
    else => db.groups.put(mobile, devices(name, [phone, tablet]))
  })

  expect broken == "a new name shows something, and has no direction override"
}

test "nothing else on its list has a group's name" {
  rule = "nothing else on its list has a group's name"
  name = each<SettingName>("PHONE", "Mobile\u{200b}")
  expect broken_by("lee", :lead, db => db.groups.put(99, devices(name, [phone, laptop]))) == rule
  expect broken_by("lee", :lead, db => db.groups.put(99, devices("Safari", [phone, laptop])))
    is none
  (id, kind) = each((laptop, Kind.device), (99, Kind.device), (99, Kind.browser))
  broken = broken_by("lee", :lead, db => db.settings.put(id, SavedSetting { kind, name: "MOBILE" }))
  expect broken == if kind is :device { some(rule) } else { none }
}

test "no setting or group is given the name Everywhere" {
  (rule, is_new) = ("no setting or group is given the name Everywhere", each(false, true))
  setting = SavedSetting { kind: :browser, name: "EVERYWHERE" }
  group = devices("Every\u{200b}where", [phone, laptop])
  expect broken_by("lee", :lead, db => db.settings.put(if is_new { 99 } else { safari }, setting))
    == rule
  expect broken_by("lee", :lead, db => db.groups.put(if is_new { 99 } else { mobile }, group))
    == rule
}

// ## Lists

test "only a lead changes the lists" {
  (id, edge) = (each(safari, 99), SavedSetting { kind: :browser, name: "Edge" })
  expect broken_by("lee", :lead, db => db.settings.put(id, edge)) is none
  expect broken_by("ann", db => db.settings.put(id, edge)) == "only a lead changes the lists"
}

test "only a lead changes the groups" {
  (id, computers) = (each(mobile, 99), devices("Computers", [laptop, desktop]))
  expect broken_by("lee", :lead, db => db.groups.put(id, computers)) is none
  expect broken_by("ann", db => db.groups.put(id, computers)) == "only a lead changes the lists"
  expect broken_by("ann", db => db.groups.remove(mobile)) == "only a lead changes the lists"
}

test "no setting moves to another list" {
  moved = SavedSetting { kind: :device, name: "Safari" }
  expect broken_by("lee", :lead, db => db.settings.put(safari, moved))
    == "no setting moves to another list"
}

test "no list grows too long" {
  // The sample has one setting on offer in each list already, and a retired one doesn't count.
  (kind, added, is_retired) = (Kind.all[each(0..3)], each(29, 30), each(false, true))
  broken = broken_by("lee", :lead, db => {
    for id in 100..(100 + added) {
      db.settings.put(id, SavedSetting {
        kind,
        name: "Version {id}",
        is_retired: is_retired and id == 100,
      })
    }
  })

  expect broken
    == if added == 30 and not is_retired { some("no list grows too long") } else { none }
}

test "a setting that's in use isn't deleted" {
  // Either the sample's setup or its reply is enough.
  (id, removes_setup, removes_reply) =
    (each(safari, phone, french), each(false, true), each(false, true))
  broken = broken_by("ann", :lead, db => {
    db.groups.remove(mobile)
    db.settings.remove(id)
    if removes_setup { db.setups.remove(("ann", anns_setup)) }
    if removes_reply { db.replies.remove((1, "first")) }
  })

  expect broken
    == if removes_setup and removes_reply {
      none
    } else {
      some("a setting that's in use isn't deleted")
    }
}

// ## Groups

test "no group moves to another list" {
  broken = broken_by("lee", :lead, db => {
    db.settings.put(100, SavedSetting { kind: :browser, name: "Edge" })
    db.settings.put(101, SavedSetting { kind: :browser, name: "Chrome" })
    db.groups.put(mobile, SavedGroup { kind: :browser, name: "Chromium", setting_ids: [100, 101] })
  })

  expect broken == "no group moves to another list"
}

test "no list has too many groups" {
  added = each(9, 10)  // The sample has one already.
  broken = broken_by("lee", :lead, db => {
    for id in 100..(100 + added) {
      db.settings.put(id, SavedSetting { kind: :device, name: "Pixel {id}" })
      db.groups.put(id + 100, devices("Pair {id}", [phone, id]))
    }
  })

  expect broken == if added == 10 { some("no list has too many groups") } else { none }
}

const unsound_group = "each group is a different part of a list"

test "each group is a different part of a list" {
  odd = each<List<Int>>(
    [],
    [phone],
    [phone, phone],
    [phone, safari],
    [phone, 99],
    [phone, tablet, laptop, desktop],
  )
  expect broken_by("lee", :lead, db => db.groups.put(each(mobile, 99), devices("Odd", odd)))
    == unsound_group
}

test "a setting that a group needs isn't deleted" {
  // Without both the laptop and the desktop, the sample's group is the whole list.
  gone = each<List<Int>>([laptop], [tablet], [laptop, desktop])
  broken = broken_by("lee", :lead, db => {
    for id in gone { db.settings.remove(id) }
  })

  expect broken == if gone == [laptop] { none } else { some(unsound_group) }
}

test "no two groups have the same settings" {
  expect broken_by("lee", :lead, db => db.groups.put(99, devices("Touch", [tablet, phone])))
    == unsound_group
  expect broken_by("lee", :lead, db => db.groups.put(99, devices("Portable", [
    phone,
    tablet,
    laptop,
  ]))) is none
}

// ## Setups

test "only its owner adds or removes a setup" {
  expect broken_by("ann", db => db.setups.remove(("ann", anns_setup))) is none
  expect broken_by("lee", :admin, db => db.setups.remove(("ann", anns_setup)))
    == "only its owner adds or removes a setup"
  expect broken_by("ann", db => db.setups.put(("bo", anns_setup), Moment.epoch()))
    == "only its owner adds or removes a setup"
}

test "nobody has too many setups" {
  count = each(8, 9)
  broken = broken_by("lee", :lead, db => {
    for browser in 100..(100 + count) {
      db.settings.put(browser, SavedSetting { kind: :browser, name: "Edge {browser}" })
      db.setups.put(("lee", Setup { ..anns_setup, browser }), Moment.epoch())
    }
  })

  expect broken == if count == 9 { some("nobody has too many setups") } else { none }
}

test "a new setup has no retired setting" {
  (id, adds_setup) = (each(safari, phone, french), each(false, true))
  broken = broken_by("lee", :lead, db => {
    _ = db.settings.update(id, setting => { setting.is_retired = true })
    if adds_setup { db.setups.put(("lee", anns_setup), Moment.epoch()) }
  })

  expect broken == if adds_setup { some("a new setup has no retired setting") } else { none }
}

test "a setup is chosen from the lists" {
  odd = each(
    Setup { ..anns_setup, browser: french },
    Setup { ..anns_setup, device: safari },
    Setup { ..anns_setup, language: phone },
    Setup { ..anns_setup, device: 99 },
  )
  expect broken_by("ann", db => db.setups.put(("ann", odd), Moment.epoch()))
    == "a setup is chosen from the lists"
}

// ## Faults

test "nobody posts in someone else's name" {
  expect broken_by("ann", db => db.faults.put(2, fault_by("ann"))) is none
  expect broken_by("lee", :admin, db => db.faults.put(2, fault_by("ann")))
    == "nobody posts in someone else's name"
}

test "a new title or steps show something" {
  blank =
    each(Fault { ..fault_by("bo"), title: "\u{0}" }, Fault { ..fault_by("bo"), steps: "\u{2800}" })
  expect broken_by("bo", db => db.faults.put(each(1, 2), blank))
    == "a new title or steps show something"
}

test "a fault is never deleted or given away" {
  expect broken_by("bo", db => db.faults.remove(1)) == "a fault is never deleted or given away"
  expect broken_by("lee", :admin, db => db.faults.put(1, fault_by("lee")))
    == "a fault is never deleted or given away"
}

test "only its poster or a lead changes a fault" {
  edited = Fault { ..fault_by("bo"), title: "Login hangs" }
  expect broken_by("bo", db => db.faults.put(1, edited)) is none
  expect broken_by("lee", :lead, db => db.faults.put(1, edited)) is none
  expect broken_by("ann", db => db.faults.put(1, edited))
    == "only its poster or a lead changes a fault"
}

// ## Closings and reopenings

test "a closing is never altered or lost" {
  closure = each<Closure?>(
    none,
    Closure { ..bos_closure, note: "Agreed with Risk" },
    Closure { ..bos_closure, outcome: :wont_fix },
  )
  expect broken_by("bo", :admin, db => db.faults.put(4, Fault { ..fault_by("bo"), closure }))
    == "a closing is never altered or lost"
}

test "a closing says who closed it, and when" {
  closed = Fault { ..fault_by("bo"), closure: bos_closure }
  late = Fault { ..closed, closure: Closure { ..bos_closure, closed_at: Moment.epoch() + 1s } }
  expect broken_by("bo", db => db.faults.put(1, closed)) is none
  expect broken_by("bo", db => db.faults.put(1, late)) == "a closing says who closed it, and when"
  expect broken_by("lee", :admin, db => db.faults.put(1, closed))
    == "a closing says who closed it, and when"
}

test "a reopening is never altered or lost" {
  altered = Reopening { ..bos_reopening, closure: Closure { ..bos_closure, outcome: :wont_fix } }
  expect broken_by("bo", :admin, db => db.reopenings.put((6, 2), altered))
    == "a reopening is never altered or lost"
  expect broken_by("bo", :admin, db => db.reopenings.remove((6, 2)))
    == "a reopening is never altered or lost"
}

test "a reopening says who undid what, and when" {
  late = Reopening { ..bos_reopening, reopened_at: Moment.epoch() + 1s }
  (user_id, reopening) = each(("bo", bos_reopening), ("lee", bos_reopening), ("bo", late))
  broken = broken_by(user_id, :admin, db => {
    db.faults.put(4, Fault { ..fault_by("bo"), revision: 2 })
    db.reopenings.put((4, 1), reopening)
  })

  is_true = (user_id, reopening) == ("bo", bos_reopening)
  expect broken == if is_true { none } else { some("a reopening says who undid what, and when") }
}

test "a reopening isn't made up" {
  // Fault 1 was never closed, 4 stays closed, and there's no 99.
  expect broken_by("bo", db => db.reopenings.put((each(1, 4, 99), 1), bos_reopening))
    == "a reopening says who undid what, and when"

  // Nor does a real one bring another with it.
  broken = broken_by("bo", db => {
    db.faults.put(4, Fault { ..fault_by("bo"), revision: 2 })
    for revision in [0, 1] { db.reopenings.put((4, revision), bos_reopening) }
  })

  expect broken == "a reopening says who undid what, and when"
}

// ## Screenshots

const not_their_screenshot = "only its poster or a lead changes a fault's screenshots"

test "only its poster or a lead changes a fault's screenshots" {
  (user_id, role, broken) = each<(Text, Role, Text?)>(
    ("bo", Role.tester, none),
    ("lee", Role.lead, none),
    ("cy", Role.tester, some(not_their_screenshot)),
    ("", Role.tester, some(not_their_screenshot)),
  )

  renamed = Screenshot { fault: 1, file: SavedFile { ..screenshot_of(1).file, name: "b.png" } }
  expect broken_by(user_id, role, db => db.screenshots.put("new", screenshot_of(1))) == broken
  expect broken_by(user_id, role, db => db.screenshots.put("first", renamed)) == broken
  expect broken_by(user_id, role, db => db.screenshots.remove("first")) == broken
}

test "a tester can't move a screenshot to a colleague's fault, or from one" {
  expect broken_by("bo", db => db.screenshots.put("first", screenshot_of(3))) is none
  expect broken_by(each("bo", "cy"), db => db.screenshots.put("first", screenshot_of(5)))
    == not_their_screenshot
  expect broken_by("bo", db => db.screenshots.put("new", screenshot_of(99))) == not_their_screenshot
}

test "no fault has too many screenshots" {
  // Fault 1 has one already, and fault 3 has none.
  (number, added) = (each(1, 3), each(3, 4))
  broken = broken_by("lee", :lead, db => {
    for i in 0..added { db.screenshots.put("new {i}", screenshot_of(number)) }
  })

  expect broken
    == if (number, added) == (1, 4) { some("no fault has too many screenshots") } else { none }
}

// ## Replies

test "only an open fault gets replies" {
  expect broken_by("ann", db => db.replies.put((each(4, 99), "new"), anns_reply))
    == "only an open fault gets replies"
}

test "a reply is its author's, on their own setup" {
  expect broken_by("ann", db => db.replies.put((3, "new"), anns_reply)) is none
  borrowed = Reply { ..anns_reply, author_id: each("ann", "bo") }
  expect broken_by("bo", db => db.replies.put((3, "new"), borrowed))
    == "a reply is its author's, on their own setup"
}

test "a reply is never edited" {
  flipped = Reply { ..anns_reply, is_seen: false }
  expect broken_by("ann", db => db.replies.put((1, "first"), flipped)) == "a reply is never edited"
}

test "only its author can withdraw a reply" {
  expect broken_by("ann", db => db.replies.remove((1, "first"))) is none
  expect broken_by(
    each("bo", ""),
    each(Role.tester, Role.admin),
    db => db.replies.remove((1, "first")),
  ) == "only its author can withdraw a reply"
}

// ## Asks

// Bo has asked Ann to try fault 3. Di has the same setup, and has left.
fn sample_with_an_ask() -> State {
  var sample = sample_state()
  sample.asks.insert(("ann", anns_setup, 3), Ask { id: "first", asker_id: "bo" })
  sample.setups.insert(("di", anns_setup), Moment.epoch())
  sample.departures.insert("di", Moment.epoch())
  sample
}

fn broken_by_asking(
  user_id: Str,
  role: Role,
  asker_id: Str,
  colleague_id: Str,
  number: Int,
) -> Text? {
  broken_from(sample_with_an_ask(), user_id, role, db => {
    db.asks.put((colleague_id, anns_setup, number), Ask { id: "new", asker_id })
  })
}

test "only a fault's poster or a lead asks, in their own name" {
  rule = "only a fault's poster or a lead asks, in their own name"
  expect broken_by_asking("bo", :tester, "bo", "ann", 1) is none
  expect broken_by_asking("lee", each(Role.lead, Role.admin), "lee", "ann", 1) is none
  expect broken_by_asking("cy", :tester, each("cy", "bo"), "ann", 1) == rule
  expect broken_by_asking("lee", :admin, "bo", "ann", 1) == rule
}

test "only a colleague who hasn't left is asked" {
  expect broken_by_asking("ann", :lead, "ann", each("ann", "di"), 1)
    == "only a colleague who hasn't left is asked"
}

test "an ask is never altered" {
  expect broken_by_asking("lee", :admin, "lee", "ann", 3) == "an ask is never altered"
}

test "only the person who was asked can decline" {
  (user_id, role) = (each("ann", "bo", "lee", ""), each(Role.tester, Role.admin))
  broken =
    broken_from(sample_with_an_ask(), user_id, role, db => db.asks.remove(("ann", anns_setup, 3)))
  expect broken
    == if user_id == "ann" { none } else { some("only the person who was asked can decline") }
}

test "only an open fault has asks" {
  expect broken_by_asking("lee", :lead, "lee", "ann", each(4, 99)) == "only an open fault has asks"
  ends_ask = each(false, true)
  broken = broken_from(sample_with_an_ask(), "bo", :tester, db => {
    db.faults.put(3, Fault { ..fault_by("bo"), closure: bos_closure })
    if ends_ask { db.asks.remove(("ann", anns_setup, 3)) }
  })

  expect broken == if ends_ask { none } else { some("only an open fault has asks") }
}

test "an ask is for a setup that they have" {
  expect broken_by_asking("bo", :tester, "bo", "cy", 1) == "an ask is for a setup that they have"
  ends_ask = each(false, true)
  broken = broken_from(sample_with_an_ask(), "ann", :tester, db => {
    db.setups.remove(("ann", anns_setup))
    if ends_ask { db.asks.remove(("ann", anns_setup, 3)) }
  })

  expect broken == if ends_ask { none } else { some("an ask is for a setup that they have") }
}
