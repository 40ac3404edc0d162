// These tests break each rule on purpose. The mutations never do, so nothing else would notice if a
// rule were weakened or removed.
import server/saved_state
import ./state { SavedSetting }

const safari = 1

fn sample_state() -> State {
  var sample = State {}
  sample.settings.insert(safari, SavedSetting { kind: :browser, name: "Safari" })
  sample
}

// Returns the name of the rule that this person would break by making this edit to the sample.
fn broken_by(user_id: Str, role: Role = :tester, make_edit: fn(edit State)) -> Text? {
  before = sample_state()
  var after = copy before, tx = saved_state.fake_tx(user_id, Moment.epoch(), role.rank())
  make_edit(edit after)
  saved_state.run_rules(before, after, edit tx)
  tx.broken_rule.map(rule => "{rule.text()}")
}

test "only a lead can set someone else's name" {
  expect broken_by("ann", db => db.names.put("ann", "Ann")) is none
  expect broken_by("lee", :lead, db => db.names.put("ann", "Ann")) is none
  expect broken_by("bo", db => db.names.put("ann", "Ann"))
    == "only a lead can set someone else's name"
}

test "only a lead changes the lists" {
  (id, edge) = (each(safari, 99), SavedSetting { kind: :browser, name: "Edge" })
  expect broken_by("lee", :lead, db => db.settings.put(id, edge)) is none
  expect broken_by("ann", db => db.settings.put(id, edge)) == "only a lead changes the lists"
}

test "no setting moves to another list" {
  moved = SavedSetting { kind: :device, name: "Safari" }
  expect broken_by("lee", :lead, db => db.settings.put(safari, moved))
    == "no setting moves to another list"
}
