// What each rule about saved data means. A function here compares the State before a change with
// the State after it, and `State.rules` or `State.invariants` enforces it. rules.tests breaks each
// one on purpose, in a test whose title is the rule's sentence.
import server/saved_state { Tx }
import ../share/explanations { everywhere_name }
import ../share/settings { GroupId, Kind, SettingId, Setup }
import ./names { as_read, has_direction_override, shows_nothing }
import ./promises
import ./roles { Role }
import ./state { FaultNumber, SavedGroup, State }

pub const max_setups = 8
pub const max_screenshots = 4

// Explanations are pairs of settings or groups, so their number grows with the square of these.
pub const max_list_size = 30
pub const max_groups = 10

fn is_lead(tx: Tx) -> Bool { tx.role >= Role.lead.rank() }

fn is_own_fault(after: State, fault: FaultNumber?, tx: Tx) -> Bool {
  number = fault else return true
  after.faults.get(number)?.author_id == tx.user_id
}

// ## People

// Rule: only a lead can set someone else's name.
pub fn names_are_own(before: State, after: State, tx: Tx) -> Bool {
  is_lead(tx) or after.names.all_changes(before.names, (id, _, _) => id == tx.user_id)
}

// Rule: only an admin or a tester's lead corrects a name.
// A name that's saved is only changed or removed by an admin, or by a lead if it's a tester's.
pub fn names_are_corrected_from_above(before: State, after: State, tx: Tx) -> Bool {
  tx.role >= Role.admin.rank() or after.names.all_changes(before.names, (id, old_row, _) => {
    is_a_leads = tx.members.get(id) is some(owner) and owner.role >= Role.lead.rank()
    old_row is none or (is_lead(tx) and not is_a_leads)
  })
}

// Rule: only a lead says who has left.
pub fn departures_are_by_leads(before: State, after: State, tx: Tx) -> Bool {
  is_lead(tx) or after.departures.all_changes(before.departures, (_, _, _) => false)
}

// ## Invitations

// Rule: an invitation says who sent it.
pub fn invitations_are_first_hand(before: State, after: State, tx: Tx) -> Bool {
  after.invitations.all_new_values(before.invitations, it => it.sender_id, id => id == tx.user_id)
}

// Rule: an invitation keeps its sender until it's accepted or deleted.
pub fn senders_stay(before: State, after: State, tx: Tx) -> Bool {
  after.invitations.all_changes(
    before.invitations,
    (id, _, new_row) => new_row is not none or tx.members.get(id)?.invited != true,
  )
}

// Rule: someone who leaves has no invitations out.
pub fn leavers_have_no_invitations(before: State, after: State) -> Bool {
  after.departures.all_changes(before.departures, (id, _, left_at) => {
    left_at is none or after.invitations.count_by(it => it.sender, id) == 0
  })
}

// ## Names

// Rule: nobody is given a name that someone else has.
// This only tests a name that's new or changed, so that those which already clash can stay.
pub fn new_names_are_free(before: State, after: State) -> Bool {
  after.names.all_changes(before.names, (id, _, new_row) => {
    given = as_read(new_row else return true)
    after.names.all()
      .to_list()
      .all(((other_id, other)) => other_id == id or as_read(other) != given)
  })
}

// Rule: a new name shows something, and has no direction override.
pub fn new_names_are_legible(before: State, after: State) -> Bool {
  after.names.all_new_values(before.names, name => name, name => is_legible(name))
    and after.settings.all_new_values(before.settings, it => it.name, name => is_legible(name))
    and after.groups.all_new_values(before.groups, it => it.name, name => is_legible(name))
}

fn is_legible(name: Str) -> Bool { not shows_nothing(name) and not has_direction_override(name) }

// Rule: nothing else on its list has a group's name.
// An index keeps the settings' names apart from each other. This only tests a name that's new or
// changed, so that those which already clash can stay.
pub fn groups_have_their_own_names(before: State, after: State) -> Bool {
  after.groups.all_changes(before.groups, (_, old_row, new_row) => {
    group = new_row else return true
    if old_row?.name == group.name { return true }
    groups_called(after, group.kind, group.name) == 1
      and not after.settings.all()
        .values()
        .any(it => it.kind == group.kind and as_read(it.name) == as_read(group.name))
  })
    and after.settings.all_changes(before.settings, (_, old_row, new_row) => {
      setting = new_row else return true
      old_row?.name == setting.name or groups_called(after, setting.kind, setting.name) == 0
    })
}

fn groups_called(after: State, kind: Kind, name: Str) -> Int {
  after.groups.all().values().count(it => it.kind == kind and as_read(it.name) == as_read(name))
}

// Rule: no setting or group is given the name Everywhere.
pub fn nothing_becomes_everywhere(before: State, after: State) -> Bool {
  after.settings.all_changes(before.settings, (_, old_row, new_row) => {
    not (new_row is some(setting) and becomes_everywhere(old_row?.name, setting.name))
  })
    and after.groups.all_changes(before.groups, (_, old_row, new_row) => {
      not (new_row is some(group) and becomes_everywhere(old_row?.name, group.name))
    })
}

fn becomes_everywhere(saved: Text?, name: Str) -> Bool {
  reserved = as_read(everywhere_name)
  as_read(name) == reserved and saved.map(it => as_read(it)) != reserved
}

// ## Lists

// Rule: only a lead changes the lists.
pub fn lists_are_changed_by_leads(before: State, after: State, tx: Tx) -> Bool {
  is_lead(tx) or are_lists_unchanged(before, after)
}

fn are_lists_unchanged(before: State, after: State) -> Bool {
  after.settings.all_changes(before.settings, (_, _, _) => false)
    and after.groups.all_changes(before.groups, (_, _, _) => false)
}

// Rule: no setting moves to another list.
pub fn settings_keep_their_kind(before: State, after: State) -> Bool {
  after.settings.all_changes(before.settings, (_, old_row, new_row) => {
    old_row is none or new_row is none or old_row?.kind == new_row?.kind
  })
}

// Rule: no list grows too long.
// This only tests a list that gains a setting, so that an overfull one can still be trimmed.
pub fn lists_are_short(before: State, after: State) -> Bool {
  after.settings.all_changes(before.settings, (_, old_row, new_row) => {
    setting = new_row else return true
    setting.is_retired
      or old_row?.is_retired == false
      or after.settings.count_by(it => it.on_offer, Int(setting.kind)) <= max_list_size
  })
}

// Rule: a setting that's in use isn't deleted.
pub fn used_settings_stay(before: State, after: State) -> Bool {
  after.settings.all_changes(
    before.settings,
    (id, _, new_row) => new_row is not none or not after.uses_setting(id),
  )
}

// ## Groups

// Rule: no group moves to another list.
pub fn groups_keep_their_kind(before: State, after: State) -> Bool {
  after.groups.all_changes(before.groups, (_, old_row, new_row) => {
    old_row is none or new_row is none or old_row?.kind == new_row?.kind
  })
}

// Rule: no list has too many groups.
pub fn groups_are_few(before: State, after: State) -> Bool {
  after.groups.all_new_values(
    before.groups,
    group => group.kind,
    kind => after.groups.count_by(it => it.kind, Int(kind)) <= max_groups,
  )
}

// Rule: each group is a different part of a list.
// Deleting a setting can spoil a group too, so any change to the lists tests them all. So does a
// start, whose `before` is empty.
pub fn groups_stay_sound(before: State, after: State) -> Bool {
  are_lists_unchanged(before, after) or not has_sound_groups(before) or has_sound_groups(after)
}

fn has_sound_groups(db: State) -> Bool {
  claim result == promises.has_sound_groups(db)

  db.groups.all()
    .to_list()
    .all(((id, group)) => is_part_of_its_list(db, group) and is_unlike_the_rest(db, id, group))
}

fn is_part_of_its_list(db: State, group: SavedGroup) -> Bool {
  claim result == promises.is_part_of_its_list(db, group)

  ids = group.setting_ids
  ids.any(id => id != ids[0])
    and ids.all(id => db.settings.get(id)?.kind == group.kind)
    and db.settings.all().to_list().any(((id, it)) => it.kind == group.kind and not ids.has(id))
}

fn is_unlike_the_rest(db: State, id: GroupId, group: SavedGroup) -> Bool {
  claim result == promises.is_unlike_the_rest(db, id, group)

  db.groups.all()
    .to_list()
    .all(
      ((other_id, other)) => other_id == id
        or not are_the_same(group.setting_ids, other.setting_ids)
    )
}

fn are_the_same(ids: [SettingId], others: [SettingId]) -> Bool {
  claim result == promises.are_the_same(ids, others)

  ids.all(id => others.has(id)) and others.all(id => ids.has(id))
}

// ## Setups

// Rule: only its owner adds or removes a setup.
pub fn setups_are_own(before: State, after: State, tx: Tx) -> Bool {
  after.setups.all_changes(before.setups, (key, _, _) => key.0 == tx.user_id)
}

// Rule: nobody has too many setups.
pub fn setups_are_few(before: State, after: State) -> Bool {
  after.setups.all_changes(before.setups, (key, _, added) => {
    added is none or after.setups.count_under(key.0) <= max_setups
  })
}

// Rule: a new setup has no retired setting.
pub fn new_setups_have_nothing_retired(before: State, after: State) -> Bool {
  after.setups.all_changes(before.setups, (key, _, added) => {
    Setup { browser, device, language } = key.1
    added is none
      or [browser, device, language].all(id => after.settings.get(id)?.is_retired != true)
  })
}

// Rule: a setup is chosen from the lists.
pub fn setups_are_listed(before: State, after: State) -> Bool {
  after.setups.all_changes(
    before.setups,
    (key, _, added) => added is none or after.is_listed(key.1),
  )
}

// ## Faults

// Rule: nobody posts in someone else's name.
pub fn faults_are_posted_in_own_name(before: State, after: State, tx: Tx) -> Bool {
  after.faults.all_new_values(before.faults, fault => fault.author_id, id => id == tx.user_id)
}

// Rule: a new title or steps show something.
pub fn new_reports_show_something(before: State, after: State) -> Bool {
  after.faults.all_new_values(before.faults, it => it.title, title => not shows_nothing(title))
    and after.faults.all_new_values(
      before.faults,
      it => it.steps,
      steps => not shows_nothing(steps),
    )
}

// Rule: a fault is never deleted or given away.
pub fn faults_stay(before: State, after: State) -> Bool {
  after.faults.all_changes(before.faults, (_, old_row, new_row) => {
    old_row is none or old_row?.author_id == new_row?.author_id
  })
}

// Rule: only its poster or a lead changes a fault.
pub fn faults_are_changed_by_posters_or_leads(before: State, after: State, tx: Tx) -> Bool {
  is_lead(tx) or after.faults.all_old_rows(before.faults, fault => fault.author_id == tx.user_id)
}

// ## Closings and reopenings

// Rule: a closing is never altered or lost.
// A closure only leaves its fault for a new reopening.
pub fn closings_stay(before: State, after: State) -> Bool {
  after.faults.all_changes(before.faults, (number, old_row, new_row) => {
    fault = old_row else return true
    closure = fault.closure else return true
    key = (number, fault.revision)
    new_row?.closure == closure
      or (not before.reopenings.has(key) and after.reopenings.get(key)?.closure == closure)
  })
}

// Rule: a closing says who closed it, and when.
pub fn closings_are_first_hand(before: State, after: State, tx: Tx) -> Bool {
  after.faults.all_new_values(
    before.faults,
    fault => fault.closure,
    given => {
      closure = given else return true
      closure.closer_id == tx.user_id and closure.closed_at == tx.now
    },
  )
}

// Rule: a reopening is never altered or lost.
pub fn reopenings_stay(before: State, after: State) -> Bool {
  after.reopenings.all_old_rows(before.reopenings, _ => false)
}

// Rule: a reopening says who undid what, and when.
// A reopening is only saved as its fault is opened, and holds the closure that the fault had.
pub fn reopenings_are_first_hand(before: State, after: State, tx: Tx) -> Bool {
  after.reopenings.all_changes(before.reopenings, ((number, revision), _, new_row) => {
    reopening = new_row else return true
    closed = before.faults.get(number) else return false
    reopening.reopener_id == tx.user_id
      and reopening.reopened_at == tx.now
      and closed.revision == revision
      and closed.closure == reopening.closure
      and after.faults.get(number)?.closure is none
  })
}

// ## Screenshots

// Rule: only its poster or a lead changes a fault's screenshots.
pub fn screenshots_are_changed_by_posters_or_leads(before: State, after: State, tx: Tx) -> Bool {
  is_lead(tx) or after.screenshots.all_changes(before.screenshots, (_, old_row, new_row) => {
    is_own_fault(after, old_row?.fault, tx) and is_own_fault(after, new_row?.fault, tx)
  })
}

// Rule: no fault has too many screenshots.
pub fn screenshots_are_few(before: State, after: State) -> Bool {
  after.screenshots.all_new_values(
    before.screenshots,
    screenshot => screenshot.fault,
    number => after.screenshots.count_by(it => it.fault, number) <= max_screenshots,
  )
}

// ## Replies

// Rule: only an open fault gets replies.
pub fn replies_are_to_open_faults(before: State, after: State) -> Bool {
  after.replies.all_changes(before.replies, (key, _, new_row) => {
    new_row is none or (after.faults.get(key.0) is some(fault) and fault.closure is none)
  })
}

// Rule: a reply is its author's, on their own setup.
pub fn replies_are_first_hand(before: State, after: State, tx: Tx) -> Bool {
  after.replies.all_changes(before.replies, (_, _, new_row) => {
    reply = new_row else return true
    reply.author_id == tx.user_id and after.setups.has((reply.author_id, reply.setup))
  })
}

// Rule: a reply is never edited.
pub fn replies_are_never_edited(before: State, after: State) -> Bool {
  after.replies.all_changes(
    before.replies,
    (_, old_row, new_row) => old_row is none or new_row is none,
  )
}

// Rule: only its author can withdraw a reply.
pub fn replies_are_withdrawn_by_authors(before: State, after: State, tx: Tx) -> Bool {
  after.replies.all_old_rows(before.replies, reply => reply.author_id == tx.user_id)
}

// ## Asks

// Rule: only a fault's poster or a lead asks, in their own name.
pub fn asks_are_by_posters_or_leads(before: State, after: State, tx: Tx) -> Bool {
  after.asks.all_changes(before.asks, ((_, _, number), _, new_row) => {
    ask = new_row else return true
    ask.asker_id == tx.user_id and (is_lead(tx) or is_own_fault(after, number, tx))
  })
}

// Rule: only a colleague who hasn't left is asked.
pub fn asks_are_of_colleagues(before: State, after: State) -> Bool {
  after.asks.all_changes(before.asks, ((colleague_id, _, _), _, new_row) => {
    ask = new_row else return true
    colleague_id != ask.asker_id and not after.departures.has(colleague_id)
  })
}

// Rule: an ask is never altered.
pub fn asks_are_never_altered(before: State, after: State) -> Bool {
  after.asks.all_changes(before.asks, (_, old_row, new_row) => old_row is none or new_row is none)
}

// Rule: only the person who was asked can decline.
// Nobody else ends an ask, except by closing its fault.
pub fn asks_are_declined_by_those_asked(before: State, after: State, tx: Tx) -> Bool {
  after.asks.all_changes(before.asks, ((colleague_id, _, number), _, new_row) => {
    new_row is not none or colleague_id == tx.user_id or not is_open(after, number)
  })
}

// Rule: only an open fault has asks.
pub fn asks_are_about_open_faults(before: State, after: State) -> Bool {
  after.asks.all_changes(before.asks, ((_, _, number), _, new_row) => {
    new_row is none or is_open(after, number)
  })
    and after.faults.all_changes(before.faults, (number, _, _) => {
      is_closing = is_open(before, number) and not is_open(after, number)
      not is_closing or after.asks.count_by(it => it.fault, number) == 0
    })
}

fn is_open(db: State, number: FaultNumber) -> Bool {
  db.faults.get(number) is some(fault) and fault.closure is none
}

// Rule: an ask is for a setup that they have.
pub fn asks_are_for_owned_setups(before: State, after: State) -> Bool {
  after.asks.all_changes(before.asks, ((colleague_id, setup, _), _, new_row) => {
    new_row is none or after.setups.has((colleague_id, setup))
  })
    and after.setups.all_changes(before.setups, (key, _, added) => {
      added is not none or after.asks.count_under(key) == 0
    })
}
