// The lists of browsers, devices and languages. Everyone reads them, and leads edit them.
import calls { Edit, Seen }
import server/backend { Staff, User }
import ../share/settings { Kind, Lists, Setting, SettingId }
import ./access
import ./groups { GroupDetails }
import ./names
import ./rules { max_groups, max_list_size }
import ./state { SavedSetting, State }

pub type SettingName = state.SettingName

// `people` counts those who have the setting in a setup, so that a lead can see what isn't covered.
pub data Coverage { setting: Setting, people: Int, is_used: Bool }

export query all(user: User, db: State) -> Lists { access.lists(db, user) }

export query coverage(user: User, db: State) -> List<Coverage> {
  var owners = Map<SettingId, Set<Text>>()
  for setup, owner_ids in access.team_setups(db, user) {
    for id in setup.ids() {
      for owner_id in owner_ids { _ = owners.get_or_insert(id, Set()).add(owner_id) }
    }
  }

  access.lists(db, user).settings.map(setting => Coverage {
    setting,
    people: owners.get(setting.id)?.size else 0,
    is_used: db.uses_setting(setting.id),
  })
}

export mutation add(_: Staff, edit db: State, kind: Kind, name: SettingName) {
  check_has_room(db, kind)
  insert(edit db, kind, names.checked_for_list(db.lists(), kind, name, for_id: none))
}

// Gives a new team something to start from.
export mutation add_common(_: Staff, edit db: State) {
  // They all fit, so this needn't check for room.
  claim if succeeds {
    db.settings.size() <= max_list_size
      and every kind: Kind { db.groups.count_by(it => it.kind, Int(kind)) <= max_groups }
  }

  if db.settings.size() > 0 or db.groups.size() > 0 {
    fail calls.invalid("The lists have been started already.")
  }

  for done, (kind, name) in common {
    invariant db.settings.size() <= done and db.groups.size() == 0

    insert(edit db, kind, name)
  }

  insert_group(edit db, :browser, "Chromium", ["Chrome", "Edge"])
  insert_group(edit db, :device, "iOS", ["iPad", "iPhone"])
  proof few_groups_fit(db)
}

proof fn few_groups_fit(db: State) {
  require db.groups.size() <= max_groups
  claim every kind: Kind { db.groups.count_by(it => it.kind, Int(kind)) <= max_groups }
}

fn insert_group(edit db: State, kind: Kind, name: SettingName, members: [Str]) {
  setting_ids = db.lists().of_kind(kind).filter(it => members.has(it.name)).map(it => it.id)
  groups.insert(edit db, kind, GroupDetails { name, setting_ids })
}

const common: List<(Kind, SettingName)> = [
  (:browser, "Chrome"),
  (:browser, "Edge"),
  (:browser, "Firefox"),
  (:browser, "Safari"),
  (:device, "Android phone"),
  (:device, "iPad"),
  (:device, "iPhone"),
  (:device, "Mac"),
  (:device, "Windows PC"),
  (:language, "Arabic"),
  (:language, "English"),
  (:language, "French"),
  (:language, "Spanish"),
]

export mutation rename(
  _: Staff,
  edit db: State,
  id: Int,
  change: Edit<SettingName>,
) -> SettingName {
  saved = setting(db, id)
  name = names.checked_for_list(db.lists(), saved.kind, change.over(saved.name), for_id: id)
  db.settings.put(id, SavedSetting { ..saved, name })
  name
}

export mutation set_retired(_: Staff, edit db: State, id: Int, is_retired: Bool) {
  saved = setting(db, id)
  if saved.is_retired and not is_retired { check_has_room(db, saved.kind) }
  db.settings.put(id, SavedSetting { ..saved, is_retired })
}

export mutation delete(_: Staff, edit db: State, seen: Seen<Setting>) {
  id = seen.value.id
  saved = db.settings.get(id) else return
  seen.check_unchanged(saved.shown(id))
  if db.uses_setting(id) {
    fail calls.invalid("A setup or a reply uses {saved.name}, so it can only be retired.")
  }

  if db.lists().reason_to_keep(saved.shown(id)) is some(reason) { fail calls.invalid(reason) }
  db.settings.remove(id)
}

fn setting(db: State, id: SettingId) -> SavedSetting {
  db.settings.get(id) else fail calls.not_found("That setting has been deleted.")
}

fn insert(edit db: State, kind: Kind, name: SettingName) {
  db.last_setting_id += 1
  db.settings.insert(db.last_setting_id, SavedSetting { kind, name })
}

fn check_has_room(db: State, kind: Kind) {
  if db.settings.count_by(it => it.on_offer, Int(kind)) >= max_list_size {
    fail calls.invalid("A list can have up to {max_list_size} settings. Retire one first.")
  }
}
