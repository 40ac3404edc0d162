// Families of settings, such as iOS, which leads keep beside the lists.
import calls { Edit, Seen }
import server/backend { Staff }
import ../share/settings { Group, GroupId, Kind, SettingId }
import ./names
import ./promises
import ./rules { max_groups }
import ./state { SavedGroup, SettingName, State }

// What a lead chooses about a group.
pub data GroupDetails { name: SettingName, setting_ids: List<SettingId> }

// allow(mass-assignment): a lead chooses all of the details.
export mutation add(_: Staff, edit db: State, kind: Kind, details: GroupDetails) {
  claim if succeeds {
    id = db.last_setting_id
    (old db).groups.row(id) is none
      and promises.is_group_of(db, id, kind, details.setting_ids)
      and promises.only_group_differs(old db, db, id)
  }

  insert(edit db, kind, details)
}

pub fn insert(edit db: State, kind: Kind, details: GroupDetails) {
  if db.groups.count_by(it => it.kind, Int(kind)) >= max_groups {
    fail calls.invalid("A list can have up to {max_groups} groups. Delete one first.")
  }

  group = checked(db, kind, details, for_id: none)
  db.last_setting_id += 1
  db.groups.insert(db.last_setting_id, group)
}

export mutation update(
  _: Staff,
  edit db: State,
  id: Int,
  change: Edit<GroupDetails>,
) -> GroupDetails {
  claim promises.only_group_differs(old db, db, id)

  saved = db.groups.get(id) else fail calls.not_found("That group has been deleted.")
  group = checked(db, saved.kind, change.over(details_of(saved)), for_id: id)
  db.groups.put(id, group)
  details_of(group)
}

export mutation delete(_: Staff, edit db: State, seen: Seen<Group>) {
  claim promises.only_group_differs(old db, db, seen.value.id)
  claim if succeeds { db.groups.row(seen.value.id) is none }

  id = seen.value.id
  saved = db.groups.get(id) else return
  seen.check_unchanged(saved.shown(id))
  db.groups.remove(id)
}

fn details_of(group: SavedGroup) -> GroupDetails {
  GroupDetails { name: group.name, setting_ids: group.setting_ids }
}

// Returns the group as it should be saved, with each setting once and in its list's order.
fn checked(db: State, kind: Kind, details: GroupDetails, for_id: GroupId?) -> SavedGroup {
  claim if succeeds {
    result.kind == kind
      and (every id: SettingId { result.setting_ids.has(id) == details.setting_ids.has(id) })
      and promises.is_part_of_its_list(db, result)
      and promises.is_unlike_the_rest(db, for_id, result)
  }

  all = db.lists()
  name = names.checked_for_list(all, kind, details.name, for_id)
  listed = all.of_kind(kind).map(setting => setting.id)
  if not details.setting_ids.all(id => listed.has(id)) {
    fail calls.invalid("One of those settings isn't on the list of {kind.name}s.")
  }

  setting_ids = listed.filter(id => details.setting_ids.has(id))
  if setting_ids.size < 2 { fail calls.invalid("A group needs two or more settings.") }
  if listed.all(id => setting_ids.has(id)) {
    fail calls.invalid("A group can't be its whole list. Leave out at least one {kind.name}.")
  }

  if all.groups.first_where(it => for_id != it.id and it.has_just(setting_ids)) is some(twin) {
    fail calls.invalid("{twin.name} already has just those settings.")
  }

  prove every id: SettingId { listed.has(id) == (db.settings.row(id)?.kind == kind) }
  prove listed.all_distinct(it => it)
  prove setting_ids.all_distinct(it => it)
  prove setting_ids[1] != setting_ids[0]
  SavedGroup { kind, name, setting_ids }
}
