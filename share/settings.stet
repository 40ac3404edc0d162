// The lead's three lists, from which every setup is chosen.
import json { Json }

pub table Kind | label: Str | plural: Str {
  browser      | "Browser"  | "Browsers"
  device       | "Device"   | "Devices"
  language     | "Language" | "Languages"
}

pub type SettingId = Int

// A retired setting can't be put in a new setup. It still counts everywhere else.
pub data Setting { key id: SettingId, kind: Kind, name: Text, is_retired: Bool = false }

pub type GroupId = Int

// A family of settings from one list, such as iOS. It's never part of a setup.
pub data Group { key id: GroupId, kind: Kind, name: Text, setting_ids: List<SettingId> }

pub fn Group.has_just(self, ids: [SettingId]) -> Bool {
  ids.all(id => @setting_ids.has(id)) and @setting_ids.all(id => ids.has(id))
}

// The settings and the groups are in the order in which they were added.
pub data Lists { settings: List<Setting>, groups: List<Group> = [] }

pub fn Lists.of_kind(self, kind: Kind) -> List<Setting> {
  @settings.filter(setting => setting.kind == kind)
}

pub fn Lists.groups_of(self, kind: Kind) -> List<Group> { @groups.filter(it => it.kind == kind) }

// What a new setup can have.
pub fn Lists.on_offer(self, kind: Kind) -> List<Setting> {
  @of_kind(kind).filter(setting => not setting.is_retired)
}

pub fn Lists.can_make_a_setup(self) -> Bool { Kind.all.all(kind => not @on_offer(kind).is_empty()) }

pub fn Lists.find(self, id: SettingId) -> read Setting? { @settings.first_where(it => it.id == id) }

pub fn Lists.find_group(self, id: GroupId) -> read Group? { @groups.first_where(it => it.id == id) }

pub fn Lists.is_in_group(self, id: SettingId, group_id: GroupId) -> Bool {
  @groups.any(it => it.id == group_id and it.setting_ids.has(id))
}

// Gives the settings' names, as in "Safari, iPad, French".
pub fn Lists.describe(self, ids: [SettingId], separator: Str = ", ") -> Text {
  ids.filter_map(id => @find(id)?.name).join(separator)
}

// Says why a group stops this setting from being deleted, if one does.
pub fn Lists.reason_to_keep(self, setting: Setting) -> Text? {
  claim (result is none) == every group in @groups {
    not group.setting_ids.has(setting.id)
      and (group.kind != setting.kind or any other in @settings {
        other.kind == setting.kind
          and other.id != setting.id
          and not group.setting_ids.has(other.id)
      })
  }

  if @groups.first_where(it => it.setting_ids.has(setting.id)) is some(group) {
    return "{setting.name} is in {group.name}, so it can only be retired."
  }

  others = @settings.filter(it => it.kind == setting.kind and it.id != setting.id)
  group = try @groups.first_where(
    it => it.kind == setting.kind and others.all(other => it.setting_ids.has(other.id))
  )
  "Without {setting.name}, {group.name} would be the whole list, so it can only be retired."
}

pub data Setup { browser: SettingId, device: SettingId, language: SettingId }

pub Setup is Ordered
pub Setup is Json

pub fn Setup.ids(self) -> List<SettingId> { [@browser, @device, @language] }
