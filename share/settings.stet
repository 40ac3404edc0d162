// The lead's three lists, from which every setup is chosen.
import json { Json }

pub table Kind | label: Str | plural: Str {
  browser      | "Browser"  | "Browsers"
  device       | "Device"   | "Devices"
  language     | "Language" | "Languages"
}

pub type SettingId = Int

// A retired setting can't be put in a new setup. It still counts everywhere else.
pub data Setting { key id: SettingId, kind: Kind, name: Text, is_retired: Bool = false }

// The settings are in the order in which they were added.
pub data Lists { settings: List<Setting> }

pub fn Lists.of_kind(self, kind: Kind) -> List<Setting> {
  @settings.filter(setting => setting.kind == kind)
}

// What a new setup can have.
pub fn Lists.on_offer(self, kind: Kind) -> List<Setting> {
  @of_kind(kind).filter(setting => not setting.is_retired)
}

pub fn Lists.can_make_a_setup(self) -> Bool { Kind.all.all(kind => not @on_offer(kind).is_empty()) }

pub fn Lists.find(self, id: SettingId) -> read Setting? { @settings.first_where(it => it.id == id) }

// Gives the settings' names, as in "Safari, iPad, French".
pub fn Lists.describe(self, ids: [SettingId], separator: Str = ", ") -> Text {
  ids.filter_map(id => @find(id)?.name).join(separator)
}

pub data Setup { browser: SettingId, device: SettingId, language: SettingId }

pub Setup is Ordered
pub Setup is Json

pub fn Setup.ids(self) -> List<SettingId> { [@browser, @device, @language] }
