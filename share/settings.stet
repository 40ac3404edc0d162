// The lead's three lists, from which every setup is chosen.

pub table Kind | label: Str | plural: Str {
  browser      | "Browser"  | "Browsers"
  device       | "Device"   | "Devices"
  language     | "Language" | "Languages"
}

pub type SettingId = Int

pub data Setting { key id: SettingId, kind: Kind, name: Text }

// The settings are in the order in which they were added.
pub data Lists { settings: List<Setting> }

pub fn Lists.of_kind(self, kind: Kind) -> List<Setting> {
  @settings.filter(setting => setting.kind == kind)
}
