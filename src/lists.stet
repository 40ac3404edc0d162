// The lists of browsers, devices and languages. Everyone reads them, and leads edit them.
import calls
import unicode
import server/backend { Staff, User }
import ../share/settings { Kind, Lists }
import ./access
import ./rules { max_list_size }
import ./state { SavedSetting, State }

pub type SettingName = state.SettingName

export query all(user: User, db: State) -> Lists { access.lists(db, user) }

export mutation add(_: Staff, edit db: State, kind: Kind, name: SettingName) {
  if db.settings.count_by(it => it.kind, Int(kind)) >= max_list_size {
    fail calls.invalid("A list can have up to {max_list_size} settings.", field: "name")
  }

  if db.settings.find(it => it.name, state.name_key(kind, name)) is some((_, same)) {
    fail calls.invalid("{same.name} is already on this list.", field: "name")
  }

  db.last_setting_id += 1
  db.settings.insert(db.last_setting_id, SavedSetting { kind, name: trimmed(name) })
}

fn trimmed(name: SettingName) -> SettingName {
  SettingName.of(Text(unicode.trim(name))) else fail calls.invalid("Enter a name.", field: "name")
}
