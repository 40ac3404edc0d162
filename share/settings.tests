// Tests call a setting or a group by its name, and write a setup as the page does.

pub fn id_of(lists: Lists, name: Str) -> Int {
  if lists.settings.first_where(it => it.name == name) is some(setting) { return setting.id }
  lists.groups.first_where(it => it.name == name)?.id else panic("that isn't on a list")
}

// Reads a setup such as "Safari, iPhone, French".
pub fn setup_of(lists: Lists, names: Str) -> Setup {
  ids = names.split_text(", ").list().map(name => id_of(lists, name))
  Setup { browser: ids[0], device: ids[1], language: ids[2] }
}
