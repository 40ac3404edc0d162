// Which names a person, a setting or a group can be given, and when a text shows nothing. No saved
// type or unique index can use these, since what an older release saved would stop the server.
import calls
import unicode
import ../share/explanations { everywhere_name }
import ../share/settings { Kind, Lists }
import ./state { SettingName, State }

// ## How a text reads

// Two names are the same if this gives the same for both. It leaves out what a reader wouldn't
// notice: case, invisible marks, and how the words are spaced.
pub fn as_read(name: Str) -> Text {
  var visible = ""
  for c in name.chars {
    if not draws_nothing(c) { visible.push_char(c) }
  }

  unicode.name_key(unicode.words(visible).join(" "))
}

pub fn shows_nothing(text: Str) -> Bool { as_read(text).is_empty() }

fn draws_nothing(c: Char) -> Bool {
  match c {
    '\t' | '\n' | '\r' => false  // These are drawn as a space between words.
    '\u{2800}' | '\u{1d159}' => true  // a Braille cell with no dots, and a note with no head
    '\u{fff9}'..='\u{fffc}' => true  // marks for annotations and embedded objects
    '\u{13430}'..='\u{13442}' | '\u{16fe4}' => true  // controls and blanks of ancient scripts
    else => unicode.is_default_ignorable(c) or unicode.category(c) is :control
  }
}

// With one of these, "nnA" can be drawn as "Ann".
pub fn has_direction_override(name: Str) -> Bool {
  name.contains("\u{202d}") or name.contains("\u{202e}")
}

// ## What can be saved

// What's already saved may be kept, even if it would now be refused. So each check below lets a
// text through if this is true of it.
fn is_kept(text: Str, saved: Text?) -> Bool { saved == text }

// For a fault's title or its steps.
pub fn check_shown(text: Str, saved: Text?, refusal: Str) {
  if is_kept(text, saved) { return }
  if shows_nothing(text) { fail calls.invalid(refusal) }
}

pub fn check_for_person(db: State, user_id: Str, name: Str) {
  if is_kept(name, db.names.get(user_id)) { return }
  check_legible(name)
  if namesake(db, user_id, name) is some(other) {
    fail calls.invalid(
      "Someone else is already called {other}. Choose a name that tells them apart."
    )
  }
}

// Gives the name, as it's saved, of anyone else whose name reads as this one does.
pub fn namesake(db: State, user_id: Str, name: Str) -> Text? {
  wanted = as_read(name)
  db.names.all()
    .to_list()
    .first_where(((id, other)) => id != user_id and as_read(other) == wanted)?.1
}

// Checks the name of a setting or a group, which has no id yet if it's new. Returns the name as it
// should be saved, which is trimmed unless it's kept.
pub fn checked_for_list(lists: Lists, kind: Kind, name: SettingName, for_id: Int?) -> SettingName {
  taken = lists.of_kind(kind).map(it => (it.id, it.name))
    + lists.groups_of(kind).map(it => (it.id, it.name))
  saved = taken.first_where(it => for_id == it.0)?.1
  if is_kept(name, saved) { return name }
  check_legible(name)
  wanted = as_read(name)
  for (id, other) in taken {
    if for_id != id and as_read(other) == wanted {
      fail calls.invalid("{other} is already on this list.")
    }
  }

  check_not_everywhere(name, saved)
  SettingName.of(Text(unicode.trim(name))) else panic("only spaces were removed")
}

// Refuses a name that nobody and nothing can be given, even if it's free.
fn check_legible(name: Str) {
  if shows_nothing(name) { fail calls.invalid("Enter a name.") }
  if has_direction_override(name) {
    fail calls.invalid(
      "That name has a hidden mark that changes the order of its letters. Type it afresh."
    )
  }
}

// Here what's kept is how the name reads, so one that's called Everywhere can still be respelled.
fn check_not_everywhere(name: Str, saved: Text?) {
  wanted = as_read(name)
  if is_kept(wanted, saved.map(it => as_read(it))) { return }
  if wanted == as_read(everywhere_name) {
    fail calls.invalid("Everywhere is the name of an explanation. Choose another name.")
  }
}
