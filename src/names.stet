// When two names are the same, whether they're settings' or people's, and when a text shows
// nothing. No saved type or unique index can use these, since what an older release saved would
// stop the server.
import calls
import unicode
import ../share/explanations { everywhere_name }

// Leaves out what a reader wouldn't notice: case, invisible marks, and how the words are spaced.
pub fn as_read(name: Str) -> Text {
  var visible = ""
  for c in name.chars {
    if not draws_nothing(c) { visible.push_char(c) }
  }

  unicode.name_key(unicode.words(visible).join(" "))
}

pub fn shows_nothing(text: Str) -> Bool { as_read(text).is_empty() }

fn draws_nothing(c: Char) -> Bool {
  match c {
    '\t' | '\n' | '\r' => false  // These are drawn as a space between words.
    '\u{2800}' | '\u{1d159}' => true  // a Braille cell with no dots, and a note with no head
    '\u{fff9}'..='\u{fffc}' => true  // marks for annotations and embedded objects
    '\u{13430}'..='\u{13442}' | '\u{16fe4}' => true  // controls and blanks of ancient scripts
    else => unicode.is_default_ignorable(c) or unicode.category(c) is :control
  }
}

// With one of these, "nnA" can be drawn as "Ann".
pub fn has_direction_override(name: Str) -> Bool {
  name.contains("\u{202d}") or name.contains("\u{202e}")
}

// Refuses a name that nobody and nothing can be given, even if it's free.
pub fn check_legible(name: Str) {
  if shows_nothing(name) { fail calls.invalid("Enter a name.") }
  if has_direction_override(name) {
    fail calls.invalid(
      "That name has a hidden mark that changes the order of its letters. Type it afresh."
    )
  }
}

// Whether a setting or a group would come to read as the explanation Everywhere does. One that an
// older release saved with that name can keep it.
pub fn becomes_everywhere(saved: Text?, name: Str) -> Bool {
  reserved = as_read(everywhere_name)
  as_read(name) == reserved and saved.map(it => as_read(it)) != reserved
}
