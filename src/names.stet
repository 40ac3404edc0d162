// When two names are the same, whether they're settings' or people's.
import unicode

// Leaves out what a reader wouldn't notice: case, invisible marks, and how the words are spaced.
// No unique index can use this, since saved names that clash would stop the server.
pub fn as_read(name: Str) -> Text {
  var visible = ""
  for c in name.chars {
    if not unicode.is_default_ignorable(c) { visible.push_char(c) }
  }

  unicode.name_key(unicode.words(visible).join(" "))
}
