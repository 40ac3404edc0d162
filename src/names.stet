// When two names are the same, whether they're settings' or people's.
import unicode
import ../share/explanations { everywhere_name }

// Leaves out what a reader wouldn't notice: case, invisible marks, and how the words are spaced.
// No unique index can use this, since saved names that clash would stop the server.
pub fn as_read(name: Str) -> Text {
  var visible = ""
  for c in name.chars {
    if not unicode.is_default_ignorable(c) { visible.push_char(c) }
  }

  unicode.name_key(unicode.words(visible).join(" "))
}

// Whether a setting or a group would come to read as the explanation Everywhere does. One that an
// older release saved with that name can keep it.
pub fn becomes_everywhere(saved: Text?, name: Str) -> Bool {
  reserved = as_read(everywhere_name)
  as_read(name) == reserved and saved.map(it => as_read(it)) != reserved
}
