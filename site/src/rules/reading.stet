// How a name reads to someone who has only their letter. A file's names are told apart more
// strictly, in names.stet.
import unicode

// Two names read the same if this is equal for both.
pub fn as_read(name: Str) -> Text {
  var seen = ""
  for char in name.chars {
    if not unicode.is_default_ignorable(char) { seen.push_char(char) }
  }

  unicode.name_key(seen)
}

pub fn looks_blank(name: Str) -> Bool {
  name.chars.all(char => char.is_space() or unicode.is_default_ignorable(char))
}
