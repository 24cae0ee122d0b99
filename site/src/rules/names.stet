// When two names count as the same. There are two answers:
// - A customer file's plans and features are `Name`s. Two files may spell one differently, so the
//   rules compare them by `is_same` and `is_in`, and never by `==`.
// - Someone who has only their letter can't see invisible characters either, so its words are
//   compared by `as_read`.
import unicode

// Only `Name.new` makes one, even when it's read from storage.
pub type Name { pub readonly label: Text, pub readonly folded: Text }

pub type OldPlan = Name
pub type Feature = Name

pub Name is Shown {
  fn text(self) -> Text { @label }
}

pub Name is FromText {
  fn read(text: Str) -> Name? { Name(text) }
}

pub fn Name.new(label: Str) -> Name {
  // An invisible character counts here, though it doesn't in `as_read`.
  claim result.label == label and result.folded == unicode.name_key(label)

  Name { label, folded: unicode.name_key(label) }
}

pub fn Name.is_same(self, other: Name) -> Bool { @folded == other.folded }

pub fn Name.is_in(self, names: [Name]) -> Bool { names.any(name => @is_same(name)) }

// The same name, as the list spells it if it's there.
pub fn Name.as_in(self, names: [Name]) -> Name {
  claim result.is_same(self)

  names.first_where(name => @is_same(name)) else self
}

// Each name once, spelled and ordered as it first appears.
pub fn distinct(names: [Name]) -> List<Name> {
  claim every name in names { name.is_in(result) }
  claim every name in result { names.has(name) }

  var found = List<Name>()
  for name in names {
    if not name.is_in(found) { found.push(name) }
  }

  found
}

// Two names read the same if this is equal for both.
pub fn as_read(name: Str) -> Text {
  var seen = ""
  for char in name.chars {
    if not unicode.is_default_ignorable(char) { seen.push_char(char) }
  }

  unicode.name_key(seen)
}

pub fn looks_blank(name: Str) -> Bool {
  name.chars.all(char => char.is_space() or unicode.is_default_ignorable(char))
}

expect Name("Café").is_same(Name(" CAFE\u{301}")) and not Name("Café").is_same(Name("Cafe"))
expect distinct([Name("b"), Name("A"), Name("B"), Name("a")]) == [Name("b"), Name("A")]
