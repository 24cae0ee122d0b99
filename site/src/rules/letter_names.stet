// What the letters call the old plans and the features, where that isn't the file's name.
import unicode
import ./names { Name, looks_blank }

// A plan and a feature may have the same name in the file, and are still named separately.
pub table Kind | label: Str {
  plan         | "Plan"
  feature      | "Feature"
}

pub type Words = Text where not it.is_blank()

pub data LetterName { kind: Kind, original: Name, words: Words }

pub data LetterNames { entries: List<LetterName> = [] }

fn LetterName.is_for(self, kind: Kind, name: Name) -> Bool {
  @kind == kind and @original.is_same(name)
}

// An earlier version could save a name of only invisible characters, which counts as none.
pub fn LetterNames.visible(self) -> List<LetterName> {
  claim every entry in @entries { result.has(entry) == not looks_blank(entry.words) }

  @entries.filter(entry => not looks_blank(entry.words))
}

pub fn LetterNames.given(self, kind: Kind, name: Name) -> Words? {
  // So that no letter has a gap where a lost feature should be.
  claim if result is some(words) { not looks_blank(words) }

  @entries.first_where(entry => entry.is_for(kind, name) and not looks_blank(entry.words))?.words
}

pub fn LetterNames.in_letters(self, kind: Kind, name: Name) -> Text {
  // It's the file's name, or else one that was given for this very plan or feature.
  spec own = @visible().filter(entry => entry.kind == kind and entry.original.is_same(name))
  claim if own.is_empty() {
    result == name.label
  } else {
    any entry in own { result == entry.words }
  }

  @given(kind, name) else name.label
}

fn words_in(typed: Str) -> Words? {
  claim if result is some(words) {
    words == unicode.trim(typed)
  } else {
    looks_blank(unicode.trim(typed)) or unicode.trim(typed).is_blank()
  }

  trimmed = unicode.trim(typed)
  if looks_blank(trimmed) { none } else { Words.of(trimmed) }
}

// A blank entry clears the name.
pub fn LetterNames.give(edit self, kind: Kind, name: Name, typed: Str) {
  // The name holds however a file spells that plan or feature, and no other's changes.
  claim every other_kind: Kind {
    every other: Name {
      @given(other_kind, other)
        == if other_kind == kind and other.is_same(name) {
          words_in(typed)
        } else {
          (old self).given(other_kind, other)
        }
    }
  }

  words = words_in(typed) else {
    @entries.retain(entry => not entry.is_for(kind, name))
    return
  }

  // An entry keeps its place, or one that the file lacks would jump about in the form.
  if @entries.find_where(entry => entry.is_for(kind, name)) is some(at) {
    @entries[at].words = words
  } else {
    @entries.push(LetterName { kind, original: name, words })
  }
}
