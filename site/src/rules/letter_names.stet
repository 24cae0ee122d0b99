// What the letters call the old plans and the features, where that isn't the file's name.
import json { Json }
import unicode
import ./names { Name, looks_blank }

// A plan and a feature may have the same name in the file, and are still named separately.
pub table Kind | label: Str {
  plan         | "Plan"
  feature      | "Feature"
}

// Whatever is typed or saved becomes a name only by `Words.of`, so one that looks blank is none.
pub type Words = Text where not looks_blank(it)

pub data LetterName { kind: Kind, original: Name, words: Words }

pub type LetterNames { entries: List<Entry> = [] }

// A name as it's saved. An earlier version took some that aren't `Words`, such as a lone soft
// hyphen, and its requests still have to open.
data Entry { kind: Kind, original: Name, words: SavedWords }
type SavedWords = Text where not it.is_blank()

pub LetterNames is Json

pub fn LetterNames.new() -> LetterNames { LetterNames {} }

fn Entry.is_for(self, kind: Kind, name: Name) -> Bool { @kind == kind and @original.is_same(name) }

fn Entry.name(self) -> LetterName? {
  LetterName { kind: @kind, original: @original, words: try Words.of(@words) }
}

pub fn LetterNames.all(self) -> List<LetterName> {
  // Every saved name is there, unless it looks blank.
  claim every entry in @entries {
    result.any(
      it => it.kind == entry.kind and it.original == entry.original and it.words == entry.words
    ) == not looks_blank(entry.words)
  }

  @entries.filter_map(entry => entry.name())
}

pub fn LetterNames.given(self, kind: Kind, name: Name) -> Words? {
  // No letter has a gap where a lost feature should be, and no name that can be seen is missed.
  claim match result {
    some(words) => not looks_blank(words)
    none => every entry in @entries { not entry.is_for(kind, name) or looks_blank(entry.words) }
  }

  for entry in @entries {
    if entry.is_for(kind, name) and entry.name() is some(it) { return it.words }
  }

  none
}

pub fn LetterNames.in_letters(self, kind: Kind, name: Name) -> Text {
  // It's the file's name, or else one that was given for this very plan or feature.
  spec own = @all().filter(it => it.kind == kind and it.original.is_same(name))
  claim if own.is_empty() {
    result == name.label
  } else {
    any it in own { result == it.words }
  }

  @given(kind, name) else name.label
}

// Typing something that looks blank clears the name.
pub fn LetterNames.give(edit self, kind: Kind, name: Name, typed: Str) {
  // The name holds however a file spells that plan or feature, and no other's changes.
  claim every other_kind: Kind {
    every other: Name {
      @given(other_kind, other)
        == if other_kind == kind and other.is_same(name) {
          Words.of(unicode.trim(typed))
        } else {
          (old self).given(other_kind, other)
        }
    }
  }

  words = Words.of(unicode.trim(typed)) else {
    @entries.retain(entry => not entry.is_for(kind, name))
    return
  }

  // allow(slow-guard): it's checked once an edit, and names.tests shows that it can't fail.
  saved: SavedWords = words

  // An entry keeps its place, or one that the file lacks would jump about in the form.
  if @entries.find_where(entry => entry.is_for(kind, name)) is some(at) {
    @entries[at].words = saved
  } else {
    @entries.push(Entry { kind, original: name, words: saved })
  }
}
