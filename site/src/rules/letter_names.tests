pub data SavedName { kind: Kind, original: Name, words: Text }

// The model decides for itself which names count, so it needs them just as they're saved.
pub fn saved_names(names: LetterNames) -> List<SavedName> {
  names.entries.map(it => SavedName { kind: it.kind, original: it.original, words: it.words })
}

test "a name is trimmed, and found however the file spells its feature" {
  var names = LetterNames()
  names.give(:feature, Name("wh_out"), each(" Webhooks ", "\u{a0}Webhooks\t"))
  expect names.in_letters(:feature, Name("WH_OUT")) == "Webhooks"
  names.give(:feature, Name("WH_OUT"), "Web  hooks")
  expect names.in_letters(:feature, Name("wh_out")) == "Web  hooks" and names.entries.size == 1
}

test "a name that can't be seen is cleared, and leaves nothing behind" {
  var names = LetterNames()
  names.give(:feature, Name("wh_out"), "Webhooks")
  names.give(:feature, Name("WH_OUT"), each("", "   ", "\u{a0}", " \u{200b}", "\u{ad} \u{3164}"))
  expect names.in_letters(:feature, Name("wh_out")) == "wh_out" and names == LetterNames()
}

test "a plan and a feature that the file calls the same are named separately" {
  var names = LetterNames()
  names.give(:plan, Name("api"), "Developer")
  expect names.in_letters(:feature, Name("api")) == "api"
  names.give(:feature, Name("api"), "API access")
  expect names.in_letters(:plan, Name("api")) == "Developer"
  names.give(:plan, Name("api"), "")
  expect names.in_letters(:feature, Name("api")) == "API access"
}
