// Which crews have withdrawn.
import unicode
import ./schedule { name_key }

pub type ScratchError = blank_name | named_twice(Text) | unknown_crew(Text)

pub fn ScratchError.message(self) -> Text {
  match self {
    :blank_name => "--scratch has a blank name"
    :named_twice(name) => "--scratch has \"{name}\" twice"
    :unknown_crew(name) => "--scratch has \"{name}\", which isn't one of the crews"
  }
}

// Returns the crews that the names stand for, spelled and ordered as in `crews`.
pub fn named_crews(crews: [Text], names: [Text]) -> List<Text> {
  known = Set.of(crews.map(crew => name_key(crew)))
  var named = Set<Text>()

  // They're sorted so that the same mistake is reported, whatever their order.
  for typed in names.sorted() {
    name = unicode.trim(typed)
    key = name_key(name)
    if key == name_key("") { fail ScratchError.blank_name }
    if not known.has(key) { fail ScratchError.unknown_crew(name) }
    if not named.add(key) { fail ScratchError.named_twice(name) }
  }

  crews.filter(crew => named.has(name_key(crew)))
}
