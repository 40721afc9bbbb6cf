// What a crew's name is, and when two spellings are the same name.
import unicode

// All the crews, with any scratched ones. Only `new` makes one, so its names have been checked.
pub type Roster { pub readonly names: List<Text> }
  claim are_told_apart(@names)
  claim are_printed_apart(@names)

pub type NameError = no_crews | blank_name | dash_name | same_name(Text)

pub NameError is Shown {
  fn text(self) -> Text {
    match self {
      :no_crews => "there are no crews"
      :blank_name => "a crew's name is blank"
      :dash_name => "a crew can't be called \"-\", which stands for an empty lane"
      :same_name(name) => "two crews are called \"{name}\""
    }
  }
}

// Trims the names, and checks that they tell the crews apart.
pub fn Roster.new(names: [Text]) -> Roster {
  claim if succeeds { result.names.size == names.size }

  if names.is_empty() { fail NameError.no_crews }
  var crews = List<Text>(), seen = Set<Text>()
  for typed in names {
    // So a name with a new key differs from all the earlier ones.
    invariant every earlier in crews { seen.has(name_key(earlier)) }

    name = unicode.trim(typed)
    key = name_key(name)
    if key == blank_key() { fail NameError.blank_name }
    if key == name_key("-") { fail NameError.dash_name }
    if not seen.add(key) { fail NameError.same_name(name) }
    crews.push(name)
  }

  Roster { names: crews }
}

// Names are compared as the report prints them, since that's all that a crew has to go by.
pub fn name_key(name: Str) -> Text {
  claim result == as_read(printed(name))

  as_read(unicode.format_table([[name]], []))
}

// The key of a name that shows nothing. The prover couldn't tie a constant to `name_key`.
pub fn blank_key() -> Text { name_key("") }

// The key of a name as it stands in a list or a cell, with any spaces around it.
pub spec fn typed_key(typed: Str) -> Text { name_key(unicode.trim(typed)) }

// Leaves out what a reader doesn't see or doesn't count: invisible characters, spacing and case.
fn as_read(text: Str) -> Text {
  var visible = ""
  for character in text.chars {
    if not unicode.is_default_ignorable(character) { visible.push_char(character) }
  }

  unicode.name_key(unicode.words(visible).join(" "))
}

// No two crews have the same name, and none has the dash that stands for an empty lane.
pub spec fn are_told_apart(names: [Text]) -> Bool {
  every i in 0..names.size {
    names[i] != "-" and every j in 0..i { names[i] != names[j] }
  }
}

// The same goes for the names as a table prints them, and none is printed as an empty cell.
pub spec fn are_printed_apart(names: [Text]) -> Bool {
  every i in 0..names.size {
    printed(names[i]) != printed("-")
      and printed(names[i]) != printed("")
      and every j in 0..i { printed(names[i]) != printed(names[j]) }
  }
}

// A table leaves some characters out, and replaces others.
spec fn printed(name: Str) -> Text { unicode.format_table([[name]], []) }
