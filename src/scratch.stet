// Which crews have withdrawn, and who is left without them.
import unicode
import ./naming { Roster, blank_key, name_key, typed_key }

pub type ScratchError = blank_name | named_twice(Text) | unknown_crew(Text)

pub ScratchError is Shown {
  fn text(self) -> Text {
    match self {
      :blank_name => "--scratch has a blank name"
      :named_twice(name) => "--scratch has \"{name}\" twice"
      :unknown_crew(name) => "--scratch has \"{name}\", which isn't one of the crews"
    }
  }
}

// Returns the crews that the names stand for, spelled and ordered as in `crews`.
pub fn named_crews(crews: [Text], names: [Text]) -> List<Text> {
  claim succeeds == are_all_crews(names, crews)
  claim if succeeds { result == crews.filter(crew => is_named(crew, names)) }

  // A slip of the pen is never passed over, which would leave a withdrawn crew in the draw.
  claim if succeeds {
    every typed in names {
      any crew in result { name_key(crew) == typed_key(typed) }
    }
  }

  known = Set.of(crews.map(crew => name_key(crew)))
  var named = Set<Text>()

  // They're sorted so that the same mistake is reported, whatever their order.
  in_order = names.sorted()
  proof permutation_distinct(names, in_order, typed => typed_key(typed))
  proof permutation_has_same_items(names, in_order)
  for at, typed in in_order {
    invariant every i in 0..at {
      every j in 0..i { typed_key(in_order[i]) != typed_key(in_order[j]) }
    }

    invariant every done in 0..at {
      typed_key(in_order[done]) != blank_key() and known.has(typed_key(in_order[done]))
    }

    invariant every key: Text {
      named.has(key) == any done in 0..at { typed_key(in_order[done]) == key }
    }

    name = unicode.trim(typed)
    key = name_key(name)
    prove names.has(typed)
    prove if any crew in crews { name_key(crew) == key } { known.has(key) }
    if key == blank_key() { fail ScratchError.blank_name }
    if not known.has(key) { fail ScratchError.unknown_crew(name) }
    prove if named.has(key) { not in_order.all_distinct(other => typed_key(other)) }

    if not named.add(key) { fail ScratchError.named_twice(name) }
  }

  prove in_order.all_distinct(typed => typed_key(typed))
  prove every key: Text {
    known.has(key) == any crew in crews { name_key(crew) == key }
  }

  prove every typed in names {
    named.has(typed_key(typed)) and known.has(typed_key(typed)) and typed_key(typed) != blank_key()
  }

  proof filter_same(crews, crew => named.has(name_key(crew)), crew => is_named(crew, names))
  crews.filter(crew => named.has(name_key(crew)))
}

spec fn is_named(crew: Text, names: [Text]) -> Bool {
  any typed in names { typed_key(typed) == name_key(crew) }
}

// None of the names is blank, each is a crew's, and no two are the same crew's.
spec fn are_all_crews(names: [Text], crews: [Text]) -> Bool {
  names.all_distinct(typed => typed_key(typed)) and every typed in names {
    key = typed_key(typed)
    key != blank_key() and any crew in crews { name_key(crew) == key }
  }
}

pub proof fn order_is_ignored(crews: [Text], names: [Text], reordered: [Text]) {
  require is_permutation(names, reordered)
  claim if named_crews(crews, names) succeeds {
    named_crews(crews, reordered) succeeds
      and named_crews(crews, names) == named_crews(crews, reordered)
  }

  filter_same(crews, crew => is_named(crew, names), crew => is_named(crew, reordered))
}

// The keys of a row's names, without the blank ones and the scratched ones.
pub spec fn left_in(row: [Text], scratched: [Text]) -> [Text] {
  row
    .map(cell => typed_key(cell))
    .filter(key => key != blank_key() and not is_among(key, scratched))
}

pub spec fn is_among(key: Text, names: [Text]) -> Bool {
  any name in names { name_key(name) == key }
}

pub fn keys_of(names: [Text]) -> Set<Text> {
  claim every key: Text { result.has(key) == is_among(key, names) }

  Set.of(names.map(name => name_key(name)))
}

// Returns the crews that aren't scratched.
pub fn still_entered(roster: Roster, scratched: [Text]) -> List<Text> {
  claim naming.are_told_apart(result) and naming.are_printed_apart(result)
  claim result == roster.names.filter(crew => not is_among(name_key(crew), scratched))
  claim every crew in scratched { not result.has(crew) }
  claim if scratched.is_empty() { result.size == roster.names.size }

  crews = roster.names
  struck = keys_of(scratched)
  proof filter_same(
    crews,
    crew => not struck.has(name_key(crew)),
    crew => not is_among(name_key(crew), scratched),
  )
  crews.filter(crew => not struck.has(name_key(crew)))
}
