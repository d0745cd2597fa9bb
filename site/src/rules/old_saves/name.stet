// Verbatim names, and the names that they're given when they won't do today.
part of names

// A name as it was saved when every space and character counted, so it may have nothing visible.
pub data VerbatimName { text: Text }

pub VerbatimName is Shown {
  fn text(self) -> Text { @text }
}

pub VerbatimName is FromText {
  fn read(text: Str) -> VerbatimName? { VerbatimName { text } }
}

// This stands in for a saved name that has nothing visible, both in a plan and in a file, so that
// the machine keeps its withdrawals.
pub const no_name = Name { text: "(no name)", key: "(no name)" }

// The first of "Name", "Name (2)", "Name (3)" and so on that isn't taken.
pub fn Name.unlike(self, taken: [Name]) -> Name {
  claim every other in taken { other.key != result.key }

  // An upgrade calls this and mustn't panic, so it counts by a list's size, which can't overflow.
  var name = copy self, tried = List<Name>()
  while taken.any(other => other.matches(name)) {
    tried.push(copy name)
    suffix = " ({tried.size + 1})"
    stem = unicode.first_graphemes(@text, longest_name - suffix.size)
    if Name.of("{stem}{suffix}") is some(numbered) { name = numbered }
  }

  name
}
