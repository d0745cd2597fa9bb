// What a machine is called, in a plan or in a file.
import unicode
import ./places { Place }

const longest_name = 24

// The key is worked out once, since names are matched at every replay.
pub type Name { pub readonly text: Text, pub readonly key: Text }

// A letter and its accent are one character, however they were typed.
pub fn Name.of(typed: Str) -> Name? {
  claim (result is not none) == (1 <= unicode.grapheme_count(unicode.trim(typed)) <= 24)
  claim if result is some(name) {
    name.text == unicode.trim(typed) and name.key == unicode.name_key(name.text)
  }

  text = unicode.trim(typed)
  if not (1 <= unicode.grapheme_count(text) <= longest_name) { return none }
  Name { text, key: unicode.name_key(text) }
}

// The opening plan's machines are named after their places.
pub fn Name.after(place: Place) -> Name { Name { text: place.label, key: place.name } }

pub fn Name.matches(self, other: Name) -> Bool { @key == other.key }

pub Name is Shown {
  fn text(self) -> Text { @text }
}

pub Name is FromText {
  fn read(text: Str) -> Name? { Name.of(text) }
}
