// What a machine is called, in a plan or in a file.
import unicode
import ./places { Place }

part old_saves/name

const longest_name = 24

// The key is worked out once, since names are matched at every replay.
pub type Name { pub readonly text: Text, pub readonly key: Text }

// A blank Braille cell isn't a space to Unicode, but it's drawn as one.
fn is_gap(letter: Char) -> Bool { letter.is_space() or letter == '\u{2800}' }

fn is_zero_width(letter: Char) -> Bool {
  unicode.is_default_ignorable(letter) or unicode.category(letter) == :control
}

// The words with one plain space between them, and no zero-width characters.
fn visible(typed: Str) -> Text {
  var kept = ""
  for letter in typed.chars {
    if is_gap(letter) { kept.add(" ") } else if not is_zero_width(letter) { kept.push_char(letter) }
  }

  unicode.words(kept).join(" ")
}

// A letter and its accent are one character, however they were typed. So is an emoji that
// zero-width characters hold together, which makes some names shorter as typed than as matched.
pub fn Name.of(typed: Str) -> Name? {
  spec trimmed = unicode.trim(typed)
  spec seen = visible(typed)
  claim (result is not none)
    == (not seen.is_empty()
      and (unicode.grapheme_count(trimmed) <= 24 or unicode.grapheme_count(seen) <= 24))
  claim if result is some(name) { name.text == trimmed and name.key == unicode.name_key(seen) }

  (text, words) = (unicode.trim(typed), visible(typed))
  length = min(unicode.grapheme_count(text), unicode.grapheme_count(words))
  if words.is_empty() or length > longest_name { return none }
  Name { text, key: unicode.name_key(words) }
}

// The opening plan's machines are named after their places.
pub fn Name.after(place: Place) -> Name { Name { text: place.label, key: place.name } }

pub fn Name.matches(self, other: Name) -> Bool { @key == other.key }

pub Name is Shown {
  fn text(self) -> Text { @text }
}

pub Name is FromText {
  fn read(text: Str) -> Name? { Name.of(text) }
}
