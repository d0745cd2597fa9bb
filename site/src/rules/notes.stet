// Banknotes, and bundles of them. A bundle is either what a machine holds or what it pays out.
import json { Json }

pub const cassette_size = 3000

pub table Note | pesos: Int {
  fifty        | 50
  hundred      | 100
  two_hundred  | 200
  five_hundred | 500
}

Note is Json

pub type NoteCount = Int where 0 <= it <= cassette_size, "A cassette holds 0 to 3,000 notes."

pub data Bundle {
  fifties: NoteCount = 0,
  hundreds: NoteCount = 0,
  two_hundreds: NoteCount = 0,
  five_hundreds: NoteCount = 0,
}

Bundle is Json

pub fn Bundle.count(self, note: Note) -> NoteCount {
  match note {
    :fifty => @fifties
    :hundred => @hundreds
    :two_hundred => @two_hundreds
    :five_hundred => @five_hundreds
  }
}

pub fn Bundle.with_count(self, note: Note, count: NoteCount) -> Bundle {
  match note {
    :fifty => Bundle { ..self, fifties: count }
    :hundred => Bundle { ..self, hundreds: count }
    :two_hundred => Bundle { ..self, two_hundreds: count }
    :five_hundred => Bundle { ..self, five_hundreds: count }
  }
}

pub fn Bundle.note_count(self) -> Int {
  claim result == Note.all.sum(note => Int(@count(note)))

  @fifties + @hundreds + @two_hundreds + @five_hundreds
}

// Small notes are the ones that a bus driver or a taco stand can change.
pub fn Bundle.small_count(self) -> Int { @fifties + @hundreds }

pub fn Bundle.pesos(self) -> Int {
  claim result == Note.all.sum(note => note.pesos * @count(note))

  50 * @fifties + 100 * @hundreds + 200 * @two_hundreds + 500 * @five_hundreds
}

pub fn Bundle.covers(self, part: Bundle) -> Bool {
  claim result == every note: Note { part.count(note) <= @count(note) }

  part.fifties <= @fifties
    and part.hundreds <= @hundreds
    and part.two_hundreds <= @two_hundreds
    and part.five_hundreds <= @five_hundreds
}

pub fn Bundle.without(self, part: Bundle) -> Bundle {
  proved require @covers(part)
  claim every note: Note { result.count(note) == @count(note) - part.count(note) }

  Bundle {
    fifties: @fifties - part.fifties,
    hundreds: @hundreds - part.hundreds,
    two_hundreds: @two_hundreds - part.two_hundreds,
    five_hundreds: @five_hundreds - part.five_hundreds,
  }
}
