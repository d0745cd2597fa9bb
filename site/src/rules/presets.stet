// Sets of clauses to start from.
import ./clauses { Clause }
import ./places { Place }

pub table Preset | label: Str         | summary: Str {
  first_draft    | "First draft"      | "Small notes for most people, with room to do better."
  generous       | "Customers first"  | "Plenty of small notes, with no thought for Sunday."
  lasting        | "Last the weekend" | "Runs the cassettes down together, and guards the last $50s."
  no_rules       | "No rules"         | "Always the fewest notes."
}

pub fn Preset.clauses(self) -> List<Clause> {
  match self {
    :first_draft => [
      Clause { id: 1, wish: :at_least(2, :only(:fifty)), places: [:metro, :market], to: 500 },
      Clause {
        id: 2,
        wish: :at_least(2, :only(:hundred)),
        stock_test: :unless_low(:only(:hundred), 100),
      },
      Clause {
        id: 3,
        wish: :at_most(1, :only(:five_hundred)),
        stock_test: :only_if_low(:only(:five_hundred), 300),
      },
    ]
    :generous => [
      Clause { id: 1, wish: :at_least(2, :only(:fifty)) },
      Clause { id: 2, wish: :at_least(5, :small) },
      Clause { id: 3, wish: :at_most(0, :only(:five_hundred)), to: 1000 },
    ]
    :lasting => [
      Clause {
        id: 1,
        wish: :at_most(0, :only(:fifty)),
        stock_test: :only_if_low(:only(:fifty), 150),
      },
      Clause { id: 2, wish: :drain_evenly },
    ]
    :no_rules => []
  }
}

// A clause's id, and the order in which its places were picked, aren't part of what it says.
fn as_read(clause: Clause) -> Clause {
  Clause { ..clause, id: 0, places: Place.all.filter(place => clause.places.has(place)) }
}

// Clauses are the operator's own unless they're some preset's, in what each says, their order and
// their switches.
pub fn are_her_own(clauses: [Clause]) -> Bool {
  not Preset.all.any(preset => preset.clauses().map(as_read) == clauses.map(as_read))
}
