// The network has one machine at each of these places.
import json { Json }

pub table Place | label: Str | address: Str {
  metro         | "Metro"    | "Pantitlán station"
  market        | "Market"   | "La Merced"
  factory       | "Factory"  | "Vallejo, gate 2"
  mall          | "Mall"     | "Polanco"
  village       | "Village"  | "Tepoztlán square"
}

Place is Json
