// Where a machine can be. The page calls it a location.
import json { Json }

pub table Place | label: Str {
  metro         | "Metro"
  market        | "Market"
  factory       | "Factory"
  mall          | "Mall"
  village       | "Village"
}

Place is Json
