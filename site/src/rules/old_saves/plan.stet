// A plan as it was saved when there was one machine at each place, and they all had one slot.
part of plan

import ../machines { usual_load }
import ../mixes { Slot }
import ../notes { Bundle }

data FiveMachinePlan {
  clauses: List<Clause> = [],
  loads: List<Bundle> = Place.all.map(usual_load),
  slot: Slot = 40,
} where loads.size == Place.all.size

pub FiveMachinePlan is Json
