// The operator's plan, and every way that she can change it.
import ../rules/plan { Plan }
import ../rules/presets { Preset }

pub live current = Plan { clauses: Preset.first_draft.clauses() }
