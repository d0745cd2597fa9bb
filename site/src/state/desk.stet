// The operator's plan, and every way that she can change it.
import storage
import ../rules/plan { Plan }
import ../rules/presets { Preset }

live saved = storage.slot("plan", Plan { clauses: Preset.first_draft.clauses() })

pub live current = @saved.value
