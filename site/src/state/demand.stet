// The weekend that's being replayed.
import ../rules/weekend { invent }

pub live visits = invent(:payday, 1)
