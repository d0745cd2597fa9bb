// The weekend that's being replayed.
import storage
import ../rules/weekend { Weekend }

live saved = storage.slot("weekend", Weekend.invented(:payday, 1))

pub live current = @saved.value
pub live is_unreadable = @saved.is_unreadable
pub live visits = @current.visits()

pub fn use(chosen: Weekend) { @saved.set(chosen) }
