// The weekend that's being replayed, and the last file that was accepted.
import storage
import ../rules/customers { Crowd }
import ../rules/weekend { Recording, Traffic, Weekend }
import ./desk

// A made-up weekend that can't be saved, since it would overwrite the only copy of the file.
var unsaved: Weekend? = none

live saved =
  storage.slot("weekend", Weekend.invented(:payday, 1), on.outside_change: @unsaved = none)

live kept = storage.slot<Recording?>("file", none)

pub live current = @unsaved else @saved.value
pub live is_unreadable = @saved.is_unreadable
pub live traffic = @current.traffic(desk.machines)

// A file that's in use is the last one, though an earlier version of the page didn't keep it.
pub live last_file = @saved.value.recording() else @kept.value
pub live is_file_unreadable = @kept.is_unreadable

pub fn use_made_up(crowd: Crowd, seed: Int) {
  // This tab may not have heard of a newer file.
  @saved.read_again()
  if @saved.value.recording() is some(file) {
    @kept.set(file)
    if @kept.has_failed {
      @unsaved = :invented(crowd, seed)
      return
    }
  }

  use(:invented(crowd, seed))
}

pub fn use_file(name: Str, withdrawals: [Traffic]) {
  use(:recorded(name, withdrawals))
  @kept.set(@saved.value.recording())
}

pub fn use_last_file() {
  @saved.read_again()
  @kept.read_again()
  if @last_file is some(file) { use(:recorded(file.name, file.traffic)) }
}

fn use(chosen: Weekend) {
  @unsaved = none
  @saved.set(chosen)
}
