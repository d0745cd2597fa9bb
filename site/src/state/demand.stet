// The weekend that's being replayed, and the last file that was accepted. Three values hold them.
//
// `saved_weekend` is what a reload shows. While that's a file, it's also the last file.
//
// `spare_file` is a second copy, and is the last file while `saved_weekend` is made up. Until then
// it can be old or missing, since storage may have been full, and the first versions of the page
// didn't keep one. So it's written again before a made-up weekend is saved over the file.
//
// `unsaved_weekend` is for when that write fails. The made-up weekend is then shown in this tab
// alone, and `saved_weekend` keeps the only copy of the file.
import storage
import ../rules/customers { Crowd }
import ../rules/weekend { Recording, Weekend }
import ./desk

var unsaved_weekend: Weekend? = none

live saved_weekend =
  storage.slot("weekend", Weekend.invented(:payday, 1), on.outside_change: @unsaved_weekend = none)

live spare_file = storage.slot<Recording?>("file", none)

pub live current = @unsaved_weekend else @saved_weekend.value
pub live is_unreadable = @saved_weekend.is_unreadable
pub live traffic = @current.traffic(desk.machines)

pub live last_file = @saved_weekend.value.recording() else @spare_file.value
pub live is_file_unreadable = @spare_file.is_unreadable

pub fn use_made_up(crowd: Crowd, seed: Int) {
  // This tab may not have heard of a newer file.
  @saved_weekend.read_again()
  if @saved_weekend.value.recording() is some(file) {
    @spare_file.set(file)
    if @spare_file.has_failed {
      @unsaved_weekend = :invented(crowd, seed)
      return
    }
  }

  use(:invented(crowd, seed))
}

// If storage has room for just one copy, it goes to the weekend, so that a reload shows the file.
pub fn use_file(take file: Recording) {
  use(file.weekend())
  @spare_file.set(file)
}

pub fn use_last_file() {
  @saved_weekend.read_again()
  @spare_file.read_again()
  if @last_file is some(file) { use(file.weekend()) }
}

fn use(chosen: Weekend) {
  @unsaved_weekend = none
  @saved_weekend.set(chosen)
}
