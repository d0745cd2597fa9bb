// The moment of the weekend that the page is showing.
import ../rules/clock { Minute, last_minute, minutes_per_day }

// At this pace the weekend takes 18 seconds.
const tick = 50ms
const minutes_per_tick = 12

// The page opens on Sunday afternoon, when there's trouble to see.
pub var minute: Minute = 2 * minutes_per_day + 16 * 60
pub var is_playing = false

task advance {
  run while @is_playing

  while @minute < last_minute {
    await sleep(tick)
    @minute = min(@minute + minutes_per_tick, last_minute)
  }

  @is_playing = false
}

pub fn move_to(chosen: Int) {
  @is_playing = false
  @minute = chosen.clamp(0, last_minute)
}

pub fn play_from_start() {
  @minute = 0
  @is_playing = true
}

pub fn play_or_pause() {
  if @minute == last_minute { play_from_start() } else { @is_playing = not @is_playing }
}
