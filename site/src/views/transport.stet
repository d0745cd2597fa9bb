// The controls for moving through the weekend. They stay in sight while the page scrolls.
import icons { Icon }
import ../rules/clock { last_minute, time_text }
import ../state/playhead
import ../state/results

pub view Transport() {
  <div class="transport" role="group" aria-label="Playback">
    <button class="replay" on.click={playhead.play_from_start()}>
      <Icon name={icons.rotate_ccw}/>"Replay"
    </button>
    <button
      class="icon ghost"
      aria-label={if playhead.is_playing { "Pause" } else { "Play" }}
      on.click={playhead.play_or_pause()}
    >
      <Icon name={if playhead.is_playing { icons.pause } else { icons.play }}/>
    </button>
    <input
      type="range"
      aria-label="Time"
      aria-valuetext={time_text(playhead.minute)}
      min="0"
      max={last_minute}
      value={Int(playhead.minute)}
      on.input={playhead.move_to(value)}
    />
    <strong class="now">{time_text(playhead.minute)}</strong>
    <span class="so-far wide-only">
      "{results.run.refusals_by(playhead.minute).with_commas()} refused so far"
    </span>
  </div>
}
