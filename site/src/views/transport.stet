// The controls for moving through the weekend. They stay in sight while the page scrolls.
import icons { Icon }
import ../rules/clock { last_minute, time_text }
import ../state/playhead
import ../state/results
import ./pointers { Pointers }

pub view Transport() {
  var fingers = Pointers()

  // A slider jumps to a finger as soon as it lands, so its value waits here for a tap or a drag.
  var slid_to: Int? = none

  fn follow_slider() {
    if @slid_to.take() is some(minute) { playhead.move_to(minute) }
  }

  // The moves are heard here, since a slider that heard them too would capture the pointer.
  <div
    class="transport"
    role="group"
    aria-label="Playback"
    on.pointermove={if @fingers.move(event) { follow_slider() }}
    on.pointerup={if @fingers.lift(event) { follow_slider() }}
    on.pointercancel={@fingers.cancel(event)}
  >
    <button class="replay" on.click={playhead.play_from_start()}>
      <Icon name={icons.rotate_ccw}/>"Replay"
    </button>
    <button
      class="icon ghost"
      aria-label={if playhead.is_playing { "Pause" } else { "Play" }}
      on.click={playhead.play_or_pause()}
    >
      <Icon name={if playhead.is_playing { icons.pause } else { icons.play }}/>
    </button>
    <input
      type="range"
      aria-label="Time"
      aria-valuetext={time_text(playhead.minute)}
      min="0"
      max={last_minute}
      value={Int(playhead.minute)}
      on.pointerdown={
        if event.touch { _ = @fingers.press(event) }
        @slid_to = none
      }
      on.input={
        @slid_to = value
        if not @fingers.may_be_scrolling() { follow_slider() }
      }
    />
    <strong class="now">{time_text(playhead.minute)}</strong>
    <span class="so-far wide-only">
      "{results.run.refusals_by(playhead.minute).with_commas()} refused so far"
    </span>
  </div>
}
