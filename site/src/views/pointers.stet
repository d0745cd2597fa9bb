// Tells a finger that taps a control, or drags along it, from one that's scrolling the page.

// A finger that has slipped by fewer pixels than this may still be tapping.
const slip = 10.0

type Gesture = resting(x: F64, y: F64) | dragging | scrolling

// The pointers that were pressed on one control and are still down, by their ids.
pub type Pointers { gestures: Map<Int, Gesture> }

pub fn Pointers.new() -> Pointers { Pointers { gestures: Map() } }

// Returns true if the control should follow it at once, as it does a mouse.
pub fn Pointers.press(edit self, pointer: PointerEvent) -> Bool {
  @gestures[pointer.id] = if pointer.touch {
    :resting(pointer.client_x, pointer.client_y)
  } else {
    :dragging
  }

  not pointer.touch
}

// Returns true if it's dragging. The way that a finger sets off decides that until it's lifted.
pub fn Pointers.move(edit self, pointer: PointerEvent) -> Bool {
  if @gestures.get(pointer.id) is some(:resting(x, y)) {
    (across, down) = ((pointer.client_x - x).abs(), (pointer.client_y - y).abs())
    if across.hypot(down) >= slip {
      @gestures[pointer.id] = if down > across { :scrolling } else { :dragging }
    }
  }

  @gestures.get(pointer.id) is some(:dragging)
}

// Returns true if that ends a tap or a drag.
pub fn Pointers.lift(edit self, pointer: PointerEvent) -> Bool {
  _ = @move(pointer)
  @gestures.swap_remove(pointer.id) is some(:resting(_, _) | :dragging)
}

pub fn Pointers.cancel(edit self, pointer: PointerEvent) { _ = @gestures.swap_remove(pointer.id) }

pub fn Pointers.may_be_scrolling(self) -> Bool { @gestures.any((_, it) => it is not :dragging) }
