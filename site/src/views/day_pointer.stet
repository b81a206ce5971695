// Turns what a mouse or a finger does on a row of days into the days that it chooses.
import ../rules/calendar { RecordedDay }

// A finger that has gone this many pixels sideways is dragging.
const least_drag = 8.0

// A mouse chooses as it goes. A finger may turn out to be scrolling, or be interrupted, so it
// chooses nothing until it's lifted.
type Gesture =
  | idle
  | mouse_down
  | finger_down(x: F64)
  | finger_dragged(to: RecordedDay)
  // Only the browser's click tells a tap from a touch that stops the page's scrolling.
  | finger_lifted(at: RecordedDay)

// The row has `count` days of equal width, beginning with `first`.
pub helper day_pointer(
  first: RecordedDay,
  count: Int,
  on.mouse_press: RecordedDay,
  on.mouse_drag: RecordedDay,
  on.finger_choice: RecordedDay,
) {
  var gesture = Gesture.idle

  // Where a finger has dragged to, which it hasn't chosen yet.
  pub live finger_day: RecordedDay? = if @gesture is :finger_dragged(day) { day } else { none }

  fn day_under(pointer: PointerEvent) -> RecordedDay {
    place = pointer.x / pointer.width * F64(count)
    first + place.floor().to_int_clamped(0, count - 1)
  }

  pub fn press(pointer: PointerEvent) {
    if pointer.button != 0 or @gesture is :finger_down(_) | :finger_dragged(_) {
      @gesture = :idle  // A second finger interrupts the first.
    } else if pointer.touch or pointer.pen {
      @gesture = :finger_down(pointer.x)
    } else {
      @gesture = :mouse_down
      on.mouse_press(day_under(pointer))
    }
  }

  pub fn drag(pointer: PointerEvent) {
    match @gesture {
      :mouse_down => on.mouse_drag(day_under(pointer))
      :finger_down(x) if (pointer.x - x).abs() < least_drag => {}
      :finger_down(_) | :finger_dragged(_) => @gesture = :finger_dragged(day_under(pointer))
      :idle | :finger_lifted(_) => {}
    }
  }

  pub fn lift(pointer: PointerEvent) {
    if @gesture is :finger_dragged(_) { on.finger_choice(day_under(pointer)) }
    @gesture = if @gesture is :finger_down(_) { :finger_lifted(day_under(pointer)) } else { :idle }
  }

  pub fn click() {
    if replace(edit @gesture, :idle) is :finger_lifted(day) { on.finger_choice(day) }
  }

  pub fn cancel() { @gesture = :idle }
}
