// The game's one button, which the space bar, the mouse or any finger can hold down.
import ./rules/carry { Button }
import ./rules/vector { Vector }

pub type Holder = space | pointer(Int)

var holders = Set<Holder>()

// A tap may begin and end between two ticks, and it still has to count.
var is_tap_waiting = false

// When a StartButton was chosen, and where it was in the window.
pub data Start { time: F64, middle: Vector, size: Vector }

var latest_start: Start? = none

// This is real time at either pace, in milliseconds.
const double_click_time = 500.0

pub fn is_held_by(holder: Holder) -> Bool { @holders.has(holder) }

pub fn press(holder: Holder) {
  @holders.add(holder)
  @is_tap_waiting = true
}

pub fn note_start(start: Start) { @latest_start = start }

pub fn forget_start() { @latest_start = none }

pub fn is_second_click(pointer: PointerEvent) -> Bool {
  @latest_start is some(start)
    and pointer.time_stamp - start.time <= double_click_time
    and (pointer.client_x - start.middle.x).abs() <= start.size.x / 2.0
    and (pointer.client_y - start.middle.y).abs() <= start.size.y / 2.0
}

pub fn release(holder: Holder) { _ = @holders.swap_remove(holder) }

pub fn release_all() { @holders = Set<Holder>() }

pub fn forget_tap() { @is_tap_waiting = false }

// What the button does in this tick.
pub fn read() -> Button {
  is_down = not @holders.is_empty() or @is_tap_waiting
  @is_tap_waiting = false
  if is_down { :down } else { :up }
}
