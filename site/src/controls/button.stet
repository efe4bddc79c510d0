// The game's one button, which the space bar, the mouse or any finger can hold down.
import ../rules/carry { Button }

pub type Holder = space | pointer(Int)

var holders = Set<Holder>()

// A tap may begin and end between two ticks, and it still has to count.
var is_tap_waiting = false

pub fn is_held_by(holder: Holder) -> Bool { @holders.has(holder) }

pub fn press(holder: Holder) {
  @holders.add(holder)
  @is_tap_waiting = true
}

pub fn release(holder: Holder) { _ = @holders.swap_remove(holder) }

pub fn release_all() { @holders = Set<Holder>() }

pub fn forget_tap() { @is_tap_waiting = false }

// What the button does in this tick.
pub fn read() -> Button {
  is_down = not @holders.is_empty() or @is_tap_waiting
  @is_tap_waiting = false
  if is_down { :down } else { :up }
}
