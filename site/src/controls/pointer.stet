// The mouse and fingers. Pressing anywhere on the picture holds the button.
import ../game
import ./button
import ./double_click { is_second_click }

pub fn press(event: PointerEvent) {
  if event.button == 0 and game.is_running and not is_second_click(event) {
    button.press(:pointer(event.id))
  }
}

// This is for the whole page to hear, since the pause may be over the picture by then.
pub fn release(event: PointerEvent) { button.release(:pointer(event.id)) }
