// A double click doesn't turn the boat. The picture takes the place of a button that sets the boat
// off, so the second click lands on the picture, where it would count as a press.
import browser
import ../game
import ../rules/vector { Vector }

// This is real time at either pace, in milliseconds.
const double_click_time = 500.0

// When a StartButton was chosen, and where it was in the window.
data FirstClick { time: F64, middle: Vector, size: Vector }

var first_click: FirstClick? = none

// A button that starts a haul or a dry run, or backs up.
pub view StartButton(children: view(), ...button) {
  <button ... on.click={@first_click = FirstClick.of(event)}>children()</button>
}

// The look shrinks a button that's being pressed, so its size is taken from the layout.
fn FirstClick.of(click: PointerEvent) -> FirstClick {
  element = browser.event_of(click.handle)?.current_target?.as<HTMLElement>()
    else panic("a click has a button")
  box = element.get_bounding_client_rect()
  FirstClick {
    time: click.time_stamp,
    middle: Vector { x: box.x + box.width / 2.0, y: box.y + box.height / 2.0 },
    size: Vector { x: F64(element.offset_width), y: F64(element.offset_height) },
  }
}

pub fn is_second_click(press: PointerEvent) -> Bool {
  @first_click is some(first)
    and press.time_stamp - first.time <= double_click_time
    and (press.client_x - first.middle.x).abs() <= first.size.x / 2.0
    and (press.client_y - first.middle.y).abs() <= first.size.y / 2.0
}

// Every press counts after carrying on, since the boat may be at a ring.
task forget_first_click_in_a_pause {
  run while game.is_paused

  @first_click = none
}
