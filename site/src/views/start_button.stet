// A button that starts a haul or a dry run, or backs up. The picture takes its place at once, and
// the second half of a double click mustn't pivot the boat.
import browser
import ../button { Start, note_start }
import ../rules/vector { Vector }

pub view StartButton(children: view(), ...button) {
  <button ... on.click={note_start(start_by(event))}>children()</button>
}

// The look shrinks a button that's being pressed, so its size is taken from the layout.
fn start_by(click: PointerEvent) -> Start {
  element = browser.event_of(click.handle)?.current_target?.as<HTMLElement>()
    else panic("a click has a button")
  box = element.get_bounding_client_rect()
  Start {
    time: click.time_stamp,
    middle: Vector { x: box.x + box.width / 2.0, y: box.y + box.height / 2.0 },
    size: Vector { x: F64(element.offset_width), y: F64(element.offset_height) },
  }
}
