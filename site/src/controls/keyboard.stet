// The keys. Space holds the button, Escape pauses, and four letters are shortcuts. Each counts
// once, however long it's held.
import browser
import widgets/shortcuts { Command }
import ../game
import ../sound
import ./button

type Shortcut = pause | back_up | restart | mute

const commands: List<Command<Shortcut>> = [
  Command { id: :pause, label: "Pause", keys: "p" },
  Command { id: :back_up, label: "Back up", keys: "b" },
  Command { id: :restart, label: "Start again", keys: "r" },
  Command { id: :mute, label: "Mute", keys: "m" },
]

var listener = shortcuts.Listener()

pub fn press(event: KeyEvent) {
  if event.repeat {
    ignore_held_space(event)
  } else if event.key == " " and game.is_running {
    event.prevent_default()
    button.press(:space)
  } else if @listener.press(event, commands) is some(shortcut) {
    match shortcut {
      :pause => game.pause()
      :back_up => game.back_up()
      :restart => game.start_again()
      :mute => sound.toggle()
    }
  }
}

pub fn release(event: KeyEvent) {
  if event.key != " " { return }
  if button.is_held_by(:space) { event.prevent_default() }
  button.release(:space)
}

// A Space that's still down when a card or the pause appears mustn't press its button.
pub fn ignore_held_space(event: KeyEvent) {
  if event.repeat and event.key == " " { event.prevent_default() }
}

// A tip that's showing keeps Escape from the page's handlers, so this hears it first. A fresh
// Escape in the pause is left to the dialog, which closes.
task listen_for_escape {
  window.on_keydown(event => {
    if event.key != "Escape" or not game.is_moving { return }
    if event.repeat {
      // It would close the pause that it has just opened.
      event.prevent_default()
    } else if not game.is_paused {
      event.prevent_default()
      game.pause()
    }
  }, capture: true)
}
