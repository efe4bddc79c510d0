// The page: a canvas that fills the window, with the controls over it.
import browser
import icons { Icon }
import widgets/dialog { Dialog }
import widgets/shortcuts { Command }
import widgets/tooltips { Tooltips }
import ./button
import ./game
import ./rules/haul { Haul }
import ./rules/logbook { Logbook }
import ./rules/play { Play }
import ./rules/voyage { Voyage }
import ./sound
import ./stage { Stage }
import ./views/cards { Briefing, Inspection, Verdict }
import ./views/hud { HaulingHud, SailingHud }
import ./views/practice { HalfPace, PracticeWorstTurn, Report }
import ./views/start_button { StartButton }

// These cover every handler and task. The clock gives the game the player's button.
claim before Play.tick(_, pressed, _) { button.read returned pressed }

// A button that's held is forgotten only when the window can't hear it being let go.
claim never uses button.release_all except [game.pause_when_away]

// A score is only entered as a tick awards it, and for the house that the award names.
claim before Logbook.enter(_, house, score) {
  any Play.tick returned some(award) { award.house == house and award.score == score }
}

// Nothing sails or hauls a boat of its own.
claim never uses Voyage.launch except [Play.launch]
claim never uses Haul.step except [Play.tick]
claim never uses Haul.back_up except [Play.back_up]

type Shortcut = pause | back_up | restart | mute

const commands: List<Command<Shortcut>> = [
  Command { id: :pause, label: "Pause", keys: "p" },
  Command { id: :back_up, label: "Back up", keys: "b" },
  Command { id: :restart, label: "Start again", keys: "r" },
  Command { id: :mute, label: "Mute", keys: "m" },
]

var listener = shortcuts.Listener()

fn press_key(event: KeyEvent) {
  if event.repeat {
    ignore_repeat(event)
  } else if event.key == " " and game.is_running {
    event.prevent_default()
    button.press(:space)
  } else if @listener.press(event, commands) is some(shortcut) {
    match shortcut {
      :pause => game.pause()
      :back_up => game.back_up()
      :restart => if game.is_moving { game.start_again() }
      :mute => sound.toggle()
    }
  }
}

// A tip that's showing keeps Escape from the page's handlers, so this hears it first.
task pause_on_escape {
  window.on_keydown(event => {
    if event.key == "Escape" and not event.repeat and game.is_running {
      event.prevent_default()
      game.pause()
    }
  }, capture: true)
}

// A key counts once, however long it's held. So one that's still down when a card or the pause
// appears mustn't press its button or close it.
fn ignore_repeat(event: KeyEvent) {
  if event.repeat and event.key is " " | "Escape" { event.prevent_default() }
}

fn release_key(event: KeyEvent) {
  if event.key != " " { return }
  if button.is_held_by(:space) { event.prevent_default() }
  button.release(:space)
}

view Page() {
  <main
    class="light"
    on.keydown={press_key(event)}
    on.keyup={release_key(event)}
    on.pointerup={button.release(:pointer(event.id))}
    on.pointercancel={button.release(:pointer(event.id))}
  >
    <Stage/>
    match game.phase {
      :briefing => <Briefing/>
      :watching | :practicing | :hauling => <HaulingHud/>
      :reporting => if game.dry_run is some(run) { <Report run={run}/> }
      :inspecting => <Inspection/>
      :sailing => if game.voyage is some(voyage) { <SailingHud voyage={voyage}/> }
      :finished => if game.voyage is some(voyage) { <Verdict voyage={voyage}/> }
    }
    <Toolbar/>
    if game.is_paused { <Paused/> }
    <Tooltips/>
  </main>
}

view Toolbar() {
  <div class="tools">
    if game.phase == :watching {
      <StartButton class="my-turn" on.click={game.start_hauling()}>"My turn"</StartButton>
    } else if game.is_moving {
      <button
        aria-label="Start again"
        data-tip="Start again"
        data-tip-keys="R"
        on.click={game.start_again()}
      >
        <Icon name={icons.rotate_ccw}/>
      </button>
    }
    if game.is_moving {
      <button aria-label="Pause" data-tip="Pause" data-tip-keys="P" on.click={game.pause()}>
        <Icon name={icons.pause}/>
      </button>
    }
    <button
      aria-label="Mute"
      aria-pressed={sound.is_muted}
      data-tip="Mute"
      data-tip-keys="M"
      on.click={sound.toggle()}
    >
      <Icon name={if sound.is_muted { icons.volume_x } else { icons.volume_2 }}/>
    </button>
  </div>
}

view Paused() {
  <Dialog
    class="pause"
    aria-label="Paused"
    on.keydown={ignore_repeat(event)}
    on.close={game.resume()}
  >
    <h2>"Tea break"</h2>
    <p>"The boat can wait. It has had plenty of practice."</p>
    if game.phase is :practicing | :hauling { <HalfPace/> }
    <footer>
      <button on.click={game.give_up()}>"Back to the workshop"</button>
      <PracticeWorstTurn/>
      if game.turn_to_retake is some(turn) {
        <StartButton on.click={game.back_up()}>"Back up to turn {turn}"</StartButton>
      }
      <button class="primary" autofocus on.click={game.resume()}>"Carry on"</button>
    </footer>
  </Dialog>
}
