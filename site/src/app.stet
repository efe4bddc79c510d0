// The page: a canvas that fills the window, with the controls over it.
import widgets/tooltips { Tooltips }
import ./controls/button
import ./controls/keyboard
import ./controls/pointer
import ./game
import ./rules/haul { Haul }
import ./rules/logbook { Logbook }
import ./rules/play { Play }
import ./rules/voyage { Voyage }
import ./stage { Stage }
import ./views/cards { Briefing, Inspection, Verdict }
import ./views/dry_runs { Report }
import ./views/hud { HaulingHud, SailingHud }
import ./views/pause { Paused }
import ./views/toolbar { Toolbar }

// These cover every handler and task. The clock gives the game the player's button.
claim before Play.tick(_, pressed, _) { button.read returned pressed }

// A button that's held is forgotten only when the window can't hear it being let go.
claim never uses button.release_all except [game.pause_when_away]

// A score is only entered as a tick awards it, and for the house that the award names.
claim before Logbook.enter(_, house, score) {
  any Play.tick returned some(award) { award.house == house and award.score == score }
}

// Nothing sails or hauls a boat of its own.
claim never uses Voyage.launch except [Play.launch]
claim never uses Haul.step except [Play.tick]
claim never uses Haul.back_up except [Play.back_up]

view Page() {
  <main
    class="light"
    on.keydown={keyboard.press(event)}
    on.keyup={keyboard.release(event)}
    on.pointerup={pointer.release(event)}
    on.pointercancel={pointer.release(event)}
  >
    <Stage/>
    match game.phase {
      :briefing => <Briefing/>
      :watching | :dry_running | :hauling => <HaulingHud/>
      :reporting => if game.dry_run is some(run) { <Report run={run}/> }
      :inspecting => <Inspection/>
      :sailing => if game.voyage is some(voyage) { <SailingHud voyage={voyage}/> }
      :finished => if game.voyage is some(voyage) { <Verdict voyage={voyage}/> }
    }
    <Toolbar/>
    if game.is_paused { <Paused/> }
    <Tooltips/>
  </main>
}
