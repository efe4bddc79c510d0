// The pause. A key that's pressed in a dialog never reaches the page, so no shortcut works here.
import widgets/dialog { Dialog }
import ../controls/double_click { StartButton }
import ../controls/keyboard
import ../game
import ./dry_runs { DryRunOfWorstTurn }
import ./pace { HalfPace }

pub view Paused() {
  <Dialog
    class="pause"
    aria-label="Paused"
    on.keydown={keyboard.ignore_held_space(event)}
    on.close={game.carry_on()}
  >
    <h2>"Tea break"</h2>
    <p>"The boat can wait. It has had plenty of practice."</p>
    if game.phase is :dry_running | :hauling { <HalfPace/> }
    <footer>
      <button on.click={game.give_up()}>"Back to the workshop"</button>
      <DryRunOfWorstTurn/>
      if game.turn_to_back_up_to is some(turn) {
        <StartButton on.click={game.back_up()}>"Back up to turn {turn}"</StartButton>
      }
      <button class="primary" autofocus on.click={game.carry_on()}>"Carry on"</button>
    </footer>
  </Dialog>
}
