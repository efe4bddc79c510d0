// The ways into a dry run, and its report.
import widgets/dialog { Dialog }
import ../controls/double_click { StartButton }
import ../game
import ../rules/dry_run { DryRun }
import ../rules/wording { dry_run_title, mark_text, turn_name }
import ./diagrams { Damage }
import ./figures { HullFigures }
import ./pace { HalfPace }

pub view ChooseTurn() {
  var is_choosing = false

  <button on.click={@is_choosing = true}>"Dry run"</button>
  if @is_choosing { <TurnList on.close={@is_choosing = false}/> }
}

view TurnList(on.close) {
  <Dialog class="turn-list" aria-label="Turns" on.close={on.close()}>
    <h2>"Practice a turn"</h2>
    <div class="turns">
      for turn in 1..=game.basement.turns.size {
        <StartButton on.click={game.start_dry_run(turn)}>
          {turn_name(game.basement, turn)}
        </StartButton>
      }
    </div>
    <footer><HalfPace/><button on.click={on.close()}>"Close"</button></footer>
  </Dialog>
}

// This shows once a real haul has lost something.
pub view DryRunOfWorstTurn() {
  if game.worst_turn is some(turn) {
    <StartButton on.click={game.start_dry_run(turn)}>"Dry run turn {turn}"</StartButton>
  }
}

pub view Report(run: DryRun) {
  live hull = game.haul.hull

  <section class="sheet report" aria-label="The report">
    <header>
      <h2>{dry_run_title(game.haul)}</h2>
      <p>{turn_name(game.basement, run.turn)}</p>
    </header>
    <figure class="blueprint"><Damage hull={@hull}/></figure>
    <dl class="figures"><HullFigures hull={@hull}/></dl>
    <ul class="rings">
      for index, mark in run.marks() key index { <li>"Ring {index + 1}: {mark_text(mark)}"</li> }
    </ul>
    <HalfPace/>
    <footer>
      <StartButton class="primary" autofocus on.click={game.start_dry_run(run.turn)}>
        "Again"
      </StartButton>
      if run.turn < game.basement.turns.size {
        <StartButton on.click={game.start_dry_run(run.turn + 1)}>"Next turn"</StartButton>
      }
      <button on.click={game.give_up()}>"Back to the workshop"</button>
    </footer>
  </section>
}
