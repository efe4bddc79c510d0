// What's over the canvas while the boat is moving.
import ../game
import ../rules/hull { Hull }
import ../rules/voyage { Voyage }
import ../rules/wording {
  Words, dry_run_words, hauling_words, next_mark_text, sailing_words, watching_words,
}
import ./diagrams { Damage, FloorPlan }
import ./figures { HullFigures }

pub view HaulingHud() {
  <Gauges hull={game.haul.hull}/>
  <section class="map panel" aria-label="The basement">
    <FloorPlan basement={game.basement} boat={game.place}/>
    <p>{game.basement.room_at(game.haul.carry.pose.mast()).label}</p>
  </section>
  <section class="modes">
    if game.dry_run is some(run) {
      <p>"Dry run: turn {run.turn} of {game.basement.turns.size}"</p>
    }
    if game.pace == :half { <p>"Half pace"</p> }
  </section>
  <Prompt words={basement_words()} is_held={game.haul.carry.swing is not none}/>
}

pub view SailingHud(voyage: Voyage) {
  <Gauges hull={voyage.hull}/>
  <section class="map panel" aria-label="The voyage">
    <dl class="figures"><div><dt>"Water aboard"</dt><dd>"{voyage.percent_full()}%"</dd></div></dl>
    <div class="water" class.high={voyage.percent_full() >= 70}>
      <div style.width="{voyage.percent_full()}%"></div>
    </div>
    <p>{next_mark_text(voyage)}</p>
  </section>
  <Prompt words={sailing_words(voyage)} is_held={voyage.helm is not none}/>
}

view Gauges(hull: Hull) {
  <section class="gauges panel" aria-label="The boat">
    <Damage hull={hull}/>
    <dl class="figures"><HullFigures hull={hull}/></dl>
  </section>
}

// This looks like the button, though a press anywhere will do. It says what's happening, and what
// to do next.
view Prompt(words: Words, is_held: Bool) {
  <p class="prompt" class.held={is_held}>
    <strong>{words.heading}</strong><span>{words.line}</span>
  </p>
}

fn basement_words() -> Words {
  if game.phase == :watching { return watching_words(game.haul) }
  if game.dry_run is some(run) { dry_run_words(run, game.haul) } else { hauling_words(game.haul) }
}
