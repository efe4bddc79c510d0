// What's over the canvas while the boat is moving.
import ../game
import ../rules/haul { Haul }
import ../rules/hull { Hull }
import ../rules/pond { marks }
import ../rules/voyage { Voyage }
import ../rules/wording { hauling_words, percent_text }
import ./diagrams { Damage, FloorPlan }

pub view HaulingHud() {
  <Gauges hull={game.haul.hull}/>
  <section class="map panel" aria-label="The basement">
    <FloorPlan basement={game.basement} boat={game.place}/>
    <p>{game.basement.room_at(game.haul.carry.pose.mast()).label}</p>
  </section>
  <section class="modes">
    if game.dry_run is some(run) {
      <p>"Dry run: turn {run.turn} of {game.basement.turns.size}"</p>
    }
    if game.pace == :half { <p>"Half pace"</p> }
  </section>
  <Prompt words={basement_words()} is_held={game.haul.carry.swing is not none}/>
}

pub view SailingHud(voyage: Voyage) {
  <Gauges hull={voyage.hull}/>
  <section class="map panel" aria-label="The voyage">
    <dl class="figures"><div><dt>"Water aboard"</dt><dd>"{voyage.percent_full()}%"</dd></div></dl>
    <div class="water" class.high={voyage.percent_full() >= 70}>
      <div style.width="{voyage.percent_full()}%"></div>
    </div>
    <p>
      if voyage.marks_reached < marks.size - 1 {
        "Make for buoy {voyage.marks_reached + 1} of {marks.size - 1}"
      } else {
        "Make for the jetty"
      }
    </p>
  </section>
  <Prompt words={sailing_words(voyage)} is_held={voyage.helm is not none}/>
}

view Gauges(hull: Hull) {
  <section class="gauges panel" aria-label="The boat">
    <Damage hull={hull}/>
    <dl class="figures">
      <div><dt>"Hull"</dt><dd>{percent_text(hull.thousandths_left())}</dd></div>
      <div><dt>"Leaks"</dt><dd>{hull.leaks().size}</dd></div>
    </dl>
  </section>
}

// This looks like the button, though a press anywhere will do. It says what's happening, and what
// to do next.
view Prompt(words: (Text, Text), is_held: Bool) {
  <p class="prompt" class.held={is_held}><strong>{words.0}</strong><span>{words.1}</span></p>
}

fn basement_words() -> (Text, Text) {
  if game.phase == :watching { return watching_words(game.haul) }
  if game.dry_run?.is_over != true { return hauling_words(game.haul) }
  (if game.haul.headway == :stuck { "Stuck" } else { "Through!" }, "End of the dry run")
}

fn watching_words(haul: Haul) -> (Text, Text) {
  if haul.is_out { return ("It does fit!", "Now it’s your turn") }
  (if haul.carry.swing is none { "Button up" } else { "Button down" }, "The recorded route")
}

fn sailing_words(voyage: Voyage) -> (Text, Text) {
  is_leaking = not voyage.leaks.is_empty()
  match voyage.outcome {
    :home => ("Home!", "Put the kettle on")
    :sunk => ("Sunk", "It’s only waist deep")
    :afloat if voyage.helm is none =>
      (if is_leaking { "Bailing" } else { "Sailing" }, "Hold to steer")
    :afloat => ("Steering", if is_leaking { "Let go to bail" } else { "Let go to sail on" })
  }
}
