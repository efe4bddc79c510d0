// What's over the canvas while the boat is moving.
import ../button
import ../game
import ../rules/wording { percent_text }
import ./diagrams { Damage, FloorPlan }

pub view Hud() {
  <section class="gauges panel" aria-label="The boat">
    <Damage hull={game.haul.hull}/>
    <dl class="figures">
      <div><dt>"Hull"</dt><dd>{percent_text(game.haul.hull.thousandths_left())}</dd></div>
      <div><dt>"Leaks"</dt><dd>{game.haul.hull.leaks().size}</dd></div>
    </dl>
  </section>
  <section class="map panel" aria-label="The basement">
    <FloorPlan basement={game.basement} boat={game.place}/>
    <p>{game.basement.room_at(game.haul.carry.pose.mast()).label}</p>
  </section>
  <p class="prompt" class.held={button.is_held}>
    <strong>{@doing}</strong>
    <span>{@advice}</span>
  </p>
}

live doing = if game.haul.is_out {
  "Out!"
} else if game.haul.carry.swing is not none {
  "Pivoting"
} else if game.haul.is_jammed {
  "Stuck"
} else {
  "Pushing"
}

live advice = if game.haul.is_out {
  "Daylight at last"
} else if button.is_held {
  "Let go to push"
} else {
  "Hold to pivot"
}
