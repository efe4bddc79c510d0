// The cards that are shown before and after the boat moves.
import icons { Icon }
import widgets/shortcuts { KeyCaps }
import ../controls/double_click { StartButton }
import ../game
import ../records
import ../rules/house { House, turn_count }
import ../rules/logbook { Star }
import ../rules/voyage { Voyage }
import ../rules/wording { course_report, inspection_title, leak_report, pace_remark, verdict }
import ../sound
import ./diagrams { Damage, FloorPlan }
import ./dry_runs { ChooseTurn, DryRunOfWorstTurn }
import ./figures { HullFigures }
import ./houses { HousePicker, Stars }

pub view Briefing() {
  <section class="sheet briefing" aria-label="Before you start">
    <header>
      <h1>"The Boat " <span><small>"in the"</small> " Basement"</span></h1>
      <p>"Eleven years to build. Nobody measured the hall."</p>
    </header>
    if game.is_stand_in {
      <p class="missing-house">"There’s no such house, so here’s number {game.basement.house}."</p>
    }
    <FailedSave/>
    <figure class="blueprint">
      <FloorPlan basement={game.basement} boat={game.place}/>
      <figcaption>
        <strong>"{game.basement.house} Shipwright Lane"</strong>
        <span>"{turn_count(game.basement.house)} turns"</span>
        <Stars count={records.best_in(game.basement.house)?.stars else 0}/>
      </figcaption>
    </figure>
    <ul class="how-to">
      <li>
        <Icon name={icons.rotate_cw}/>
        <span>
          <b>"Hold"</b>
          " the screen or "
          <KeyCaps keys="space"/>
          " to pivot, once the mast is in a yellow ring. The arrow shows which way."
        </span>
      </li>
      <li>
        <Icon name={icons.move_right}/>
        <span><b>"Let go"</b> " to push straight on. A quick tap mends a crooked line."</span>
      </li>
      <li>
        <Icon name={icons.sailboat}/>
        <span>"Walls shave off whatever they touch. Then you " <b>"sail what’s left"</b> "."</span>
      </li>
    </ul>
    <footer>
      <StartButton class="primary" autofocus on.click={game.start_hauling()}>
        "Start pushing"
      </StartButton>
      <button on.click={game.watch_route()}>"Watch it done"</button>
      <ChooseTurn/>
      <ChooseHouse/>
    </footer>
  </section>
}

pub view Inspection() {
  live hull = game.haul.hull

  <section class="sheet inspection" aria-label="Inspection">
    <header>
      <h2>{inspection_title(@hull)}</h2>
      <p>{leak_report(@hull)}</p>
    </header>
    <figure class="blueprint"><Damage hull={@hull}/></figure>
    <dl class="figures">
      <HullFigures hull={@hull}/>
      <div><dt>"Course"</dt><dd>{course_report(@hull)}</dd></div>
    </dl>
    <p>
      "Sail to three buoys, and then home to the jetty. " <b>"Hold"</b> " to steer"
      if @hull.leaks().is_empty() { "." } else { ", and " <b>"let go"</b> " to bail." }
    </p>
    <footer>
      <button class="primary" autofocus on.click={game.launch()}>"Launch her"</button>
      <StartButton on.click={game.start_hauling()}>"Try the basement again"</StartButton>
      <DryRunOfWorstTurn/>
    </footer>
  </section>
}

pub view Verdict(voyage: Voyage) {
  live words = verdict(voyage)
  live next_house = if voyage.outcome == :home { House.of(game.basement.house + 1) } else { none }

  <section class="sheet" aria-label="The verdict">
    <header><h2>{@words.heading}</h2><p>{@words.line}</p></header>
    <FailedSave/>
    <ul class="awards">
      for star in Star.all {
        <li class.earned={star.is_earned_by(voyage, game.hauled_at)}>
          <Icon name={icons.star}/>
          <span class="sr-only">
            if star.is_earned_by(voyage, game.hauled_at) { "Earned: " } else { "Missed: " }
          </span>
          {star.label}
        </li>
      }
    </ul>
    if pace_remark(voyage, game.hauled_at) is some(remark) { <p>{remark}</p> }
    <dl class="figures">
      <HullFigures hull={voyage.hull}/>
      <div><dt>"Time afloat"</dt><dd>"{voyage.seconds().to_fixed(1)} s"</dd></div>
    </dl>
    <footer>
      if @next_house is some(house) {
        <button class="primary" autofocus on.click={game.move_to(house)}>
          "On to number {house}"
        </button>
        <StartButton on.click={game.start_hauling()}>"Try the basement again"</StartButton>
      } else {
        <StartButton class="primary" autofocus on.click={game.start_hauling()}>
          "Try the basement again"
        </StartButton>
        <button on.click={game.launch()}>"Sail again"</button>
      }
      <ChooseHouse/>
    </footer>
  </section>
}

// This is a line of the card, since Stet's own notice would lie over the game until it's dismissed.
view FailedSave() {
  if records.has_save_failed or sound.has_save_failed {
    <p class="failed-save" role="alert">"Your changes couldn't be saved on this device."</p>
  }
}

view ChooseHouse() {
  var is_choosing = false

  <button on.click={@is_choosing = true}>"Choose a house"</button>
  if @is_choosing { <HousePicker on.close={@is_choosing = false}/> }
}
