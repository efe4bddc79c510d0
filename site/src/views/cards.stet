// The cards that are shown before and after the boat moves.
import icons { Icon }
import widgets/shortcuts { KeyCaps }
import ../game
import ../rules/house { turn_count }
import ./diagrams { FloorPlan }

pub view Briefing() {
  <section class="sheet" aria-label="Before you start">
    <header>
      <h1>"The Boat " <span><small>"in the"</small> " Basement"</span></h1>
      <p>"Eleven years to build. Nobody measured the hall."</p>
    </header>
    <figure class="blueprint">
      <FloorPlan basement={game.basement} boat={game.place}/>
      <figcaption>
        <strong>"{game.basement.house} Shipwright Lane"</strong>
        <span>"{turn_count(game.basement.house)} turns"</span>
      </figcaption>
    </figure>
    <ul class="how-to">
      <li>
        <Icon name={icons.rotate_cw}/>
        <span>
          <b>"Hold"</b>
          " the screen or "
          <KeyCaps keys="space"/>
          " to pivot the way the arrow points. The yellow rings show where."
        </span>
      </li>
      <li>
        <Icon name={icons.move_right}/>
        <span><b>"Let go"</b> " to push straight on. A quick tap mends a crooked line."</span>
      </li>
      <li>
        <Icon name={icons.sailboat}/>
        <span>"Walls shave off whatever they touch. Then you " <b>"sail what’s left"</b> "."</span>
      </li>
    </ul>
    <footer>
      <button class="primary" autofocus on.click={game.start_hauling()}>"Start pushing"</button>
    </footer>
  </section>
}
