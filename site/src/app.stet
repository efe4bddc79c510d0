// The page: a canvas that fills the window, with the controls over it.
import ./button
import ./game
import ./stage { Stage }

view Page() {
  <main
    on.keydown={
      if event.key == " " and game.is_running {
        event.prevent_default()
        button.press(:key(event.code))
      }
    }
    on.keyup={button.release(:key(event.code))}
  >
    <Stage/>
    if game.phase == :briefing {
      <button class="primary" autofocus on.click={game.start_hauling()}>"Start pushing"</button>
    }
    <p>"{game.haul.hull.thousandths_left()}"</p>
  </main>
}
