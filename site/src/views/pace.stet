// The switch for half pace.
import ../game

pub view HalfPace() {
  <label class="half-pace">
    <input
      type="checkbox"
      role="switch"
      checked={game.chosen_pace == :half}
      on.change={game.choose_pace(if checked { :half } else { :full })}
    />
    "Half pace"
  </label>
}
