// Choosing a house.
import icons { Icon }
import widgets/dialog { Dialog }
import ../game
import ../records
import ../rules/house { House, hardest_house, last_house }
import ../rules/wording { percent_text }

pub view HousePicker(on.close) {
  var number: House? = none

  fn choose(house: House) {
    game.move_to(house)
    on.close()
  }

  <Dialog aria-label="Houses" on.close={on.close()}>
    <h2>"Shipwright Lane"</h2>
    <p>"The further up the lane, the more turns there are, and the narrower the doors."</p>
    <div class="houses">
      for house in 1..=hardest_house {
        best = records.best_in(house)
        is_current = house == game.basement.house
        <button
          class="plain"
          aria-current={is_current}
          autofocus={is_current}
          on.click={choose(house)}
        >
          <strong>{house}</strong>
          <Stars count={best?.stars else 0}/>
          <small>
            if best is some(score) { {percent_text(score.thousandths_left)} } else { "no score" }
          </small>
        </button>
      }
    </div>
    <form class="other-house" on.submit={if @number is some(house) { choose(house) }}>
      <label>
        "Or any number up to {last_house}" <input inputmode="numeric" value={edit @number}/>
      </label>
      <button disabled={@number is none}>"Go there"</button>
    </form>
    <footer><button on.click={on.close()}>"Close"</button></footer>
  </Dialog>
}

pub view Stars(count: Int) {
  <span class="stars" role="img" aria-label={count.with_noun("star", "stars")}>
    for star in 0..3 {
      <span class.earned={star < count}><Icon name={icons.star}/></span>
    }
  </span>
}
