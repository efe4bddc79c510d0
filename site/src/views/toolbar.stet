// The buttons in the top corner, which are there on every screen.
import icons { Icon }
import ../controls/double_click { StartButton }
import ../game
import ../sound

pub view Toolbar() {
  <div class="tools">
    if game.phase == :watching {
      <StartButton class="my-turn" on.click={game.start_hauling()}>"My turn"</StartButton>
    } else if game.is_moving {
      <button
        aria-label="Start again"
        data-tip="Start again"
        data-tip-keys="R"
        on.click={game.start_again()}
      >
        <Icon name={icons.rotate_ccw}/>
      </button>
    }
    if game.is_moving {
      <button aria-label="Pause" data-tip="Pause" data-tip-keys="P" on.click={game.pause()}>
        <Icon name={icons.pause}/>
      </button>
    }
    <button
      aria-label="Mute"
      aria-pressed={sound.is_muted}
      data-tip="Mute"
      data-tip-keys="M"
      on.click={sound.toggle()}
    >
      <Icon name={if sound.is_muted { icons.volume_x } else { icons.volume_2 }}/>
    </button>
  </div>
}
