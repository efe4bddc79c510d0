// A recording of the button, and of where it took the boat.
import ./carry { Button, Carry }
import ./design { Side }
import ./geometry { Rect }
import ./guide { Guide }
import ./pose { Pose }

pub type Route {
  pub readonly guide: Guide,
  pub readonly buttons: List<Button>,
  pub readonly carries: List<Carry>,
}
  // The recording was made with the same controls that the player has.
  claim @carries.size == @buttons.size + 1
  claim every tick in 0..@buttons.size {
    @carries[tick + 1] == @carries[tick].next(@buttons[tick], @guide, false)
  }

pub fn Route.record(start: Pose, take guide: Guide, take buttons: List<Button>) -> Route {
  var carries: List<Carry> = [Carry { pose: start }]
  for tick, button in buttons { carries.push(carries[tick].next(button, guide, false)) }
  Route { guide, buttons, carries }
}

pub fn Route.pose_at(self, tick: Int) -> Pose { @carries[tick].pose }
pub fn Route.last_pose(self) -> Pose { @pose_at(@buttons.size) }

// A rectangle that the boat stays inside from one tick to another.
pub fn Route.sweep(self, from: Int, to: Int) -> Rect {
  var swept = @pose_at(from).extent()
  for tick in from..=to { swept = swept.joined(@pose_at(tick).extent()) }
  swept
}

// One press of the button, and where the boat was before and after it.
pub data Pivot { from: Pose, to: Pose, toward: Side }

pub fn Route.pivots(self) -> List<Pivot> { @pivots_between(0, @buttons.size) }

// The button has to be up just before the first of these ticks.
pub fn Route.pivots_between(self, from: Int, to: Int) -> List<Pivot> {
  var pivots = List<Pivot>()
  for tick in from..to {
    swing = @carries[tick + 1].swing else continue
    if @carries[tick].swing is none {
      pivots.push(Pivot { from: @pose_at(tick), to: @pose_at(tick), toward: swing.toward })
    }

    pivots[pivots.size - 1].to = @pose_at(tick + 1)
  }

  pivots
}
