// How the helpers move the boat when nothing is in the way.
import ./design { Side }
import ./geometry { cm }
import ./guide { Guide }
import ./pose { Pose, is_ahead_of, is_turned_from }

pub const ticks_a_second = 60

// Half pace only slows the clock. A tick does the same at either.
pub table Pace | ticks_a_second: Int {
  full         | ticks_a_second
  half         | ticks_a_second / 2
}

// How far the boat goes in a tick of pushing.
pub const stride = 2 * cm
const straining_stride = stride / 3

pub type Button = up | down

// A pivot keeps to one side for as long as the button is held.
pub data Swing { toward: Side, ticks: Int = 0 }
pub data Carry { pose: Pose, swing: Swing? = none }

// One tick later. The helpers are slower while they strain against a wall.
pub fn Carry.next(self, button: Button, guide: Guide, is_straining: Bool) -> Carry {
  // A push never turns the boat, and a pivot never moves its mast.
  claim if button == :up {
    result.pose.heading == @pose.heading and result.swing is none
  }

  claim if button == :down {
    result.pose.mast() == @pose.mast() and result.swing is not none
  }

  // A push goes 2 cm straight ahead, or a third of that.
  claim if button == :up {
    is_ahead_of(result.pose, @pose, if is_straining { 666 } else { 2000 })
  }

  // A pivot turns by up to three quarters of a degree, to the side that the arrow showed.
  claim if result.swing is some(swing) {
    swing.toward == @next_side(guide) and any angle in 1..=3 {
      is_turned_from(result.pose, @pose, if swing.toward == :port { -angle } else { angle })
    }
  }

  if button == :up {
    return Carry { pose: @pose.moved(if is_straining { straining_stride } else { stride }) }
  }

  swing = @swing else Swing { toward: guide.side_to_swing(@pose) }
  angle = if is_straining { 1 } else { swing_angle(swing.ticks) }
  Carry {
    pose: @pose.turned(if swing.toward == :port { -angle } else { angle }),
    swing: Swing { ..swing, ticks: swing.ticks + 1 },
  }
}

// The side that the bow is swinging to, or would swing to if the button went down now.
pub fn Carry.next_side(self, guide: Guide) -> Side {
  claim if @swing is some(swing) { result == swing.toward }

  @swing?.toward else guide.side_to_swing(@pose)
}

// A pivot starts gently, so that a tap turns the boat by only a degree or two.
pub table swing_angle(ticks_so_far: Int) -> Int {
  0..=5  => 1
  6..=11 => 2
  else   => 3
}
