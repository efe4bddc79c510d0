// One attempt to get the boat out of a basement.
import ./carry { Button, Carry }
import ./hull { Hull }
import ./plan { Plan }
import ./pose { Pose }
import ./walls { Walls }
import ./design

// After a wall has taken something, the helpers go slowly for this long.
const strain_ticks = 14

pub type Haul {
  pub readonly carry: Carry,
  pub readonly hull: Hull,
  pub readonly ticks: Int = 0,
  pub readonly strain: Int = 0,
  pub readonly is_jammed: Bool = false,
  pub readonly is_out: Bool = false,
}

pub fn Haul.new(plan: Plan) -> Haul {
  carry = plan.route.carries[0]
  Haul { carry, hull: Hull(), is_out: plan.garden.holds(carry.pose.extent()) }
}

pub fn Haul.step(edit self, button: Button, plan: Plan) {
  // The hull loses what's in a wall at the boat's new position, and nothing else.
  claim if not old @is_out {
    @hull.kept == (old @hull.kept).filter(cell => not plan.walls.has(@carry.pose.place(cell)))
  }

  claim if old @is_out { identical(self, old self) }

  // However the button is pressed, the middle of the boat never goes into a wall.
  claim if plan.walls.leave_clear((old @carry.pose).core()) {
    plan.walls.leave_clear(@carry.pose.core())
  }

  if @is_out { return }
  wanted = @carry.next(button, plan.route.guide, @strain > 0)
  @carry = Carry { ..wanted, pose: slide(@carry.pose, wanted.pose, plan.walls) }
  @is_jammed = @carry.pose != wanted.pose

  lost_before = @hull.lost.size
  @hull.shave(@carry.pose, plan.walls)
  @strain = if @hull.lost.size > lost_before { strain_ticks } else { max(@strain - 1, 0) }
  @ticks += 1
  @is_out = plan.garden.holds(@carry.pose.extent())
}

// Once a wall has eaten its way in to the mast, the boat slides along it or stops.
fn slide(from: Pose, to: Pose, walls: Walls) -> Pose {
  if walls.leave_clear(to.core()) { return to }
  [Pose { ..to, x: from.x }, Pose { ..to, y: from.y }].first_where(
    pose => walls.leave_clear(pose.core())
  ) else from
}

// Presses the button just as the plan's route did. The page shows this with the same `step`.
pub fn Haul.rehearse(plan: Plan) -> Haul {
  // Every plan's recorded route gets the boat out unscratched.
  claim result.is_out and result.hull.kept == design.cells and result.hull.lost.is_empty()

  var haul = Haul(plan)
  for tick, button in plan.route.buttons {
    invariant haul.hull.kept == design.cells and haul.strain == 0
    invariant haul.is_out or haul.carry == plan.route.carries[tick]
    invariant haul.is_out == plan.garden.holds(haul.carry.pose.extent())

    haul.step(button, plan)
  }

  haul
}
