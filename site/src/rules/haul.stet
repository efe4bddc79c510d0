// One attempt to get the boat out of a basement.
import ./carry { Button, Carry }
import ./design { is_in_middle }
import ./geometry { Point, Rect, cm }
import ./hull { Hull }
import ./plan { Plan, fits }
import ./pose { Pose, core_has_middle }
import ./walls { Walls }
import ./wording { hauling_words }

// After a wall has taken something, the helpers go slowly for this long.
const strain_ticks = 14

// Whether the last tick's move went as the helpers meant, or a wall turned it aside or stopped it.
pub type Headway = free | sliding | stuck

pub type Haul {
  pub readonly carry: Carry,
  pub readonly hull: Hull,
  pub readonly ticks: Int = 0,
  pub readonly strain: Int = 0,
  pub readonly headway: Headway = :free,
  pub readonly is_out: Bool = false,
}
  // Nothing that's done to a haul puts a cell back.
  claim every method {
    every cell in @hull.kept { (old @hull.kept).has(cell) }
  }

// What's true of a haul that began in this plan, however the button has been pressed since.
pub spec fn is_in(haul: Haul, plan: Plan) -> Bool {
  plan.walls.leave_clear(haul.carry.pose.core())
    and haul.hull.kept.count(is_in_middle) == 80
    and haul.is_out == is_all_in(haul, plan.garden)
}

// The mast and every cell that's still on the boat.
pub spec fn is_all_in(haul: Haul, area: Rect) -> Bool {
  area.has(haul.carry.pose.mast())
    and every cell in haul.hull.kept { area.has(haul.carry.pose.place(cell)) }
}

pub fn Haul.new(plan: Plan) -> Haul {
  claim result.ticks == 0 and is_on_route(result, plan)
  claim not result.is_out and result.carry.pose.extent().right < plan.back_door.left

  Haul { carry: plan.route.carries[0], hull: Hull() }
}

// A whole boat, where the recording was after this many ticks.
pub fn Haul.partway(plan: Plan, ticks: Int) -> Haul {
  require 0 <= ticks < plan.route.buttons.size
  claim result.ticks == ticks and is_on_route(result, plan) and result.headway == :free

  haul = Haul { carry: plan.route.carries[ticks], hull: Hull(), ticks }
  Haul { ..haul, is_out: haul.is_within(plan.garden) }
}

// Moves the boat, as it is, to where the recording was after this many ticks.
pub fn Haul.back_up(edit self, plan: Plan, ticks: Int) {
  require 0 <= ticks < plan.route.buttons.size
  claim @hull == old @hull
  claim is_in_step(self, plan, ticks) and @headway == :free
  claim if is_in(old self, plan) { is_in(self, plan) }

  @carry = plan.route.carries[ticks]
  @strain = 0
  @headway = :free
  @is_out = @is_within(plan.garden)
}

pub fn Haul.is_within(self, area: Rect) -> Bool {
  claim result == is_all_in(self, area)

  area.has(@carry.pose.mast()) and @hull.kept.all(cell => area.has(@carry.pose.place(cell)))
}

pub fn Haul.step(edit self, button: Button, plan: Plan) {
  // The hull loses what's in a wall at the boat's new position, and nothing else.
  claim if not old @is_out {
    @hull.kept == (old @hull.kept).filter(cell => not plan.walls.has(@carry.pose.place(cell)))
  }

  claim if not old @is_out {
    @hull.lost
      == old @hull.lost + (old @hull.kept).filter(cell => plan.walls.has(@carry.pose.place(cell)))
  }

  claim if every cell in old @hull.kept { not plan.walls.has(@carry.pose.place(cell)) } {
    @hull == old @hull
  }

  claim if old @is_out { identical(self, old self) } else { @ticks == old @ticks + 1 }

  // Even against a wall, a push never turns the boat, and a pivot never moves its mast.
  claim if button == :up { @carry.pose.heading == old @carry.pose.heading }
  claim if button == :down { @carry.pose.mast() == (old @carry.pose).mast() }

  // A wall doesn't stop the boat until it reaches the middle.
  spec unhindered = (old @carry).next(button, plan.route.guide, old @strain > 0)
  claim if not old @is_out and plan.walls.leave_clear(unhindered.pose.core()) {
    @carry == unhindered
  }

  // However the button is pressed, the middle of the boat never goes into a wall.
  claim if plan.walls.leave_clear((old @carry.pose).core()) {
    plan.walls.leave_clear(@carry.pose.core())
  }

  // Even then, the mast goes only where the push would have taken it, or along one axis of that.
  claim @carry.pose.x == old @carry.pose.x or @carry.pose.x == unhindered.pose.x
  claim @carry.pose.y == old @carry.pose.y or @carry.pose.y == unhindered.pose.y

  // So it can't leap a wall. It goes at most 2 cm along each axis, and only over floor.
  spec was = (old @carry.pose).mast()
  claim (@carry.pose.x - was.x).abs() <= 2 * cm and (@carry.pose.y - was.y).abs() <= 2 * cm
  claim if plan.walls.leave_clear((old @carry.pose).core()) {
    every point: Point {
      if Rect.between(was, @carry.pose.mast()).has(point) { not plan.walls.has(point) }
    }
  }

  // The middle is never shaved, so there's always something left to launch.
  claim if is_in(old self, plan) { is_in(self, plan) }

  // The mast only gets past the last wall by the back door, and all of the boat has to follow.
  claim if is_in(old self, plan) and was.x < plan.back_door.left <= @carry.pose.x {
    plan.back_door.has(@carry.pose.mast())
  }

  claim if is_in(old self, plan) and @is_out {
    plan.back_door.right <= @carry.pose.x
      and every cell in @hull.kept { plan.back_door.right <= @carry.pose.place(cell).x }
  }

  // It's out just when all that's left of it is in the garden, and so loses nothing after that.
  claim if not old @is_out { @is_out == is_all_in(self, plan.garden) }

  // The helpers are only slowed by a wall that has just taken something.
  claim if not old @is_out {
    @strain == if @hull.lost.size > old @hull.lost.size { 14 } else { max(old @strain - 1, 0) }
  }

  // A boat that the prompt calls stuck is just where it was.
  claim if hauling_words(self).heading == "Stuck" { @carry.pose == old @carry.pose }

  // The prompt says whether a push failed to move the mast, was turned aside, or went as aimed.
  claim if button == :up and not @is_out {
    hauling_words(self).heading
      == if @carry.pose.mast() == was {
        "Stuck"
      } else if @carry.pose != unhindered.pose {
        "Sliding"
      } else {
        "Pushing"
      }
  }

  claim if button == :down and not @is_out { hauling_words(self).heading == "Pivoting" }

  if @is_out { return }
  wanted = @carry.next(button, plan.route.guide, @strain > 0)
  pose = slide(@carry.pose, wanted.pose, plan.walls)
  @headway = if pose == wanted.pose {
    :free
  } else if pose == @carry.pose {
    :stuck
  } else {
    :sliding
  }

  @carry = Carry { ..wanted, pose }

  // Neither the mast nor the cells round it are in a wall.
  prove if is_in(old self, plan) { not plan.walls.has(@carry.pose.mast()) }
  prove every cell in @hull.kept {
    if is_in_middle(cell) { @carry.pose.core().has(@carry.pose.place(cell)) }
  } by {
    core_has_middle(@carry.pose, cell)
  }

  lost_before = @hull.lost.size
  @hull.shave(@carry.pose, plan.walls)
  @strain = if @hull.lost.size > lost_before { strain_ticks } else { max(@strain - 1, 0) }
  @ticks += 1
  @is_out = @is_within(plan.garden)
}

pub spec fn stepped(haul: Haul, button: Button, plan: Plan) -> Haul {
  var next = haul
  next.step(button, plan)
  next
}

// Once a wall has eaten its way in to the mast, the boat slides along it or stops.
fn slide(from: Pose, to: Pose, walls: Walls) -> Pose {
  if walls.leave_clear(to.core()) { return to }
  [Pose { ..to, x: from.x }, Pose { ..to, y: from.y }].first_where(
    pose => walls.leave_clear(pose.core())
  ) else from
}

// Presses the button just as the plan's route did at this tick.
pub fn Haul.follow_route(edit self, plan: Plan) {
  proved require is_on_route(self, plan)
  claim is_on_route(self, plan)
  claim if not old @is_out {
    self == stepped(old self, plan.route.buttons[old @ticks], plan)
  }

  claim if old @is_out { identical(self, old self) } else { @ticks == old @ticks + 1 }

  if @is_out { return }
  @step(plan.route.buttons[@ticks], plan)
}

// The boat is whole, and it's just where the recording was after as many ticks. Unless it's out,
// the recording has more to play.
pub spec fn is_on_route(haul: Haul, plan: Plan) -> Bool {
  is_in(haul, plan)
    and haul.hull.kept == design.cells
    and haul.strain == 0
    and plan.route.carries.get(haul.ticks) == haul.carry
    and (haul.is_out or haul.ticks < plan.route.buttons.size)
}

// Follows the whole route at once, as watching does a tick at a time. The game never calls this.
// It's here to carry its claim.
pub fn Haul.rehearse(plan: Plan) -> Haul {
  // Every plan's recorded route gets the boat out unscratched.
  claim result.is_out and result.hull.kept == design.cells and result.hull.lost.is_empty()

  var haul = Haul(plan)
  for tick in 0..plan.route.buttons.size {
    invariant is_on_route(haul, plan) and (haul.is_out or haul.ticks == tick)

    haul.follow_route(plan)
  }

  haul
}

// The boat is where the recording was at this tick, and will go as fast, though it may be scraped.
pub spec fn is_in_step(haul: Haul, plan: Plan, tick: Int) -> Bool {
  plan.route.carries.get(tick) == haul.carry and haul.strain == 0
}

// Makes the recorded presses from this tick to the last. The game never calls this either. It's
// here to carry the claim that a boat which has backed up can get out.
pub fn Haul.rehearse_from(self, plan: Plan, from: Int) -> Haul {
  proved require 0 <= from < plan.route.buttons.size and is_in_step(self, plan, from)

  // However the boat has been scraped, they get it out, and no wall takes any more.
  claim result.is_out and result.hull == @hull

  var haul = self
  for tick in from..plan.route.buttons.size {
    invariant haul.is_out or (is_in_step(haul, plan, tick) and tick < plan.route.buttons.size)

    // A whole boat would miss the walls at the next tick, and so does what's left of this one.
    spec next = plan.route.carries[tick + 1].pose
    prove every cell in haul.hull.kept { design.cells.has(cell) }
    prove every cell in haul.hull.kept { not plan.walls.has(next.place(cell)) }
    spec was_out = haul.is_out
    haul.step(plan.route.buttons[tick], plan)
    prove was_out or haul.carry == plan.route.carries[tick + 1]
  }

  haul
}
