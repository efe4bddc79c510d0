// The recorded route is exact, and people aren't. These tests check that a person can get out too.
import random
import ./basement { Basement }
import ./carry { Button }
import ./haul { Haul }
import ./plan { Plan }
import ./vector { Placement, Vector, turn_between }

// Pivots at each ring until the bow points at the next, and is up to `slip` ticks early or late
// with every press and every release.
fn hauled_by_eye(house: House, slip: Int, seed: Int) -> Haul {
  plan = Basement(house).plan
  var rng = random.new(seed), haul = Haul(plan)
  stops = plan.route.pivots().map(pivot => pivot.from.mast()) + [plan.route.last_pose().mast()]
  for index, stop in stops {
    goal = Vector.of(stop)
    if index > 0 {
      pivot_toward(edit haul, plan, goal, rng.between(-slip, slip))
    }

    push_to(edit haul, plan, goal, rng.between(-slip, slip))
  }

  haul
}

fn push_to(edit haul: Haul, plan: Plan, goal: Vector, ticks_late: Int) {
  while not haul.is_out and haul.headway == :free {
    boat = Placement.of(haul.carry.pose)
    to_go = (goal - boat.position).length() * turn_to(goal, haul).cos()
    if to_go <= -2.0 * F64(ticks_late) { return }
    haul.step(Button.up, plan)
  }
}

fn pivot_toward(edit haul: Haul, plan: Plan, goal: Vector, ticks_late: Int) {
  sign = if haul.carry.next_side(plan.route.guide) == :port { -1.0 } else { 1.0 }
  while not haul.is_out and sign * turn_to(goal, haul).to_degrees() > -0.75 * F64(ticks_late) {
    haul.step(Button.down, plan)
  }
}

fn turn_to(goal: Vector, haul: Haul) -> F64 {
  boat = Placement.of(haul.carry.pose)
  turn_between(boat.angle, (goal - boat.position).angle())
}

test "being a twentieth of a second off doesn't scratch the boat in the first houses" {
  expect hauled_by_eye(each(1, 2, 4), 3, each(0..4)).hull.is_unscratched()
}

test "in the hardest house it does, but the boat gets out with most of its hull" {
  haul = hauled_by_eye(hardest_house, 3, each(0..4))
  expect haul.is_out and 900 <= haul.hull.thousandths_left() < 1000
}
