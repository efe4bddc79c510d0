import ./design { Side }
import ./geometry { cm }
import ./samples { at_origin, hall_route, hull_without, rect_in_cm }

// A wide hall, with a doorway 150 cm wide that's three meters from the mast.
fn hall() -> Plan {
  jambs = [rect_in_cm(300, -200, 324, -75), rect_in_cm(300, 75, 324, 200)]
  walls = Walls { rooms: [rect_in_cm(-200, -200, 1000, 200)], blocks: jambs }
  Plan.around(hall_route(), walls, rect_in_cm(300, -75, 324, 75), rect_in_cm(400, -200, 1000, 200))
    else panic("the hall was refused")
}

fn haul_with(holds: [(Button, Int)]) -> Haul {
  plan = hall()
  var haul = Haul(plan)
  for (button, ticks) in holds {
    for _ in 0..ticks { haul.step(button, plan) }
  }

  haul
}

test "the boat is out once all of it is in the garden, and then it stops" {
  // The middles of the last cells are 158 cm behind the mast, and the garden is 400 cm ahead of it.
  expect not haul_with([(:up, 278)]).is_out
  haul = haul_with([(:up, 400)])
  expect haul.is_out and haul.ticks == 279 and haul.hull.is_unscratched()
  expect Haul.rehearse(hall()) == haul
}

test "a boat with no stern is out once the rest is in the garden, and loses no more" {
  (plan, hull) = (hall(), hull_without([rect_in_cm(-200, -90, -32, 90)]))
  var haul = Haul { carry: Carry { pose: at_origin.moved(420 * cm) }, hull }
  for _ in 0..10 { haul.step(:up, plan) }

  // This would turn it toward the garden's wall, and grind its bow off there.
  for button in List.filled(126, Button.down) + List.filled(300, Button.up) {
    haul.step(button, plan)
  }

  expect haul.hull.leaks().size == hull.leaks().size and haul.hull == hull
  expect haul.is_out and haul.ticks == 5
}

test "a crooked line through a doorway shaves that side, and slows the helpers" {
  haul = haul_with([(:down, 14), (:up, 900)])
  expect haul.is_out and haul.ticks > 330
  expect haul.hull.lost_from(Side.starboard) > 50 and haul.hull.lost_from(Side.port) == 0
}

test "a boat that's pushed square at a wall is ground down to its mast, and stops there" {
  haul = haul_with([(:down, 126), (:up, 600)])
  expect haul.headway == :stuck and not haul.is_out
  expect 179 * cm < haul.carry.pose.y <= 180 * cm
  expect haul.hull.kept.map(cell => cell.ahead).max() == 18
}

test "a jammed boat can still be pivoted free" {
  haul = haul_with([(:down, 126), (:up, 600), (:down, 700), (:up, 30)])
  expect haul.headway == :free and haul.carry.pose.y < 170 * cm
  expect not haul.hull.kept.is_empty()
}

test "a boat that's pushed at a wall on the slant slides along it, and stays on its own side" {
  // At 60 degrees, the mast meets the hall's side 104 cm along it. The jamb is 300 cm along.
  sliding = haul_with([(:down, 86), (:up, 400)])
  expect sliding.headway == :sliding and 120 * cm < sliding.carry.pose.x < 270 * cm
  expect 179 * cm < sliding.carry.pose.y <= 180 * cm

  cornered = haul_with([(:down, 86), (:up, 1200)])
  expect 279 * cm <= cornered.carry.pose.x < 280 * cm and not cornered.is_out
  expect cornered.headway == :stuck and cornered.carry.pose.y == sliding.carry.pose.y
}

test "a boat that's spun against a wall loses nearly everything, but keeps its middle" {
  haul = haul_with([(:down, 126), (:up, 600), (:down, 1500)])
  middle = design.cells.filter(cell => F64(cell.ahead).hypot(F64(cell.across)) < 20.0)
  expect middle.size == 80 and middle.all(cell => haul.hull.kept.has(cell))
  expect haul.hull.kept.size < 90
}
