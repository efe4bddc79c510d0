import ./carry { Button }
import ./guide { Guide }
import ./samples { at_origin, hall_route, rect_in_cm }

const hall = rect_in_cm(-200, -100, 1000, 100)
const garden = rect_in_cm(500, -100, 1000, 100)

// This is as wide as the hall, so it needs no jambs.
const archway = rect_in_cm(480, -100, 500, 100)

test "a block is built only if the boat misses it" {
  (missed, grazed) = (rect_in_cm(300, 55, 320, 100), rect_in_cm(300, -100, 320, -54))
  proposed = Walls { rooms: [hall], blocks: [missed, grazed] }
  plan = try Plan.around(hall_route(), proposed, archway, garden)
  expect plan.walls == Walls { rooms: [hall], blocks: [missed] }
}

test "a hall that's too short is dug out to the end of the route" {
  short = Walls { rooms: [rect_in_cm(-200, -100, 400, 100)], blocks: [] }
  plan = try Plan.around(hall_route(), short, archway, garden)
  expect plan.walls.leave_clear(rect_in_cm(540, -56, 860, 56))
  expect not plan.walls.leave_clear(rect_in_cm(540, -57, 860, 56))
}

test "a garden that's round the start, or short of the back door, is refused" {
  walls = Walls { rooms: [hall], blocks: [] }
  expect Plan.around(hall_route(), walls, archway, hall) is none
  expect Plan.around(hall_route(), walls, rect_in_cm(-220, -100, -200, 100), hall) is none
  expect Plan.around(hall_route(), walls, archway, rect_in_cm(499, -100, 1000, 100)) is none
}

test "a back door that has a way round it is refused" {
  door = rect_in_cm(480, -70, 500, 70)
  jambs = [rect_in_cm(480, -100, 500, -70), rect_in_cm(480, 70, 500, 100)]
  tunnel = rect_in_cm(0, 900, 1000, 1000)
  expect Plan.around(hall_route(), Walls { rooms: [hall], blocks: jambs }, door, garden) is not none
  for walls in [
    Walls { rooms: [hall], blocks: jambs[..1] },
    Walls { rooms: [hall], blocks: jambs[1..] },
    Walls { rooms: [hall, tunnel], blocks: jambs },
  ] {
    expect Plan.around(hall_route(), walls, door, garden) is none
  }
}

test "a back door that has a jamb or a pivot after it is refused" {
  late_jamb = Walls { rooms: [hall], blocks: [rect_in_cm(600, 70, 620, 100)] }
  expect Plan.around(hall_route(), late_jamb, archway, garden) is none
  late_pivot = Route.record(at_origin, Guide { points: [] }, hall_route().buttons + [Button.down])
  expect Plan.around(late_pivot, Walls { rooms: [hall], blocks: [] }, archway, garden) is none
}
