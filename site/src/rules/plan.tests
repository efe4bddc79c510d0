import ./samples { hall_route, rect_in_cm }

const hall = rect_in_cm(-200, -100, 1000, 100)
const garden = rect_in_cm(500, -100, 1000, 100)

test "a block is built only if the boat misses it" {
  (missed, grazed) = (rect_in_cm(300, 55, 320, 100), rect_in_cm(300, -100, 320, -54))
  plan = Plan.around(hall_route(), Walls { rooms: [hall], blocks: [missed, grazed] }, garden)
  expect plan.walls == Walls { rooms: [hall], blocks: [missed] }
}

test "a hall that's too short is dug out to the end of the route" {
  short = Walls { rooms: [rect_in_cm(-200, -100, 400, 100)], blocks: [] }
  plan = Plan.around(hall_route(), short, garden)
  expect plan.walls.leave_clear(rect_in_cm(540, -56, 860, 56))
  expect not plan.walls.leave_clear(rect_in_cm(540, -57, 860, 56))
}
