import ./geometry { Point }
import ./pose { degree }
import ./samples { at_origin }

// Goes four meters east, and then turns to the north, which is to port.
const corner = Guide {
  points: List.filled_by(400, i => Point { x: min(i, 200) * stride, y: -max(i - 200, 0) * stride }),
}

fn held(start: Pose, button: Button, ticks: Int, is_straining: Bool = false) -> Carry {
  var carry = Carry { pose: start }
  for _ in 0..ticks { carry = carry.next(button, corner, is_straining) }
  carry
}

test "a second of pushing goes 120 cm, or a third of that against a wall" {
  expect held(at_origin, :up, 60).pose == at_origin.moved(120 * cm)
  expect held(at_origin, :up, 60, is_straining: true).pose == at_origin.moved(39_960)
}

test "at a corner the helpers pivot the way that the hall goes" {
  at_corner = at_origin.moved(400 * cm)
  expect held(at_corner, :down, 126).pose == at_corner.turned(-90 * degree)
}

test "a long press goes on past the way out" {
  at_corner = at_origin.moved(400 * cm)
  expect held(at_corner, :down, 246).pose == at_corner.turned(-180 * degree)
}

test "after too much of a turn, the next press turns back" {
  too_far = at_origin.moved(400 * cm).turned(-100 * degree)
  expect Carry { pose: too_far }.next_side(corner) == :starboard
  expect held(too_far, :down, 6).pose == too_far.turned(6)
}

test "well before a corner, a tap steers back toward the line" {
  expect Carry { pose: Pose { ..at_origin, y: -20 * cm } }.next_side(corner) == :starboard
  expect Carry { pose: Pose { ..at_origin, y: 20 * cm } }.next_side(corner) == :port
}

test "on the line, the helpers are ready for the next corner however far off it is" {
  expect Carry { pose: at_origin }.next_side(corner) == :port
}
