import ./design { Side }
import ./pose { Heading }

// Lengths are in thousandths of a centimeter, and angles in quarters of a degree.
fn pose_at(x: Int, y: Int, angle: Int) -> Pose { Pose { x, y, heading: Heading(angle) } }

fn press_at(x: Int, y: Int, ticks: Int) -> Press { Press { pose: pose_at(x, y, 0), ticks } }

// The route comes in heading north, and pivots to the east.
const corner = Pivot { from: pose_at(0, 0, -360), to: pose_at(0, 0, 0), toward: :starboard }

test "a press counts if it began at most 80 cm from the center, in any direction" {
  expect mark_ring(corner, []) is none
  expect mark_ring(corner, [press_at(48_000, 64_000, 9)])?.cm_late == -64
  expect mark_ring(corner, [press_at(48_001, 64_000, 9)]) is none
  expect mark_ring(corner, [press_at(0, -80_000, 9)])?.cm_late == 80
  expect mark_ring(corner, [press_at(80_000, 0, 9)])?.cm_late == 0
}

test "the longest press that's near is judged, and the first of equals" {
  presses = [
    press_at(0, 90_000, 99),
    press_at(0, 30_000, 8),
    press_at(0, 20_000, 9),
    press_at(0, 0, 9),
  ]

  expect mark_ring(corner, presses)?.cm_late == -20
}

test "a distance is rounded with halves away from zero" {
  expect [-1500, -500, -499, 499, 500, 1499].map(y => Mark.of(pose_at(0, y, 0), corner).cm_late)
    == [2, 1, 0, 0, -1, -1]
}

test "a distance is measured along a slanting line too" {
  slant = Pivot { from: pose_at(0, 0, 120), to: pose_at(0, 0, 240), toward: :starboard }
  expect Mark.of(pose_at(60_000, 0, 0), slant).cm_late == 52
  expect Mark.of(pose_at(0, -60_000, 0), slant).cm_late == -30
}

test "an angle goes the shorter way round, and is too far on the side that the route pivots to" {
  (toward, sign) = each((Side.starboard, 1), (Side.port, -1))
  ring = Pivot { from: pose_at(0, 0, -360 * sign), to: pose_at(0, 0, 0), toward }
  expect [-719, -18, -2, -1, 1, 2, 18, 719, 720].map(
    angle => Mark.of(pose_at(0, 0, angle * sign), ring).degrees_too_far
  ) == [-180, -5, -1, 0, 0, 1, 5, 180, 180]
}
