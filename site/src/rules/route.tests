import ./geometry { cm }
import ./pose { degree }
import ./samples { at_origin, rect_in_cm }

test "a route has a pose for each tick, and sweeps the floor between them" {
  buttons = List.filled(100, Button.up) + List.filled(126, Button.down)
  route = Route.record(at_origin, Guide { points: [] }, buttons)
  expect route.pose_at(0) == at_origin
  expect route.last_pose() == at_origin.moved(200 * cm).turned(90 * degree)
  expect route.sweep(0, 100) == rect_in_cm(-160, -56, 360, 56)
  expect route.sweep(226, 226) == rect_in_cm(144, -160, 256, 160)
}

test "each press is one pivot" {
  (push, pivot) = (List.filled(50, Button.up), List.filled(66, Button.down))
  route = Route.record(at_origin, Guide { points: [] }, push + pivot + push + pivot)
  first = at_origin.moved(100 * cm)
  second = first.turned(45 * degree).moved(100 * cm)
  expect route.pivots() == [
    Pivot { from: first, to: first.turned(45 * degree), toward: :starboard },
    Pivot { from: second, to: second.turned(45 * degree), toward: :starboard },
  ]

  expect route.pivots_between(0, 116) == route.pivots()[..1]
  expect route.pivots_between(166, 232) == route.pivots()[1..]
}
