import ./geometry { cm }
import ./pose { degree }
import ./samples { at_origin, rect_in_cm }

test "a route has a pose for each tick, and sweeps the floor between them" {
  buttons = List.filled(100, Button.up) + List.filled(126, Button.down)
  route = Route.record(at_origin, Guide { points: [] }, buttons)
  expect route.pose_at(0) == at_origin
  expect route.last_pose() == at_origin.moved(200 * cm).turned(90 * degree)
  expect route.sweep(0, 100) == rect_in_cm(-160, -56, 360, 56)
  expect route.sweep(226, 226) == rect_in_cm(144, -160, 256, 160)
}
