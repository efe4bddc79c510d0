// There's only one button, so the helpers choose which way to pivot. They swing the bow toward a
// spot that's a little further along the way out, which also lets a tap mend a crooked line.
import ./design { Side }
import ./geometry { Point, cm }
import ./pose { Pose }

// The helpers look this many points ahead, which is two meters in a basement.
const points_ahead = 100
const dead_ahead = 3 * cm

// The way out, with a point for each tick of pushing.
pub data Guide { points: List<Point> }

pub fn Guide.nearest_index(self, spot: Point) -> Size {
  var nearest: Size = 0
  for index, point in @points {
    if point.squared_distance_to(spot) < @points[nearest].squared_distance_to(spot) {
      nearest = index
    }
  }

  nearest
}

// Points that are dead ahead are passed over, so a boat that's on the line is ready for the next
// turn.
pub fn Guide.side_to_swing(self, pose: Pose) -> Side {
  from = min(@nearest_index(pose.mast()) + points_ahead, max(@points.size - 1, 0))
  aim = @points[from..].first_where(point => pose.offset_of(point).abs() > dead_ahead)
    else return :starboard
  if pose.offset_of(aim) < 0 { :port } else { :starboard }
}
