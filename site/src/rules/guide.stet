// There's only one button, so the helpers choose which way to pivot. They swing the bow toward a
// spot that's a little further along the way out, which also lets a tap mend a crooked line.
import ./design { Side }
import ./geometry { Point }
import ./pose { Pose }

// The helpers look this many points ahead, which is two meters in a basement.
const points_ahead = 100

// The way out, with a point for each tick of pushing.
pub data Guide { points: List<Point> }

pub fn Guide.nearest_index(self, spot: Point) -> Size {
  var nearest: Size = 0
  for index, point in @points {
    if point.squared_distance_to(spot) < @points[nearest].squared_distance_to(spot) {
      nearest = index
    }
  }

  nearest
}

pub fn Guide.side_to_swing(self, pose: Pose) -> Side {
  if @points.is_empty() { return :starboard }
  aim = @points[min(@nearest_index(pose.mast()) + points_ahead, @points.size - 1)]
  if pose.offset_of(aim) < 0 { :port } else { :starboard }
}
