// Where the boat is, and which way it points.
import math { tau }
import ./design { Cell, half_beam, half_length, is_in_middle }
import ./geometry { Point, Rect, cm }

// Angles are counted in quarters of a degree, clockwise from east.
pub const degree = 4
pub const full_circle = 360 * degree

// How far a line of one centimeter reaches along an axis.
type Share = Int where -cm <= it <= cm

pub type Heading { pub readonly angle: Int, pub readonly cos: Share, pub readonly sin: Share }
  // Turning doesn't stretch or shrink the boat, apart from rounding.
  claim 0 <= @angle < full_circle and is_one_cm_long(@cos, @sin)

spec fn is_one_cm_long(x: Int, y: Int) -> Bool { 999 * 999 <= x * x + y * y <= 1001 * 1001 }

pub fn Heading.new(any_angle: Int) -> Heading {
  claim result.angle == any_angle.floor_mod(full_circle)

  angle = any_angle.floor_mod(full_circle)
  prove every each in 0..full_circle { is_one_cm_long(cos_of(each), sin_of(each)) }
  Heading { angle, cos: cos_of(angle), sin: sin_of(angle) }
}

fn cos_of(angle: Int) -> Share { share_of(radians_of(angle).cos()) }
fn sin_of(angle: Int) -> Share { share_of(radians_of(angle).sin()) }
fn radians_of(angle: Int) -> F64 { F64(angle) * tau / F64(full_circle) }

fn share_of(ratio: F64) -> Share { (ratio * F64(cm)).round().to_int_clamped(-cm, cm) }

pub fn Heading.radians(self) -> F64 { radians_of(@angle) }

// Ten kilometers each way is far more than any basement needs.
type Coordinate = Int where -1_000_000 * cm <= it <= 1_000_000 * cm

pub data Pose { x: Coordinate, y: Coordinate, heading: Heading }

pub fn Pose.mast(self) -> Point { Point { x: @x, y: @y } }

// The spot on the floor that a cell of the hull is over.
pub fn Pose.place(self, cell: Cell) -> Point {
  claim @extent().has(result)

  Point {
    x: @x + cell.ahead * @heading.cos - cell.across * @heading.sin,
    y: @y + cell.ahead * @heading.sin + cell.across * @heading.cos,
  }
}

// A rectangle that the whole boat is inside.
pub fn Pose.extent(self) -> Rect {
  (cos, sin) = (@heading.cos.abs(), @heading.sin.abs())
  Rect.around(@mast(), half_length * cos + half_beam * sin, half_length * sin + half_beam * cos)
}

// One pose is some distance straight ahead of another, to the nearest unit on each axis.
pub spec fn is_ahead_of(to: Pose, from: Pose, distance: Int) -> Bool {
  to.heading == from.heading
    and ((to.x - from.x) * cm - distance * from.heading.cos).abs() < cm
    and ((to.y - from.y) * cm - distance * from.heading.sin).abs() < cm
}

// One pose is another that has been turned clockwise on the spot.
pub spec fn is_turned_from(to: Pose, from: Pose, angle: Int) -> Bool {
  to.mast() == from.mast() and to.heading.angle == (from.heading.angle + angle).floor_mod(1440)
}

pub fn Pose.moved(self, distance: Int) -> Pose {
  claim is_ahead_of(result, self, distance)

  Pose { ..self, x: @x + distance * @heading.cos / cm, y: @y + distance * @heading.sin / cm }
}

pub fn Pose.turned(self, angle: Int) -> Pose {
  claim is_turned_from(result, self, angle)

  Pose { ..self, heading: Heading(@heading.angle + angle) }
}

// This is positive for a point to starboard of the keel's line, and negative for one to port.
pub fn Pose.offset_of(self, point: Point) -> Int {
  ((point.y - @y) * @heading.cos - (point.x - @x) * @heading.sin) / cm
}

// The floor round the mast. The helpers won't force this part of the boat into a wall.
pub fn Pose.core(self) -> Rect {
  claim every point: Point {
    result.has(point) == ((point.x - @x).abs() <= 20_000 and (point.y - @y).abs() <= 20_000)
  }

  Rect.around(@mast(), 20 * cm, 20 * cm)
}

// Whichever way the boat points, its middle is over that floor.
pub proof fn core_has_middle(pose: Pose, cell: Cell) {
  claim if is_in_middle(cell) { pose.core().has(pose.place(cell)) }

  (ahead, across, cos, sin) = (cell.ahead, cell.across, pose.heading.cos, pose.heading.sin)
  (x, y) = (ahead * cos - across * sin, ahead * sin + across * cos)

  // A turn keeps a cell's distance from the mast.
  prove x * x + y * y == (ahead * ahead + across * across) * (cos * cos + sin * sin)
  sides_are_shorter(x, y)
}

proof fn sides_are_shorter(x: Int, y: Int) {
  claim if x * x + y * y <= 20_000 * 20_000 { -20_000 <= x <= 20_000 and -20_000 <= y <= 20_000 }
}
