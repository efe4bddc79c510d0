// Where the boat is, and which way it points.
import math { tau }
import ./design { Cell, half_beam, half_length }
import ./geometry { Point, Rect, cm }

// Angles are counted in quarters of a degree, clockwise from east.
pub const degree = 4
const full_circle = 360 * degree

// How far a line of one centimeter reaches along an axis.
type Share = Int where -cm <= it <= cm

pub type Heading { pub readonly angle: Int, pub readonly cos: Share, pub readonly sin: Share }

pub fn Heading.new(any_angle: Int) -> Heading {
  angle = any_angle.floor_mod(full_circle)
  radians = F64(angle) * tau / F64(full_circle)
  Heading { angle, cos: share_of(radians.cos()), sin: share_of(radians.sin()) }
}

fn share_of(ratio: F64) -> Share { (ratio * F64(cm)).round().to_int_clamped(-cm, cm) }

pub fn Heading.radians(self) -> F64 { F64(@angle) * tau / F64(full_circle) }

// Ten kilometers each way is far more than any basement needs.
type Coordinate = Int where -1_000_000 * cm <= it <= 1_000_000 * cm

pub data Pose { x: Coordinate, y: Coordinate, heading: Heading }

pub fn Pose.mast(self) -> Point { Point { x: @x, y: @y } }

// The spot on the floor that a cell of the hull is over.
pub fn Pose.place(self, cell: Cell) -> Point {
  claim @extent().has(result)

  Point {
    x: @x + cell.ahead * @heading.cos - cell.across * @heading.sin,
    y: @y + cell.ahead * @heading.sin + cell.across * @heading.cos,
  }
}

// A rectangle that the whole boat is inside.
pub fn Pose.extent(self) -> Rect {
  (cos, sin) = (@heading.cos.abs(), @heading.sin.abs())
  Rect.around(@mast(), half_length * cos + half_beam * sin, half_length * sin + half_beam * cos)
}

pub fn Pose.moved(self, distance: Int) -> Pose {
  Pose { ..self, x: @x + distance * @heading.cos / cm, y: @y + distance * @heading.sin / cm }
}

pub fn Pose.turned(self, angle: Int) -> Pose {
  Pose { ..self, heading: Heading(@heading.angle + angle) }
}

// This is positive for a point to starboard of the keel's line, and negative for one to port.
pub fn Pose.offset_of(self, point: Point) -> Int {
  ((point.y - @y) * @heading.cos - (point.x - @x) * @heading.sin) / cm
}

// The floor round the mast. The helpers won't force this part of the boat into a wall.
pub fn Pose.core(self) -> Rect { Rect.around(@mast(), 20 * cm, 20 * cm) }
