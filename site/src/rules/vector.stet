// Smooth positions, in centimeters, for the pond and for drawing.
import math { pi, tau }
import ./geometry { Point, Rect, cm }
import ./pose { Pose }

pub data Vector { x: F64 = 0.0, y: F64 = 0.0 }
pub Vector is vector

pub fn Vector.of(point: Point) -> Vector { Vector { x: in_cm(point.x), y: in_cm(point.y) } }
pub fn Vector.along(angle: F64) -> Vector { Vector { x: angle.cos(), y: angle.sin() } }

pub fn Vector.length(self) -> F64 { (@x * @x + @y * @y).sqrt() }
pub fn Vector.angle(self) -> F64 { @y.atan2(@x) }

pub fn Vector.point(self) -> Point { Point { x: from_cm(@x), y: from_cm(@y) } }

// The rectangle of floor that reaches this far from here.
pub fn Vector.surroundings(self, reach_x: F64, reach_y: F64) -> Rect {
  Rect.around(@point(), from_cm(reach_x), from_cm(reach_y))
}

pub fn in_cm(length: Int) -> F64 { F64(length) / F64(cm) }
fn from_cm(length: F64) -> Int { (length * F64(cm)).to_int_clamped() }

// The shorter way round from one angle to another, which is positive if it's clockwise.
pub fn turn_between(from: F64, to: F64) -> F64 { (to - from + pi).floor_mod(tau) - pi }

// Where something is, and the angle that it faces.
pub data Placement { position: Vector, angle: F64 }

pub fn Placement.of(pose: Pose) -> Placement {
  Placement { position: Vector.of(pose.mast()), angle: pose.heading.radians() }
}

pub fn Placement.spot(self, ahead: F64, across: F64) -> Vector {
  @position + Vector.along(@angle) * ahead + Vector.along(@angle + pi / 2.0) * across
}

pub fn Placement.toward(self, other: Placement, share: F64) -> Placement {
  Placement {
    position: @position + (other.position - @position) * share,
    angle: @angle + turn_between(@angle, other.angle) * share,
  }
}
