// Points and rectangles on the floor, with y pointing down. Lengths are whole numbers, so that a
// recorded route plays back exactly, and so that the prover can follow them.

// The unit of length is a thousandth of a centimeter.
pub const cm = 1000

pub data Point { x: Int, y: Int }

pub fn Point.squared_distance_to(self, other: Point) -> Int {
  (dx, dy) = (other.x - @x, other.y - @y)
  dx * dx + dy * dy
}

// A rectangle includes its edges.
pub data Rect { left: Int, top: Int, right: Int, bottom: Int }

pub fn Rect.around(center: Point, reach_x: Int, reach_y: Int) -> Rect {
  Rect {
    left: center.x - reach_x,
    top: center.y - reach_y,
    right: center.x + reach_x,
    bottom: center.y + reach_y,
  }
}

pub fn Rect.between(a: Point, b: Point) -> Rect {
  claim result.has(a) and result.has(b)

  Rect { left: min(a.x, b.x), top: min(a.y, b.y), right: max(a.x, b.x), bottom: max(a.y, b.y) }
}

pub fn Rect.width(self) -> Int { @right - @left }
pub fn Rect.height(self) -> Int { @bottom - @top }
pub fn Rect.center(self) -> Point { Point { x: (@left + @right) / 2, y: (@top + @bottom) / 2 } }

pub fn Rect.has(self, point: Point) -> Bool {
  @left <= point.x <= @right and @top <= point.y <= @bottom
}

pub fn Rect.holds(self, inner: Rect) -> Bool {
  @left <= inner.left and inner.right <= @right and @top <= inner.top and inner.bottom <= @bottom
}

pub fn Rect.overlaps(self, other: Rect) -> Bool {
  @left <= other.right and other.left <= @right and @top <= other.bottom and other.top <= @bottom
}

pub fn Rect.corners(self) -> [Point; 4] {
  [
    Point { x: @left, y: @top },
    Point { x: @right, y: @top },
    Point { x: @right, y: @bottom },
    Point { x: @left, y: @bottom },
  ]
}

pub fn Rect.widened(self, by_x: Int, by_y: Int) -> Rect {
  Rect { left: @left - by_x, top: @top - by_y, right: @right + by_x, bottom: @bottom + by_y }
}

pub fn Rect.grown(self, margin: Int) -> Rect { @widened(margin, margin) }

// The smallest rectangle that holds both.
pub fn Rect.joined(self, other: Rect) -> Rect {
  Rect {
    left: min(@left, other.left),
    top: min(@top, other.top),
    right: max(@right, other.right),
    bottom: max(@bottom, other.bottom),
  }
}

// What's left of this rectangle outside another, in up to four pieces.
pub fn Rect.minus(self, hole: Rect) -> List<Rect> {
  if not @overlaps(hole) { return [self] }
  (top, bottom) = (max(@top, hole.top), min(@bottom, hole.bottom))
  [
    Rect { ..self, bottom: top },
    Rect { ..self, top: bottom },
    Rect { left: @left, top, right: hole.left, bottom },
    Rect { left: hole.right, top, right: @right, bottom },
  ].filter(piece => piece.width() > 0 and piece.height() > 0)
}
