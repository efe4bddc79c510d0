// The earth that a basement is dug into, and the grass above it.
import browser
import math { tau }
import ../rules/geometry { Rect }
import ../rules/vector { Placement, Vector }
import ./pen { Pen, at, box, disc, each_square, fill, line, noise, oval, ring, trace_rects }

pub fn paint_earth(pen: Pen, view: Rect) {
  trace_rects(pen, [view])
  fill(pen, "#2a1f24")
  each_square(view, 90, (column, row) => {
    (spot, luck) = (spot_in(column, row, 90.0), noise(column + 7, row - 3))
    if luck > 0.985 {
      at(pen, Placement { position: spot, angle: spot.x }, () => paint_bone(pen))
    } else if luck > 0.975 {
      for turn in 1..=3 {
        ring(pen, "#4a3a3c", 2.5, spot.x + F64(turn), spot.y, 5.0 * F64(turn))
      }
    } else {
      oval(pen, "#352830", spot.x, spot.y, 4.0 + 14.0 * luck, 3.0 + 8.0 * luck, angle: luck * 40.0)
    }
  })
}

fn paint_bone(pen: Pen) {
  line(pen, "#5a4a48", 6.0, -16.0, 0.0, 16.0, 0.0)
  for x in [-17.0, 17.0] {
    for y in [-3.5, 3.5] { disc(pen, "#5a4a48", x, y, 4.6) }
  }
}

pub fn paint_lawn(pen: Pen, area: Rect) {
  trace_rects(pen, [area])
  fill(pen, "#79b04f")
  each_square(area, 130, (column, row) => {
    (spot, luck) = (spot_in(column, row, 130.0), noise(column + 7, row - 3))
    if luck > 0.8 { paint_daisy(pen, spot) } else { paint_tuft(pen, spot) }
  })
}

fn paint_tuft(pen: Pen, spot: Vector) {
  for lean in [-1.0, 0.0, 1.0] {
    line(pen, "#619a40", 2.5, spot.x + 3.0 * lean, spot.y, spot.x + 8.0 * lean, spot.y - 12.0)
  }
}

fn paint_daisy(pen: Pen, spot: Vector) {
  for petal in 0..5 {
    tip = spot + Vector.along(F64(petal) * tau / 5.0) * 5.5
    disc(pen, "#fffaf0", tip.x, tip.y, 3.6)
  }

  disc(pen, "#f5c542", spot.x, spot.y, 3.2)
}

fn spot_in(column: Int, row: Int, size: F64) -> Vector {
  Vector { x: F64(column) + noise(column, row), y: F64(row) + noise(row + 31, column) } * size
}
