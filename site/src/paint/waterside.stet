// The pond and its banks.
import browser
import math { tau }
import ../rules/geometry { Rect }
import ../rules/pond { radius_x, radius_y }
import ../rules/vector { Placement, Vector }
import ./ground { paint_lawn }
import ./pen { Pen, at, box, disc, each_square, fill, line, noise, oval, trace_through }

pub const jetty_end = Vector { x: -1790.0, y: 170.0 }

pub fn paint_pond(pen: Pen, view: Rect, time: F64) {
  paint_lawn(pen, view)
  for (scale, color) in [
    (1.07, "#d9c894"),
    (1.02, "#8fd0cb"),
    (0.95, "#63b8c6"),
    (0.8, "#52a9c0"),
    (0.52, "#489dba"),
  ] {
    trace_through(pen, List.filled_by(120, step => shore(F64(step) * tau / 120.0, scale)))
    fill(pen, color)
  }

  paint_glints(pen, view, time)
  for index in 0..46 {
    paint_lily(pen, shore(F64(index) * 2.4, 0.88 + 0.09 * noise(index)), index)
  }

  for index in 0..30 { paint_reeds(pen, shore(F64(index) * 1.7, 1.01), time) }
  for index in 0..22 {
    paint_tree(pen, shore(F64(index) * tau / 22.0 + 0.1, 1.25 + 0.2 * noise(index)))
  }

  at(pen, Placement { position: jetty_end, angle: 0.0 }, () => paint_jetty(pen))
}

// A point on a slightly uneven oval, whose scale is 1 at the water's edge.
fn shore(angle: F64, scale: F64) -> Vector {
  unevenness = 1.0 + 0.02 * (5.0 * angle).sin() + 0.015 * (8.0 * angle + 6.0 * scale).sin()
  Vector { x: radius_x * angle.cos(), y: radius_y * angle.sin() } * (scale * unevenness)
}

fn paint_glints(pen: Pen, view: Rect, time: F64) {
  each_square(view, 210, (column, row) => {
    x = (F64(column) + noise(column, row)) * 210.0
    y = (F64(row) + noise(row, column + 5)) * 210.0
    swell = (time * 1.3 + x).sin()
    if (x / radius_x).hypot(y / radius_y) < 0.92 and swell > 0.0 {
      line(pen, "rgb(255 255 255 / {0.35 * swell})", 5.0, x - 26.0 * swell, y, x + 26.0 * swell, y)
    }
  })
}

fn paint_lily(pen: Pen, spot: Vector, index: Int) {
  pen.begin_path()
  pen.move_to(spot.x, spot.y)
  pen.arc(spot.x, spot.y, 26.0 + 20.0 * noise(index, 1), F64(index), F64(index) + 5.7)
  fill(pen, "#3f9259")
  if index % 4 == 0 {
    disc(pen, "#f7b6cd", spot.x + 6.0, spot.y, 13.0)
    disc(pen, "#fde68a", spot.x + 6.0, spot.y, 5.0)
  }
}

fn paint_reeds(pen: Pen, spot: Vector, time: F64) {
  for stalk in 0..7 {
    tip = spot + Vector.along(F64(stalk) * 0.3 - 2.5 + 0.08 * (time + spot.x).sin()) * (
      40.0 + 55.0 * noise(stalk, spot.x.to_int_clamped())
    )
    line(pen, "#3d7a3c", 6.0, spot.x, spot.y, tip.x, tip.y)
    if stalk % 2 == 0 { disc(pen, "#6b4226", tip.x, tip.y, 7.0) }
  }
}

fn paint_tree(pen: Pen, spot: Vector) {
  disc(pen, "rgb(20 50 20 / 0.25)", spot.x + 30.0, spot.y + 45.0, 190.0)
  for bough in 0..7 {
    tuft = spot + Vector.along(F64(bough) * tau / 7.0 + spot.x) * 105.0
    disc(pen, "#3f7f45", tuft.x, tuft.y, 85.0)
  }

  oval(pen, "#55994f", spot.x - 14.0, spot.y - 18.0, 125.0, 115.0)
}

fn paint_jetty(pen: Pen) {
  box(pen, "rgb(10 30 50 / 0.25)", -470.0, -68.0, 480.0, 165.0)
  for board in 1..=16 {
    box(pen, "hsl(30 36% {46.0 + 9.0 * noise(board)}%)", -30.0 * F64(board), -80.0, 28.0, 160.0)
  }

  for y in [-80.0, 80.0] {
    for x in [-14.0, -230.0] { disc(pen, "#5b3d24", x, y, 13.0) }
  }
}
