// The floor of each room. All that's painted here lies flat, since the boat passes over it.
import browser
import ../rules/basement { Room, RoomKind }
import ../rules/geometry { Rect }
import ../rules/vector { Placement, Vector }
import ./ground { paint_lawn }
import ./pen { Pen, at, box, disc, line, noise, oval, ring, within, write }

// Halls go first, because their ends run on under the rooms.
pub fn paint_floors(pen: Pen, rooms: [Room], view: Rect) {
  for room in rooms.sorted_by(room => room.kind != :hall) {
    if not room.area.overlaps(view) { continue }
    within(pen, room.area, (width, height) => paint_floor(pen, room.kind, Vector {
      x: width,
      y: height,
    }))
  }
}

fn paint_floor(pen: Pen, kind: RoomKind, size: Vector) {
  match kind {
    :workshop => paint_workshop(pen, size)
    :hall => lay(pen, size, Tile { width: 64.0, height: 44.0, hue: 250, tint: 5, light: 40 })
    :laundry => paint_checkers(pen, size, "#5d8f96", "#4d7c86")
    :pantry => paint_checkers(pen, size, "#a2644a", "#8d543f")
    :boiler_room => lay(pen, size, Tile { width: 44.0, height: 22.0, hue: 12, tint: 28, light: 36 })
    :wine_cellar =>
      lay(pen, size, Tile { width: 54.0, height: 54.0, hue: 330, tint: 14, light: 36 })
    :coal_hole => lay(pen, size, Tile { width: 30.0, height: 26.0, hue: 220, tint: 10, light: 29 })
    :den => paint_carpeted(pen, size, "#3f6b5a", "#4f7f68")
    :library => paint_carpeted(pen, size, "#3c4c78", "#4b5d8c")
    :playroom => paint_carpeted(pen, size, "#7a5590", "#8c67a0")
    :garden => paint_garden(pen, size)
  }
}

// A brick, a board or a flagstone, whose color is given as for hsl().
data Tile { width: F64, height: F64, hue: Int, tint: Int, light: Int }

fn lay(pen: Pen, size: Vector, tile: Tile) {
  box(pen, "hsl({tile.hue} {tile.tint}% {tile.light - 7}%)", 0.0, 0.0, size.x, size.y)
  for row in 0..=(size.y / tile.height).to_int_clamped() {
    for column in 0..=(size.x / tile.width).to_int_clamped() + 1 {
      x = (F64(column) - F64(row % 2) / 2.0) * tile.width
      color =
        "hsl({tile.hue} {tile.tint}% {tile.light + (5.0 * noise(column, row)).to_int_clamped()}%)"
      box(pen, color, x, F64(row) * tile.height, tile.width - 2.0, tile.height - 2.0)
    }
  }
}

fn paint_checkers(pen: Pen, size: Vector, light: Str, dark: Str) {
  side = 40.0
  box(pen, light, 0.0, 0.0, size.x, size.y)
  for row in 0..=(size.y / side).to_int_clamped() {
    for column in row % 2..=(size.x / side).to_int_clamped() by 2 {
      box(pen, dark, F64(column) * side, F64(row) * side, side, side)
    }
  }
}

fn paint_carpeted(pen: Pen, size: Vector, rug: Str, pattern: Str) {
  lay(pen, size, Tile { width: 150.0, height: 22.0, hue: 22, tint: 26, light: 30 })
  (x, y, radius) = (size.x / 2.0, size.y / 2.0, min(size.x, size.y) * 0.38)
  disc(pen, rug, x, y, radius)
  for band in 1..=4 { ring(pen, pattern, 9.0, x, y, radius * F64(band) / 4.4) }
}

fn paint_garden(pen: Pen, size: Vector) {
  paint_lawn(pen, (size / 2.0).surroundings(size.x / 2.0, size.y / 2.0))
  for stone in 0..9 {
    (x, y) = (45.0 + 90.0 * F64(stone), size.y / 2.0 + 24.0 * noise(stone) - 12.0)
    oval(pen, "#b9b49f", x, y, 32.0, 42.0, angle: noise(stone, 2) - 0.5)
  }
}

// Eleven years have left sawdust, paint, a tally and the drawings.
fn paint_workshop(pen: Pen, size: Vector) {
  lay(pen, size, Tile { width: 180.0, height: 152.0, hue: 205, tint: 12, light: 38 })
  oval(pen, "rgb(235 200 140 / 0.13)", size.x / 2.0, size.y / 2.0, 215.0, 115.0)
  for speck in 0..140 {
    spot = size / 2.0 + Vector.along(F64(speck)) * (60.0 + 170.0 * noise(speck))
    box(pen, "rgb(240 205 140 / 0.5)", spot.x, spot.y, 2.0 + 4.0 * noise(speck, 1), 2.0)
  }

  for drip in 0..7 {
    disc(
      pen,
      "#d9d2bd",
      390.0 + 70.0 * noise(drip, 5),
      345.0 + 50.0 * noise(drip, 6),
      13.0 / F64(drip + 1) + 2.0,
    )
  }

  at(
    pen,
    Placement { position: Vector { x: 125.0, y: 78.0 }, angle: -0.12 },
    () => paint_drawing(pen),
  )
  at(pen, Placement { position: Vector { x: 335.0, y: 60.0 }, angle: 0.04 }, () => paint_tally(pen))
}

fn paint_drawing(pen: Pen) {
  box(pen, "#2c5c96", -62.0, -38.0, 124.0, 76.0)
  for (x1, y1, x2, y2) in [
    (-44.0, 6.0, 46.0, 6.0),
    (-44.0, 6.0, -36.0, 20.0),
    (-36.0, 20.0, 30.0, 20.0),
    (30.0, 20.0, 46.0, 6.0),
    (4.0, 6.0, 4.0, -30.0),
    (4.0, -30.0, -32.0, 0.0),
    (-32.0, 0.0, 4.0, 0.0),
  ] {
    line(pen, "#dcebff", 1.4, x1, y1, x2, y2)
  }

  ring(pen, "rgb(90 55 20 / 0.55)", 2.5, 40.0, -18.0, 10.0)
}

fn paint_tally(pen: Pen) {
  chalk = "rgb(255 255 255 / 0.55)"
  for year in 0..11 {
    x = 9.0 * F64(year) + 8.0 * F64(year / 5)
    if year % 5 == 4 {
      line(pen, chalk, 2.4, x - 41.0, 10.0, x - 3.0, -10.0)
    } else {
      line(pen, chalk, 2.4, x, -15.0, x + 2.0 * noise(year), 15.0)
    }
  }

  write(pen, "years", chalk, "italic 19px Georgia, serif", 56.0, 32.0)
}
