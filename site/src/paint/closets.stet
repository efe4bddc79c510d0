// What's kept inside the closets. Each is walled in, so the boat only ever meets its walls.
import browser
import math { tau }
import ../rules/basement { Basement, RoomKind }
import ../rules/geometry { Rect, cm }
import ../rules/vector { Vector }
import ./pen { Pen, box, disc, line, noise, ring, stroke, trace_rects, within }

// Everything is drawn in a square of this size, and then scaled to fit.
const side = 100.0

pub fn paint_closets(pen: Pen, basement: Basement, view: Rect) {
  for block in basement.plan.walls.blocks {
    inside = block.grown(-14 * cm)
    if min(inside.width(), inside.height()) < 50 * cm or not block.overlaps(view) { continue }
    trace_rects(pen, [inside])
    stroke(pen, "#1b1419", 4.0)
    within(pen, inside, (width, height) => {
      pen.scale(width / side, height / side)
      box(pen, "#463a3c", 0.0, 0.0, side, side)
      paint_contents(pen, basement.room_at(block.center()))
    })
  }
}

fn paint_contents(pen: Pen, kind: RoomKind) {
  match kind {
    :laundry => paint_washer(pen)
    :boiler_room => paint_boiler(pen)
    :wine_cellar => paint_barrels(pen)
    :pantry => paint_jars(pen)
    :coal_hole => paint_heap(pen, lump => "hsl(230 8% {12.0 + 14.0 * noise(lump, 4)}%)")
    :playroom => paint_heap(pen, lump => "hsl({lump * 67} 62% 58%)")
    :library => paint_books(pen)
    else => paint_cartons(pen)
  }
}

fn paint_washer(pen: Pen) {
  box(pen, "#dfe6e8", 10.0, 8.0, 80.0, 84.0, radius: 8.0)
  box(pen, "#a9b8bd", 16.0, 13.0, 68.0, 11.0, radius: 3.0)
  disc(pen, "#d6523c", 75.0, 18.5, 3.5)
  disc(pen, "#8799a0", 50.0, 58.0, 28.0)
  disc(pen, "#4d8fb8", 50.0, 58.0, 22.0)
  for bubble in 0..6 {
    disc(pen, "#e9f6fb", 37.0 + 26.0 * noise(bubble), 46.0 + 24.0 * noise(bubble, 1), 4.0)
  }
}

fn paint_boiler(pen: Pen) {
  line(pen, "#8b9599", 9.0, 50.0, 50.0, 50.0, 0.0)
  line(pen, "#8b9599", 9.0, 50.0, 50.0, side, 50.0)
  disc(pen, "#9c5a30", 50.0, 52.0, 38.0)
  disc(pen, "#c47a42", 50.0, 52.0, 30.0)
  for rivet in 0..12 {
    spot = Vector.along(F64(rivet) * tau / 12.0) * 34.0
    disc(pen, "#e8b57a", 50.0 + spot.x, 52.0 + spot.y, 1.8)
  }

  disc(pen, "#fbf1dc", 50.0, 52.0, 11.0)
  line(pen, "#b8372b", 2.0, 50.0, 52.0, 56.0, 45.0)
}

fn paint_barrels(pen: Pen) {
  for x in [26.0, 74.0] {
    for y in [26.0, 74.0] {
      disc(pen, "#9a6a3c", x, y, 21.0)
      for stave in [-8.0, 0.0, 8.0] {
        line(pen, "#714823", 1.2, x + stave, y - 18.0, x + stave, y + 18.0)
      }

      ring(pen, "#2c2628", 3.0, x, y, 20.0)
    }
  }
}

fn paint_jars(pen: Pen) {
  for shelf in 0..3 {
    y = 18.0 + 32.0 * F64(shelf)
    box(pen, "#8a623a", 0.0, y - 13.0, side, 26.0)
    for jar in 0..4 {
      x = 14.0 + 24.0 * F64(jar)
      disc(pen, "hsl({100.0 * noise(jar, shelf) - 15.0} 62% 48%)", x, y, 10.0)
      disc(pen, "#e9dcbc", x, y, 5.5)
    }
  }
}

fn paint_heap(pen: Pen, color_of: fn(Int) -> Text) {
  for lump in 0..70 {
    disc(pen, color_of(lump), side * noise(lump), side * noise(lump, 9), 9.0)
  }
}

fn paint_books(pen: Pen) {
  for shelf in 0..3 {
    for book in 0..11 {
      color = "hsl({(book * 97 + shelf * 41) % 360} 35% 48%)"
      box(
        pen,
        color,
        1.5 + 9.0 * F64(book),
        4.0 + 32.0 * F64(shelf),
        7.5,
        20.0 + 7.0 * noise(book, shelf),
      )
    }
  }
}

fn paint_cartons(pen: Pen) {
  for (x, y, width, height) in [
    (6.0, 6.0, 50.0, 42.0), (61.0, 10.0, 33.0, 48.0), (12.0, 54.0, 44.0, 40.0),
  ] {
    box(pen, "#bd9160", x, y, width, height, radius: 2.0)
    box(pen, "#e0c79a", x, y + height / 2.0 - 3.0, width, 6.0)
  }
}
