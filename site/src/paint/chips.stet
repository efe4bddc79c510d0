// Chips of wood, which fly from a scrape and then lie where they land.
import browser
import math { tau }
import ../rules/design { Cell }
import ../rules/vector { Placement, Vector }
import ../rules/walls { Walls }
import ./pen { Pen, line, noise }

data Chip { place: Placement, velocity: Vector, is_painted: Bool }

pub type Chips { chips: List<Chip> = [] }

pub fn Chips.new() -> Chips { Chips {} }

// There's a chip for each cell that the hull has lost.
pub fn Chips.count(self) -> Size { @chips.size }

pub fn Chips.scatter(edit self, cells: [Cell], boat: Placement, walls: Walls) {
  for cell in cells {
    position = out_of_wall(boat.spot(F64(cell.ahead), F64(cell.across)), boat.position, walls)
    angle = tau * noise(@chips.size)
    @chips.push(Chip {
      place: Placement { position, angle },
      velocity: Vector.along(angle) * (60.0 + 330.0 * noise(@chips.size, 1)),
      is_painted: cell.compartment is none,
    })
  }
}

// A cell is lost just inside a wall, and its chip starts just outside.
fn out_of_wall(spot: Vector, mast: Vector, walls: Walls) -> Vector {
  List
      .filled_by(20, step => spot + (mast - spot) * (F64(step) / 20.0))
      .first_where(nearer => not walls.has(nearer.point()))
    else mast
}

pub fn Chips.advance(edit self, walls: Walls, seconds: F64) {
  for edit chip in @chips {
    if chip.velocity.length() < 1.0 { continue }
    next = chip.place.position + chip.velocity * seconds
    if walls.has(next.point()) {
      chip.velocity = chip.velocity * -1.0
    } else {
      chip.place.position = next
    }

    chip.place.angle += chip.velocity.length() * seconds * 0.1
    chip.velocity = chip.velocity * (-5.0 * seconds).exp()
  }
}

pub fn Chips.paint_landed(self, pen: Pen) { @paint_where(pen, speed => speed < 30.0) }
pub fn Chips.paint_flying(self, pen: Pen) { @paint_where(pen, speed => speed >= 30.0) }

fn Chips.paint_where(self, pen: Pen, is_wanted: fn(F64) -> Bool) {
  for chip in @chips {
    if not is_wanted(chip.velocity.length()) { continue }
    (from, to) = (chip.place.spot(-3.0, 0.0), chip.place.spot(3.0, 0.0))
    line(pen, if chip.is_painted { "#d2493a" } else { "#efc27e" }, 2.6, from.x, from.y, to.x, to.y)
  }
}
