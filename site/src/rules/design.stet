// The boat as it was built. Measurements are in centimeters from the mast, which stands in the
// middle: `ahead` is toward the bow, and `across` is toward starboard.

pub const half_length = 160
pub const half_beam = 56

// The hull is made of square cells, each of which is either there or gone.
pub const cell_size = 4

// A scrape has to get through this much planking before it opens a compartment.
const planking = 8

pub type Ahead = Int where -half_length <= it <= half_length
pub type Across = Int where -half_beam <= it <= half_beam

pub type Side = port | starboard

pub table Bay | label: Str | starts_at: Int | ends_at: Int {
  stern       | "stern"    | -160           | -96
  aft         | "aft"      | -96            | -32
  midships    | "midships" | -32            | 32
  forward     | "forward"  | 32             | 96
  bow         | "bow"      | 96             | 160
}

// Four bulkheads divide the boat's length into five equal bays, from the stern to the bow.
claim every bay: Bay {
  bay.starts_at == -160 + 64 * Int(bay) and bay.ends_at == bay.starts_at + 64
}

// The keel and four bulkheads divide the inside into ten watertight compartments.
pub data Compartment { side: Side, bay: Bay }

pub fn Compartment.name(self) -> Text { "{@side.name} {@bay.label}" }

// A cell that's in no compartment is planking.
pub data Cell { ahead: Ahead, across: Across, compartment: Compartment? }

pub fn Cell.side(self) -> Side {
  claim (result == :port) == (@across < 0)

  side_of(@across)
}

pub const cells: List<Cell> = lay_out_cells()

// There are 1,802 cells, and no two are in the same place.
claim cells.size == 1802

claim every at in 1..cells.size {
  (cells[at - 1].ahead, cells[at - 1].across) < (cells[at].ahead, cells[at].across)
}

// All of a compartment's cell is between that bay's bulkheads, and on that side of the keel.
claim every cell in cells {
  if cell.compartment is some(Compartment { side, bay }) {
    bay.starts_at <= cell.ahead - 2
      and cell.ahead + 2 <= bay.ends_at
      and if side == :port { cell.across + 2 <= 0 } else { 0 <= cell.across - 2 }
  }
}

// The middle of the boat is the 80 cells that are within 20 cm of the mast.
pub spec fn is_in_middle(cell: Cell) -> Bool {
  cell.ahead * cell.ahead + cell.across * cell.across < 20 * 20
}

claim cells.count(is_in_middle) == 80

// The outermost cell on each side, all the way from the stern to the bow.
pub const gunwale: List<Cell> =
  cells.filter(cell => not is_inside(cell.ahead, cell.across.abs() + cell_size))

// How far the side of the boat is from its keel. It's widest just behind the mast, and curves to a
// point at the bow and to a flat transom at the stern.
pub fn half_width_at(ahead: F64) -> F64 {
  widest_at = -16.0
  if ahead >= widest_at {
    F64(half_beam) * (1.0 - ((ahead - widest_at) / (F64(half_length) - widest_at)).pow(2.6))
  } else {
    F64(half_beam) * (1.0 - 0.3 * ((widest_at - ahead) / (F64(half_length) + widest_at)).pow(2.0))
  }
}

fn lay_out_cells() -> List<Cell> {
  var laid = List<Cell>()
  for ahead in -half_length + cell_size / 2..half_length by cell_size {
    for across in -half_beam + cell_size / 2..half_beam by cell_size {
      if is_inside(ahead, across) {
        laid.push(Cell { ahead, across, compartment: compartment_at(ahead, across) })
      }
    }
  }

  laid
}

fn is_inside(ahead: Int, across: Int) -> Bool {
  ahead.abs() < half_length and F64(across.abs()) < half_width_at(F64(ahead))
}

fn compartment_at(ahead: Int, across: Int) -> Compartment? {
  is_planking = not is_inside(ahead, across.abs() + planking)
    or not is_inside(ahead - planking, across)
    or not is_inside(ahead + planking, across)
  if is_planking { return none }
  Compartment { side: side_of(across), bay: try Bay.all.first_where(bay => ahead < bay.ends_at) }
}

fn side_of(across: Int) -> Side {
  if across < 0 { :port } else { :starboard }
}
