// The boat as it was built. Measurements are in centimeters from the mast, which stands in the
// middle: `ahead` is toward the bow, and `across` is toward starboard.

pub const half_length = 160
pub const half_beam = 56

// The hull is made of square cells, each of which is either there or gone.
pub const cell_size = 4

// A scrape has to get through this much planking before it opens a compartment.
const planking = 8

pub type Ahead = Int where -half_length <= it <= half_length
pub type Across = Int where -half_beam <= it <= half_beam

pub type Side = port | starboard

pub table Bay | label: Str | ends_at: Int {
  stern       | "stern"    | -96
  aft         | "aft"      | -32
  midships    | "midships" | 32
  forward     | "forward"  | 96
  bow         | "bow"      | 160
}

// The keel and four bulkheads divide the inside into ten watertight compartments.
pub data Compartment { side: Side, bay: Bay }

pub fn Compartment.name(self) -> Text { "{@side.name} {@bay.label}" }

// A cell that's in no compartment is planking.
pub data Cell { ahead: Ahead, across: Across, compartment: Compartment? }

pub fn Cell.side(self) -> Side { side_of(@across) }

pub const cells: List<Cell> = lay_out_cells()

// The outermost cell on each side, all the way from the stern to the bow.
pub const gunwale: List<Cell> =
  cells.filter(cell => not is_inside(cell.ahead, cell.across.abs() + cell_size))

// How far the side of the boat is from its keel. It's widest just behind the mast, and curves to a
// point at the bow and to a flat transom at the stern.
pub fn half_width_at(ahead: F64) -> F64 {
  widest_at = -16.0
  if ahead >= widest_at {
    F64(half_beam) * (1.0 - ((ahead - widest_at) / (F64(half_length) - widest_at)).pow(2.6))
  } else {
    F64(half_beam) * (1.0 - 0.3 * ((widest_at - ahead) / (F64(half_length) + widest_at)).pow(2.0))
  }
}

fn lay_out_cells() -> List<Cell> {
  var laid = List<Cell>()
  for ahead in -half_length + cell_size / 2..half_length by cell_size {
    for across in -half_beam + cell_size / 2..half_beam by cell_size {
      if is_inside(ahead, across) {
        laid.push(Cell { ahead, across, compartment: compartment_at(ahead, across) })
      }
    }
  }

  laid
}

fn is_inside(ahead: Int, across: Int) -> Bool {
  ahead.abs() < half_length and F64(across.abs()) < half_width_at(F64(ahead))
}

fn compartment_at(ahead: Int, across: Int) -> Compartment? {
  is_planking = not is_inside(ahead, across.abs() + planking)
    or not is_inside(ahead - planking, across)
    or not is_inside(ahead + planking, across)
  if is_planking { return none }
  Compartment { side: side_of(across), bay: try Bay.all.first_where(bay => ahead < bay.ends_at) }
}

fn side_of(across: Int) -> Side {
  if across < 0 { :port } else { :starboard }
}
