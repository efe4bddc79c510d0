fn cell_at(ahead: Int, across: Int) -> Cell? {
  cells.first_where(cell => cell.ahead == ahead and cell.across == across)
}

test "the boat is the same on both sides of its keel" {
  expect cells.count(cell => cell.side() == :port) * 2 == cells.size
  for cell in cells {
    mirror = cell_at(cell.ahead, -cell.across) else panic("a cell has no mirror image")
    expect mirror.compartment?.bay == cell.compartment?.bay
  }
}

test "each of the ten compartments has room in it" (side: Side, bay: Bay) {
  expect cells.count(cell => cell.compartment == Compartment { side, bay }) >= 30
}

test "two cells of planking lie between the outside and a compartment" {
  expect cell_at(-14, 58) is none
  expect cell_at(-14, 54) is some(Cell { compartment: none, .. })
  expect cell_at(-14, 50) is some(Cell { compartment: none, .. })
  expect cell_at(-14, 46)?.compartment == Compartment { side: :starboard, bay: :midships }
  expect cell_at(-154, -2) is some(Cell { compartment: none, .. })
  expect cell_at(-150, -2)?.compartment == Compartment { side: :port, bay: :stern }
}

test "the planking is just the cells that are within 8 cm of the outside" {
  places = Set.of(cells.map(cell => (Int(cell.ahead), Int(cell.across))))
  for cell in cells {
    is_near_outside = [(8, 0), (-8, 0), (0, 8), (0, -8)].any(
      ((ahead, across)) => not places.has((cell.ahead + ahead, cell.across + across))
    )
    expect (cell.compartment is none) == is_near_outside
  }
}
