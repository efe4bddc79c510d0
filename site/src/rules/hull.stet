// What's left of the boat.
import ./design { Bay, Cell, Compartment, Side }
import ./pose { Pose }
import ./walls { Walls }

// Other files can't write these lists, so `shave` is the only way to change a hull.
pub type Hull { pub readonly kept: List<Cell>, pub readonly lost: List<Cell> }
  // The hull only ever loses material.
  claim every method {
    @kept.size <= old @kept.size and every cell in @kept { (old @kept).has(cell) }
  }
  // Every cell that the boat was built with is either kept or lost, and there are no others.
  claim @kept.size + @lost.size == design.cells.size
  claim every cell: Cell {
    design.cells.has(cell) == (@kept.has(cell) or @lost.has(cell))
  }
  claim every cell in @lost { not @kept.has(cell) }

// The water comes in at `hole`, which is where the compartment was first opened.
pub data Leak { compartment: Compartment, hole: Cell }

pub fn Hull.new() -> Hull {
  claim result.kept == design.cells and result.lost.is_empty()

  Hull { kept: design.cells, lost: [] }
}

// Takes off the cells that are in a wall when the boat is at `pose`, and no others.
pub fn Hull.shave(edit self, pose: Pose, walls: Walls) {
  claim @kept == (old @kept).filter(cell => not walls.has(pose.place(cell)))
  claim @lost == old @lost + (old @kept).filter(cell => walls.has(pose.place(cell)))

  nearby = walls.near(pose.extent())
  var kept = List<Cell>(), shaved = List<Cell>()
  for at, cell in @kept {
    invariant kept.size + shaved.size == at
    invariant kept == @kept[..at].filter(done => not walls.has(pose.place(done)))
    invariant shaved == @kept[..at].filter(done => walls.has(pose.place(done)))

    if nearby.has(pose.place(cell)) { shaved.push(cell) } else { kept.push(cell) }
  }

  @kept = kept
  @lost.extend(shaved)
}

pub fn Hull.is_unscratched(self) -> Bool {
  claim result == every cell in design.cells { @kept.has(cell) }

  prove if @lost.first() is some(cell) { design.cells.has(cell) and not @kept.has(cell) }
  @lost.is_empty()
}

// This is rounded down, so that only an unscratched hull has all 1,000.
pub fn Hull.thousandths_left(self) -> Int {
  claim 0 <= result <= 1000 and (result == 1000) == @is_unscratched()

  @kept.size * 1000 / design.cells.size
}

pub fn Hull.lost_from(self, side: Side) -> Size {
  claim result
    == @lost.count(cell => if side == :port { cell.across < 0 } else { cell.across >= 0 })

  @lost.count(cell => cell.side() == side)
}

// The leaks, in the order that they were sprung.
pub fn Hull.leaks(self) -> List<Leak> {
  // A compartment that has lost any cells has exactly one leak, and any other has none.
  claim every compartment: Compartment {
    result.count(leak => leak.compartment == compartment)
      == if @lost.any(cell => cell.compartment == compartment) { 1 } else { 0 }
  }

  // So a compartment leaks just when some of what was built there is no longer on the boat.
  claim every compartment: Compartment {
    result.any(leak => leak.compartment == compartment)
      == any cell in design.cells { cell.compartment == compartment and not @kept.has(cell) }
  }

  claim every leak in result {
    @lost.has(leak.hole) and leak.hole.compartment == leak.compartment
  }

  var leaks = List<Leak>()
  for hole in @lost {
    compartment = hole.compartment else continue
    if not leaks.any(leak => leak.compartment == compartment) {
      leaks.push(Leak { compartment, hole })
    }
  }

  leaks
}
