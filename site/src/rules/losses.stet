// Where a haul went wrong.
import ./basement { Basement }
import ./geometry { Point }

pub type Losses {
  // The cells that count against each turn, in order.
  pub readonly cells: List<Int>,
  // The turn whose room the mast was last in, or the first turn before any.
  pub readonly turn: Int = 1,
}
  claim every count in @cells { count >= 0 }

pub fn Losses.new(basement: Basement) -> Losses {
  claim result.turn == 1 and result.cells == List.filled(basement.turns.size, 0)

  Losses { cells: List.filled(basement.turns.size, 0) }
}

// Follows the mast to where it now is, and counts the cells that were lost as it got there.
pub fn Losses.note(edit self, basement: Basement, mast: Point, lost: Size) {
  claim if any turn in 1..=@cells.size { basement.room_of(turn).area.has(mast) } {
    basement.room_of(@turn).area.has(mast)
  } else {
    @turn == old @turn
  }

  claim @cells.size == old @cells.size and @cells.sum() == old @cells.sum() + lost
  claim every at, count in old @cells {
    @cells[at] == count + if at + 1 == @turn { lost } else { 0 }
  }

  for turn in 1..=@cells.size {
    if basement.room_of(turn).area.has(mast) { @turn = turn }
  }

  @cells[@turn - 1] += lost
}

// The turn that lost most, and the first of equals.
pub fn Losses.worst_turn(self) -> Int? {
  claim (result is none) == (@cells.sum() == 0)
  claim if result is some(turn) {
    1 <= turn <= @cells.size and every at, count in @cells {
      count < @cells[turn - 1] or (count == @cells[turn - 1] and turn <= at + 1)
    }
  }

  most = try @cells.max()
  if most == 0 { return none }
  (try @cells.find(most)) + 1
}
