// Where a haul went wrong.
import ./basement { Basement }
import ./geometry { Point }

pub type Losses {
  // The cells that count against each turn, in order.
  pub readonly cells: List<Int>,
  // The turn whose room the mast was last in, if it has been in any.
  pub readonly turn: Int? = none,
}
  claim every count in @cells { count >= 0 }

pub fn Losses.new(basement: Basement) -> Losses {
  claim result.turn is none and result.cells == List.filled(basement.turns.size, 0)

  Losses { cells: List.filled(basement.turns.size, 0) }
}

// Follows the mast to where it now is, and counts the cells that were lost as it got there.
pub fn Losses.note(edit self, basement: Basement, mast: Point, lost: Size) {
  claim is_noted(self, old self, basement, mast, lost)
  claim @cells.sum() == old @cells.sum() + lost

  for turn in 1..=@cells.size {
    if basement.room_of(turn).area.has(mast) { @turn = turn }
  }

  // A loss before any turn's room counts against the first.
  @cells[(@turn else 1) - 1] += lost
}

// The turn has followed the mast, and it alone has been charged with the loss.
pub spec fn is_noted(now: Losses, was: Losses, basement: Basement, mast: Point, lost: Int) -> Bool {
  is_in_a_room = any turn in 1..=was.cells.size { basement.room_of(turn).area.has(mast) }
  is_followed = if is_in_a_room {
    now.turn is some(turn) and 1 <= turn <= was.cells.size and basement.room_of(turn).area.has(mast)
  } else {
    now.turn == was.turn
  }

  is_followed and now.cells.size == was.cells.size and every at, count in was.cells {
    now.cells[at] == count + if at + 1 == (now.turn else 1) { lost } else { 0 }
  }
}

// The turn that lost most, and the first of equals.
pub fn Losses.worst_turn(self) -> Int? {
  claim (result is none) == (@cells.sum() == 0)
  claim if result is some(turn) {
    1 <= turn <= @cells.size and every at, count in @cells {
      count < @cells[turn - 1] or (count == @cells[turn - 1] and turn <= at + 1)
    }
  }

  most = try @cells.max()
  if most == 0 { return none }
  (try @cells.find(most)) + 1
}
