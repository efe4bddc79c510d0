// Where a haul went wrong.
import ./basement { Basement }
import ./progress { Progress }

pub type Losses {
  // The cells that count against each turn, in order.
  pub readonly cells: List<Int>,
}
  claim every count in @cells { count >= 0 }

pub fn Losses.new(basement: Basement) -> Losses {
  claim result.cells == List.filled(basement.turns.size, 0)

  Losses { cells: List.filled(basement.turns.size, 0) }
}

// Counts the cells that were lost as the haul got this far.
pub fn Losses.note(edit self, progress: Progress, lost: Size) {
  claim is_noted(self, old self, progress, lost)
  claim @cells.sum() == old @cells.sum() + lost

  // A loss before any turn's room counts against the first.
  @cells[(progress.turn else 1) - 1] += lost
}

// That turn alone has been charged with the loss.
pub spec fn is_noted(now: Losses, was: Losses, progress: Progress, lost: Int) -> Bool {
  now.cells.size == was.cells.size and every at, count in was.cells {
    now.cells[at] == count + if at + 1 == (progress.turn else 1) { lost } else { 0 }
  }
}

// The turn that lost most, and the first of equals.
pub fn Losses.worst_turn(self) -> Int? {
  claim (result is none) == (@cells.sum() == 0)
  claim if result is some(turn) {
    1 <= turn <= @cells.size and every at, count in @cells {
      count < @cells[turn - 1] or (count == @cells[turn - 1] and turn <= at + 1)
    }
  }

  most = try @cells.max()
  if most == 0 { return none }
  (try @cells.find(most)) + 1
}
