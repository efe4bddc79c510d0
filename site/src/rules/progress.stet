// How far a haul has got, which is the turn whose room its mast was last in. The boat backs up to
// that turn, and its losses count against it.
import ./basement { Basement }
import ./geometry { Point }

// There's no turn until the mast has been in one's room.
pub type Progress { pub readonly turn: Int? = none }

pub fn Progress.new() -> Progress {
  claim result.turn is none

  Progress {}
}

pub fn Progress.follow(edit self, basement: Basement, mast: Point) {
  claim has_followed(self, old self, basement, mast)

  for turn in 1..=basement.turns.size {
    if basement.room_of(turn).area.has(mast) { @turn = turn }
  }
}

// The turn is the one whose room the mast is in. Outside them all, it's as it was.
pub spec fn has_followed(now: Progress, was: Progress, basement: Basement, mast: Point) -> Bool {
  count = basement.turns.size
  is_in_a_room = any turn in 1..=count { basement.room_of(turn).area.has(mast) }
  if is_in_a_room {
    now.turn is some(turn) and 1 <= turn <= count and basement.room_of(turn).area.has(mast)
  } else {
    now.turn == was.turn
  }
}
