// Which sounds to make, found by comparing the game with how it was a moment ago.
import ./haul { Haul }
import ./voyage { Voyage }

pub type Cue = footstep | scrape | crack | bell | fanfare | gurgle

// Each of these only ever goes up during one haul or one voyage.
pub data Tally {
  steps: Int = 0,
  cells_lost: Int = 0,
  leaks: Int = 0,
  marks: Int = 0,
  is_won: Bool = false,
  is_sunk: Bool = false,
}

pub fn Tally.of_haul(haul: Haul) -> Tally {
  Tally {
    steps: haul.ticks / 16,
    cells_lost: haul.hull.lost.size,
    leaks: haul.hull.leaks().size,
    is_won: haul.is_out,
  }
}

pub fn Tally.of_voyage(voyage: Voyage) -> Tally {
  Tally {
    marks: voyage.marks_reached,
    is_won: voyage.outcome == :home,
    is_sunk: voyage.outcome == :sunk,
  }
}

pub fn Tally.cues_since(self, before: Tally) -> List<Cue> {
  Cue.all.filter(cue => match cue {
    :footstep => @steps > before.steps
    :scrape => @cells_lost > before.cells_lost
    :crack => @leaks > before.leaks
    :bell => @marks > before.marks and not @is_won
    :fanfare => @is_won and not before.is_won
    :gurgle => @is_sunk and not before.is_sunk
  })
}
