// The stars that a voyage earns, and the best that has been done in each house.
import json { Json }
import ./carry { Pace }
import ./house { House }
import ./voyage { Voyage }

pub table Star | label: Str {
  home         | "Home afloat"
  watertight   | "No leaks"
  unscratched  | "Not a scratch"
}

pub fn Star.is_earned_by(self, voyage: Voyage, hauled_at: Pace) -> Bool {
  voyage.outcome == :home and match self {
    :home => true
    :watertight => voyage.leaks.is_empty()
    :unscratched => voyage.hull.is_unscratched() and hauled_at == :full
  }
}

pub data Score { stars: Int where 0 <= it <= 3, thousandths_left: Int where 0 <= it <= 1000 }
pub Score is Json

pub fn Score.of(voyage: Voyage, hauled_at: Pace) -> Score {
  // There are no stars without getting home, one with a leak, and three only without a scratch
  // and at full pace.
  spec is_breached = voyage.hull.lost.any(cell => cell.compartment is not none)
  claim (result.stars == 0) == (voyage.outcome != :home)
  claim (result.stars == 1) == (voyage.outcome == :home and is_breached)
  claim (result.stars == 3)
    == (voyage.outcome == :home and voyage.hull.lost.is_empty() and hauled_at == :full)
  claim result.thousandths_left == voyage.hull.kept.size * 1000 / 1802

  Score {
    stars: Star.all.count(star => star.is_earned_by(voyage, hauled_at)),
    thousandths_left: voyage.hull.thousandths_left(),
  }
}

pub fn Score.beats(self, other: Score) -> Bool {
  claim result == ((@stars, @thousandths_left) > (other.stars, other.thousandths_left))

  @stars > other.stars or (@stars == other.stars and @thousandths_left > other.thousandths_left)
}

// Other files can't write `best`, so `enter` is the only way to change it.
pub type Logbook { pub readonly best: Map<Int, Score> = Map(), pub latest_house: House = 1 }
  // No house's best ever gets worse.
  claim every method {
    every house, was in old @best { @best.get(house) is some(now) and not was.beats(now) }
  }

pub Logbook is Json

pub fn Logbook.new() -> Logbook { Logbook {} }

pub fn Logbook.enter(edit self, house: House, score: Score) {
  // The score is kept unless the house has a better one, and it goes to no other house.
  claim @best.get(house) is some(best) and not score.beats(best)
  claim @best.get(house) == score or @best.get(house) == (old @best).get(house)
  claim every other: Int { other == house or @best.get(other) == (old @best).get(other) }

  if @best.get(house) is some(best) and not score.beats(best) { return }
  @best[house] = score
}
