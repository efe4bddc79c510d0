// The stars that a voyage earns, and the best that has been done in each house.
import json { Json }
import ./house { House }
import ./voyage { Voyage }

pub table Star | label: Str {
  home         | "Home afloat"
  watertight   | "No leaks"
  unscratched  | "Not a scratch"
}

pub fn Star.is_earned_by(self, voyage: Voyage) -> Bool {
  voyage.outcome == :home and match self {
    :home => true
    :watertight => voyage.leaks.is_empty()
    :unscratched => voyage.hull.is_unscratched()
  }
}

pub data Score { stars: Int where 0 <= it <= 3, thousandths_left: Int where 0 <= it <= 1000 }
pub Score is Json

pub fn Score.of(voyage: Voyage) -> Score {
  Score {
    stars: Star.all.count(star => star.is_earned_by(voyage)),
    thousandths_left: voyage.hull.thousandths_left(),
  }
}

pub fn Score.beats(self, other: Score) -> Bool {
  @stars > other.stars or (@stars == other.stars and @thousandths_left > other.thousandths_left)
}

pub data Logbook { best: Map<Int, Score> = Map(), latest_house: House = 1 }
pub Logbook is Json

pub fn Logbook.enter(edit self, house: House, score: Score) {
  // The score is kept unless the house has a better one, and no house's best ever gets worse.
  claim @best.get(house) is some(best) and not score.beats(best)
  claim every other, was in old @best { @best.get(other) is some(now) and not was.beats(now) }

  if @best.get(house) is some(best) and not score.beats(best) { return }
  @best[house] = score
}
