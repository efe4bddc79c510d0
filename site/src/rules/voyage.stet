// The maiden voyage. While the button is down the builder steers, and while it's up he bails.
import ./carry { Button, ticks_a_second }
import ./design { Side }
import ./hull { Hull, Leak }
import ./pond { kept_off_bank, mark_radius, marks, slipway }
import ./vector { Placement, Vector, turn_between }

// Water is counted in drops, and its rates are for one tick.
const drops_a_leak = 18
const drops_bailed = 28
const drops_a_cell_floats = 60

// Speeds are for one second. Turning is in thousandths of a radian, clockwise.
const top_speed = 250.0
const rudder_turn = 1400
const most_veer = 500
const most_wander = 400

pub type Outcome = afloat | home | sunk

pub type Voyage {
  pub readonly hull: Hull,
  pub readonly leaks: List<Leak>,
  pub readonly veer: Int,
  pub readonly place: Placement = slipway,
  pub readonly helm: Side? = none,
  pub readonly water: Int = 0,
  pub readonly marks_reached: Size = 0,
  pub readonly ticks: Int = 0,
  pub readonly outcome: Outcome = :afloat,
}
  // The boat on the pond is the one that came out of the basement, with the same leaks.
  claim every method { @hull == old @hull }
  claim @leaks == @hull.leaks() and @veer == veer_of(@hull)
  // A boat with no leaks stays dry, and can't sink.
  claim if @leaks.is_empty() { @water == 0 and @outcome != :sunk }
  // She sinks exactly when she's full, and is home only if she reached every mark before that.
  claim @water >= 0 and (@outcome == :sunk) == (@water > 0 and @water >= 60 * @hull.kept.size)
  claim @marks_reached <= 4 and (@outcome == :home) == (@marks_reached == 4)

pub fn Voyage.launch(take hull: Hull) -> Voyage {
  claim result.hull == hull and result.outcome == :afloat
  claim result.water == 0 and result.marks_reached == 0

  Voyage { leaks: hull.leaks(), veer: veer_of(hull), hull }
}

// A rough side drags, so the boat turns toward whichever has lost more. The rudder is stronger.
pub fn veer_of(hull: Hull) -> Int {
  claim (result > 0) == (hull.lost_from(:starboard) > hull.lost_from(:port))
  claim (result < 0) == (hull.lost_from(:port) > hull.lost_from(:starboard))
  claim result.abs() < rudder_turn

  (3 * (Int(hull.lost_from(:starboard)) - hull.lost_from(:port))).clamp(-most_veer, most_veer)
}

pub fn Voyage.step(edit self, button: Button) {
  // Each leak lets in the same amount, however large its hole is.
  claim if old @outcome == :afloat {
    @water == max(
      old @water + drops_a_leak * @hull.leaks().size - if button == :up { drops_bailed } else { 0 },
      0,
    )
  }

  claim if old @outcome != :afloat { identical(self, old self) }

  // He steers while the button is down, to the side that the arrow showed.
  claim if old @outcome == :afloat {
    @helm == if button == :down { (old self).next_side() } else { none }
  }

  // She turns by the rudder and her veer, give or take a wander that only a scrape can cause. A
  // million radians is days of circling, and beyond that the rounding would be too coarse.
  spec is_under_way = old @outcome == :afloat and (old @place.angle).abs() <= 1e6
  claim if is_under_way {
    has_turned(@place, old @place, @helm, @veer, @hull.lost.size)
  }

  // So the rudder always wins, and an unscratched boat holds its course.
  claim if is_under_way and @helm == :port { @place.angle < old @place.angle }
  claim if is_under_way and @helm == :starboard { @place.angle > old @place.angle }
  claim if is_under_way and button == :up and @hull.lost.is_empty() {
    @place.angle == old @place.angle
  }

  // The marks are reached in order, each when the mast comes near it.
  claim if old @outcome == :afloat {
    @marks_reached
      == old @marks_reached
        + if @outcome != :sunk and (marks[old @marks_reached] - @place.position).length() <= 170.0 {
          1
        } else {
          0
        }
  }

  if @outcome != :afloat { return }
  @helm = if button == :down { @next_side() } else { none }
  @place = @next_place()
  @water =
    max(@water + drops_a_leak * @leaks.size - if button == :up { drops_bailed } else { 0 }, 0)
  @ticks += 1
  if @water >= capacity_of(@hull) {
    @outcome = :sunk
  } else if (marks[@marks_reached] - @place.position).length() <= mark_radius {
    @marks_reached += 1
    if @marks_reached == marks.size { @outcome = :home }
  }
}

spec fn has_turned(to: Placement, from: Placement, helm: Side?, veer: Int, lost: Size) -> Bool {
  rudder = if helm == :starboard { 1400 } else if helm == :port { -1400 } else { 0 }
  leeway = min(2 * lost, 400)
  any rate in rudder + veer - leeway..=rudder + veer + leeway {
    is_turn_at(rate, from.angle, to.angle)
  }
}

// One angle is a tick on from another, at a rate in thousandths of a radian a second.
spec fn is_turn_at(rate: Int, from: F64, to: F64) -> Bool {
  (to - from - F64(rate) / 60_000.0).abs() <= 1e-8
}

// As in the basement, a press keeps to the side that it began with.
pub fn Voyage.next_side(self) -> Side {
  claim if @helm is some(side) { result == side }

  if @helm is some(side) { return side }
  bearing = (@next_mark() - @place.position).angle()
  if turn_between(@place.angle, bearing) < 0.0 { :port } else { :starboard }
}

pub fn Voyage.next_mark(self) -> Vector { marks[min(@marks_reached, marks.size - 1)] }

// How near the boat is to sinking.
pub fn Voyage.percent_full(self) -> Int {
  claim 0 <= result <= 100 and (result == 100) == (@outcome == :sunk)

  min(@water * 100 / capacity_of(@hull), 100)
}

pub fn Voyage.seconds(self) -> F64 { F64(@ticks) / F64(ticks_a_second) }

fn capacity_of(hull: Hull) -> Int { max(drops_a_cell_floats * hull.kept.size, 1) }

fn Voyage.next_place(self) -> Placement {
  angle = turned(@place.angle, @rate_of_turn())
  speed = top_speed * min(@seconds(), 1.0) * (1.0 - 0.004 * F64(@percent_full()))
  travel = Vector.along(angle) * (speed / F64(ticks_a_second))
  Placement { position: kept_off_bank(@place.position + travel), angle }
}

fn Voyage.rate_of_turn(self) -> Int {
  rudder = match @helm {
    some(:port) => -rudder_turn
    some(:starboard) => rudder_turn
    none => 0
  }

  // A hull that's equally ragged on both sides doesn't veer, but it does wander.
  most = min(2 * @hull.lost.size, most_wander)
  wander = (F64(most) * (1.7 * @seconds()).cos()).round().to_int_clamped(-most, most)
  rudder + @veer + wander
}

fn turned(angle: F64, rate: Int) -> F64 {
  spec is_in_range = angle.abs() <= 1e6 and -3000 <= rate <= 3000
  claim if is_in_range { is_turn_at(rate, angle, result) }
  claim if is_in_range and rate > 0 { result > angle }
  claim if is_in_range and rate < 0 { result < angle }
  claim if is_in_range and rate == 0 { result == angle }

  angle + F64(rate) / 1000.0 / F64(ticks_a_second)
}
