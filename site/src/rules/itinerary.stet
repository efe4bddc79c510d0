// Makes up the way out of a house, before there are any walls. It only ever heads east, north or
// south, so it can't cross itself.
import random { Rng }
import ./carry { Button, stride, swing_angle }
import ./geometry { Point, cm }
import ./guide { Guide }
import ./house { House, turn_count }
import ./pose { Heading, Pose, degree }
import ./route { Route }

const start = Pose { x: 0, y: 0, heading: Heading(0) }

// The last push has to take the whole boat through the back door.
const way_to_garden = 760 * cm

// The ticks of a route that are spent in one turn, from its first pivot to the end of its last.
pub data Turn { from: Int, to: Int }

// The boat is pushed straight along a hall before each turn, and again after the last.
pub data Itinerary { route: Route, turns: List<Turn> }

pub fn Itinerary.new(house: House, edit rng: Rng) -> Itinerary {
  var draft = Draft {}
  pair_count = turn_count(house) / 2
  dogleg_at = if turn_count(house) % 2 == 1 { rng.below(pair_count + 1) } else { -1 }
  for pair in 0..=pair_count {
    if pair == dogleg_at { draft.add_dogleg(edit rng) }
    if pair < pair_count { draft.add_pair_of_corners(house, edit rng) }
  }

  draft.push(way_to_garden)
  route = Route.record(start, Guide { points: draft.points }, draft.buttons)
  Itinerary { route, turns: draft.turns }
}

type Draft {
  pose: Pose = start,
  buttons: List<Button> = [],
  points: List<Point> = [],
  turns: List<Turn> = [],
}

// Turns north or south, and then east again.
fn Draft.add_pair_of_corners(edit self, house: House, edit rng: Rng) {
  sign = @sign_toward_middle(edit rng)
  for angle in [sign * 90 * degree, -sign * 90 * degree] {
    @add_hall(edit rng)
    @add_turn(
      match 1 + rng.below(most_pivots(house)) {
        1 => [angle]
        2 => [angle / 2, angle / 2]
        else => [angle / 3, angle / 3, angle / 3]
      },
      gap: 170 * cm,
    )
  }
}

// In later houses, a corner may have to be taken in two or three goes.
table most_pivots(house: House) -> Int {
  1..=2 => 1
  3..=6 => 2
  else  => 3
}

// Steps sideways, between two doors that don't line up.
fn Draft.add_dogleg(edit self, edit rng: Rng) {
  angle = @sign_toward_middle(edit rng) * 30 * degree
  @add_hall(edit rng)
  @add_turn([angle, -angle], gap: 300 * cm)
}

// Turning back toward the workshop's row keeps a basement compact.
fn Draft.sign_toward_middle(self, edit rng: Rng) -> Int {
  if @pose.y.abs() < 300 * cm {
    return if rng.chance(0.5) { 1 } else { -1 }
  }

  if @pose.y < 0 { 1 } else { -1 }
}

fn Draft.add_hall(edit self, edit rng: Rng) { @push((600 + 20 * rng.below(7)) * cm) }

fn Draft.add_turn(edit self, angles: List<Int>, gap: Int) {
  from = @buttons.size
  for index, angle in angles {
    if index > 0 { @push(gap) }
    @pivot(angle)
  }

  @turns.push(Turn { from, to: @buttons.size })
}

fn Draft.push(edit self, distance: Int) {
  for _ in 0..distance / stride {
    @buttons.push(:up)
    @pose = @pose.moved(stride)
    @points.push(@pose.mast())
  }
}

// Only the length of the press is recorded. The guide is what makes it go to the right side.
fn Draft.pivot(edit self, angle: Int) {
  var swung = 0, ticks = 0
  while swung < angle.abs() {
    @buttons.push(:down)
    swung += swing_angle(ticks)
    ticks += 1
  }

  @pose = @pose.turned(angle)
}
