// The whole picture of a voyage.
import browser
import ../rules/geometry { Rect }
import ../rules/pond { kept_off_bank }
import ../rules/vector { Placement, Vector }
import ../rules/voyage { Voyage }
import ./boat { BoatSprite }
import ./chalk { paint_swing_arrow }
import ./pen { Pen, at, disc, noise, oval }
import ./people { Person, paint_person }
import ./sailing { paint_leaks, paint_marks, paint_sail, paint_skipper, paint_wreck }
import ./waterside { jetty_end, paint_pond }

const longest_wake = 240
const duck_count = 7

// What's only for show, and lasts for one voyage.
pub type PondScene {
  sprite: BoatSprite,
  ducks: List<Placement>,
  wake: List<Vector> = [],
  time: F64 = 0.0,
  seconds_over: F64 = 0.0,
}

pub fn PondScene.new() -> PondScene {
  ducks = List.filled_by(duck_count, duck => Placement {
    position: Vector { x: 2200.0 * noise(duck, 3) - 1000.0, y: 1300.0 * noise(duck, 8) - 650.0 },
    angle: F64(duck),
  })

  PondScene { sprite: BoatSprite(), ducks }
}

pub fn PondScene.advance(edit self, voyage: Voyage, boat: Placement, seconds: F64) {
  @sprite.update(voyage.hull)
  @time += seconds
  if voyage.outcome != :afloat { @seconds_over += seconds }
  for edit duck in @ducks { swim(edit duck, boat.position, seconds) }
  if @wake.last() is some(last) and (boat.position - last).length() < 22.0 { return }
  @wake.push(boat.position)
  if @wake.size > longest_wake { @wake.remove(0) }
}

// A duck paddles in slow circles, until the boat comes near.
fn swim(edit duck: Placement, boat: Vector, seconds: F64) {
  away = duck.position - boat
  is_alarmed = away.length() < 330.0
  duck.angle = if is_alarmed {
    duck.toward(Placement { ..duck, angle: away.angle() }, min(8.0 * seconds, 1.0)).angle
  } else {
    duck.angle + 0.25 * seconds
  }

  duck.position = kept_off_bank(duck.spot(seconds * if is_alarmed { 300.0 } else { 30.0 }, 0.0))
}

pub fn PondScene.paint(self, pen: Pen, view: Rect, voyage: Voyage, boat: Placement) {
  paint_pond(pen, view, @time)
  @paint_wake(pen)
  paint_marks(pen, voyage, boat.position, @time)
  for duck in @ducks { paint_duck(pen, duck) }
  @paint_onlookers(pen, voyage, boat.position)
  @paint_boat(pen, voyage, boat)
  if voyage.outcome == :afloat {
    paint_swing_arrow(pen, boat, voyage.next_side(), voyage.helm is not none, size: 1.5)
  }
}

// The wake shows how crooked the course has been, and it settles once the voyage is over.
fn PondScene.paint_wake(self, pen: Pen) {
  strength = 0.3 * max(1.0 - @seconds_over / 3.0, 0.2)
  for index, spot in @wake {
    youth = 1.0 - F64(@wake.size - index) / F64(longest_wake)
    radius = 12.0 + 12.0 * youth + 8.0 * noise(spot.x.to_int_clamped())
    disc(pen, "rgb(255 255 255 / {strength * youth})", spot.x, spot.y, radius)
  }
}

// The boat fades into the water as it fills, and almost out of sight when it sinks.
fn PondScene.paint_boat(self, pen: Pen, voyage: Voyage, boat: Placement) {
  is_sunk = voyage.outcome == :sunk
  depth = if is_sunk { min(@seconds_over / 1.5, 1.0) } else { 0.0 }
  pen.global_alpha = 1.0 - 0.004 * F64(voyage.percent_full()) - 0.35 * depth
  @sprite.paint(pen, boat)
  pen.global_alpha = 1.0 - 0.8 * depth
  paint_sail(pen, boat, if is_sunk { @time - @seconds_over } else { @time })
  pen.global_alpha = 1
  if is_sunk { return paint_wreck(pen, boat, @seconds_over) }
  paint_leaks(pen, voyage, boat, @time)
  paint_skipper(pen, voyage, boat, @time)
}

// The helpers watch from the jetty, and wave when the boat comes home.
fn PondScene.paint_onlookers(self, pen: Pen, voyage: Voyage, boat: Vector) {
  reach = if voyage.outcome == :home { 26.0 + 12.0 * (12.0 * @time).sin() } else { 12.0 }
  for (person, offset) in [
    (Person.neighbor, Vector { x: -60.0, y: -36.0 }),
    (Person.niece, Vector { x: -45.0, y: 34.0 }),
  ] {
    position = jetty_end + offset
    paint_person(pen, person, Placement { position, angle: (boat - position).angle() }, 0.0, reach)
  }
}

fn paint_duck(pen: Pen, duck: Placement) {
  at(pen, duck, () => {
    oval(pen, "rgb(255 255 255 / 0.25)", -8.0, 0.0, 42.0, 27.0)
    oval(pen, "#f4ead6", 0.0, 0.0, 29.0, 18.0)
    oval(pen, "#a4805a", -6.0, 0.0, 19.0, 12.0)
    oval(pen, "#f5a623", 36.0, 0.0, 9.0, 5.0)
    disc(pen, "#1f7a55", 22.0, 0.0, 11.0)
  })
}
