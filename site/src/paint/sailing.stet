// The boat under sail, and the marks that it's sailing for.
import browser
import math { pi }
import ../rules/pond { mark_radius, marks }
import ../rules/vector { Placement, Vector }
import ../rules/voyage { Voyage }
import ./pen { Pen, at, disc, fill, line, noise, ring, stroke, write }
import ./people { paint_person }

pub fn paint_marks(pen: Pen, voyage: Voyage, boat: Vector, time: F64) {
  for index, mark in marks {
    is_reached = index < voyage.marks_reached
    if index == voyage.marks_reached and voyage.outcome == :afloat {
      paint_way_to(pen, mark, boat, time)
    }

    y = mark.y + 4.0 * (2.0 * time + mark.x).sin()
    disc(pen, "rgb(10 30 50 / 0.25)", mark.x + 6.0, mark.y + 10.0, 44.0)
    disc(pen, "white", mark.x, y, 44.0)
    disc(pen, if is_reached { "#3f9259" } else { "#e0582f" }, mark.x, y, 36.0)
    label = if is_reached { "✓" } else if index == marks.size - 1 { "★" } else { "{index + 1}" }
    write(pen, label, "white", "bold 46px system-ui, sans-serif", mark.x, y + 3.0)
  }
}

fn paint_way_to(pen: Pen, mark: Vector, boat: Vector, time: F64) {
  ring(pen, "#ffd95e", 9.0 + 2.0 * (5.0 * time).sin(), mark.x, mark.y, mark_radius)
  back = boat - mark
  for distance in (mark_radius + 50.0).to_int_clamped()..back.length().to_int_clamped() by 60 {
    dot = mark + Vector.along(back.angle()) * F64(distance)
    disc(pen, "rgb(255 217 94 / 0.85)", dot.x, dot.y, 7.0)
  }
}

// There's one fountain for each leak.
pub fn paint_leaks(pen: Pen, voyage: Voyage, boat: Placement, time: F64) {
  for index, leak in voyage.leaks {
    hole = boat.spot(F64(leak.hole.ahead), F64(leak.hole.across))
    for drop in 0..7 {
      age = (1.6 * time + noise(drop, index)).floor_mod(1.0)
      spot = hole + Vector.along(F64(drop) * 0.9 + F64(index)) * (36.0 * age)
      disc(pen, "rgb(235 250 255 / {1.0 - age})", spot.x, spot.y, 4.0 + 5.0 * (age * pi).sin())
    }
  }
}

// The builder sits as far back as there's boat to sit on.
pub fn paint_skipper(pen: Pen, voyage: Voyage, boat: Placement, time: F64) {
  seat = boat.spot(min(F64(voyage.hull.kept.first()?.ahead else 0) + 52.0, -10.0), 0.0)
  is_bailing = voyage.helm is none and not voyage.leaks.is_empty() and voyage.outcome == :afloat
  lean = match voyage.helm {
    some(:port) => -0.6
    some(:starboard) => 0.6
    none => if is_bailing { -0.9 + 0.8 * (9.0 * time).sin() } else { 0.0 }
  }

  place = Placement { position: seat, angle: boat.angle + lean }
  paint_person(pen, :builder, place, 0.0, 24.0)
  if not is_bailing { return }
  bucket = place.spot(34.0, 0.0)
  disc(pen, "#c9d2d6", bucket.x, bucket.y, 14.0)
  disc(pen, "#4aa3d8", bucket.x, bucket.y, 10.0)
}

// The sail is a striped bedsheet.
pub fn paint_sail(pen: Pen, boat: Placement, time: F64) {
  at(pen, Placement { ..boat, angle: boat.angle + 2.25 + 0.06 * (2.0 * time).sin() }, () => {
    for (belly, color) in [
      (-105.0, "#fffaf0"), (-72.0, "#f2b8ae"), (-48.0, "#fffaf0"), (-22.0, "#f2b8ae"),
    ] {
      pen.begin_path()
      pen.move_to(0, 0)
      pen.quadratic_curve_to(80.0, belly * (1.0 + 0.06 * (3.0 * time).sin()), 175.0, 0.0)
      fill(pen, color)
    }

    line(pen, "#5b3416", 6.0, 0.0, 0.0, 180.0, 0.0)
    disc(pen, "#5b3416", 0.0, 0.0, 8.0)
  })
}

// What's left on the surface, some seconds after the boat has gone under.
pub fn paint_wreck(pen: Pen, boat: Placement, seconds: F64) {
  for bubble in 0..14 {
    age = (0.6 * seconds + noise(bubble)).floor_mod(1.0)
    spot = boat.spot(260.0 * noise(bubble, 1) - 130.0, 100.0 * noise(bubble, 2) - 50.0)
    ring(pen, "rgb(255 255 255 / {0.8 - 0.8 * age})", 3.0, spot.x, spot.y, 4.0 + 22.0 * age)
  }

  swimmer = Placement {
    position: boat.spot(-90.0, -20.0 - 50.0 * min(seconds, 2.0)),
    angle: 0.3 * seconds,
  }

  ring(pen, "white", 17.0, swimmer.position.x, swimmer.position.y, 33.0)
  pen.save()
  pen.line_cap = :butt
  pen.set_line_dash([26.0, 26.0])
  stroke(pen, "#e0582f", 17.0)
  pen.restore()
  paint_person(pen, :builder, swimmer, 0.0, 30.0)
}
