// The two helpers, who run to wherever they're needed, and the builder, who follows and frets.
import browser
import math { pi }
import ../rules/haul { Haul }
import ../rules/hull { Hull }
import ../rules/vector { Placement, Vector }
import ../rules/walls { Walls }
import ./pen { Pen }
import ./people { Person, paint_person }

const arm = 27.0
const footstep = 10.0
const footsteps_behind = 22

// A helper's stance is measured from the boat, so that they keep up with it.
data Helper { person: Person, stance: Placement }

pub type Crew {
  helpers: List<Helper>,
  pub readonly builder: Placement,
  footsteps: List<Vector> = [],
}

pub fn Crew.new(haul: Haul, is_in_workshop: Bool) -> Crew {
  [first, second] = stances(haul)

  // A dry run may start far from the workshop, and the builder has followed the boat there.
  following = Placement.of(haul.carry.pose).spot(-footstep * F64(footsteps_behind), 0.0)
  position = if is_in_workshop { Vector { x: -150.0, y: 135.0 } } else { following }
  Crew {
    helpers: [
      Helper { person: :neighbor, stance: first },
      Helper { person: :niece, stance: second },
    ],
    builder: Placement { position, angle: -0.7 },
  }
}

pub fn Crew.follow(edit self, haul: Haul, boat: Placement, walls: Walls, seconds: F64) {
  wanted = stances(haul)
  for index in 0..@helpers.size {
    edit helper = @helpers[index]
    helper.stance =
      helper.stance.toward(out_of_walls(wanted[index], boat, walls), min(12.0 * seconds, 1.0))
  }

  @trail_behind(boat.position, seconds)
}

// The builder walks where the mast has been, which keeps him out of the walls.
fn Crew.trail_behind(edit self, mast: Vector, seconds: F64) {
  if (mast - (@footsteps.last() else Vector {})).length() > footstep { @footsteps.push(mast) }
  if @footsteps.size > footsteps_behind {
    next = @footsteps[@footsteps.size - footsteps_behind]
    @builder.position += (next - @builder.position) * min(3.0 * seconds, 1.0)
  }

  @builder.angle = (mast - @builder.position).angle()
}

pub fn Crew.paint(self, pen: Pen, boat: Placement, gait: F64) {
  paint_person(pen, :builder, @builder, gait + 1.0, 15.0)
  for helper in @helpers {
    paint_person(pen, helper.person, on_floor(helper.stance, boat), gait, arm)
  }
}

// They push from behind, and pivot from opposite ends, on however much of the boat there is.
fn stances(haul: Haul) -> [Placement; 2] {
  stern = F64(haul.hull.kept.first()?.ahead else 0)
  bow = F64(haul.hull.kept.last()?.ahead else 0)
  swing = haul.carry.swing else return [behind(stern, -23.0), behind(stern, 23.0)]

  sign = if swing.toward == :port { -1.0 } else { 1.0 }
  (at_bow, at_stern) = (beside(haul.hull, bow * 0.6, -sign), beside(haul.hull, stern * 0.8, sign))
  if swing.toward == :port { [at_stern, at_bow] } else { [at_bow, at_stern] }
}

fn behind(stern: F64, across: F64) -> Placement {
  Placement { position: Vector { x: stern - arm - 3.0, y: across }, angle: 0.0 }
}

fn beside(hull: Hull, ahead: F64, sign: F64) -> Placement {
  var edge = 0.0
  for cell in hull.kept {
    if (F64(cell.ahead) - ahead).abs() < 10.0 { edge = max(edge, F64(cell.across) * sign) }
  }

  Placement { position: Vector { x: ahead, y: (edge + arm + 3.0) * sign }, angle: -sign * pi / 2.0 }
}

// A helper who would be in a wall ducks under the boat instead.
fn out_of_walls(stance: Placement, boat: Placement, walls: Walls) -> Placement {
  var ducked = stance
  for _ in 0..12 {
    if has_room(on_floor(ducked, boat).position, walls) { break }
    ducked.position = ducked.position * 0.93
  }

  ducked
}

fn has_room(spot: Vector, walls: Walls) -> Bool { walls.leave_clear(spot.surroundings(16.0, 16.0)) }

fn on_floor(stance: Placement, boat: Placement) -> Placement {
  Placement {
    position: boat.spot(stance.position.x, stance.position.y),
    angle: boat.angle + stance.angle,
  }
}
