// Floors, routes and damaged hulls, for other tests to use.
import ./carry { Button }
import ./geometry { Rect, cm }
import ./guide { Guide }
import ./hull { Hull }
import ./pose { Heading, Pose }
import ./route { Route }
import ./vector { turn_between }
import ./voyage { Voyage }
import ./walls { Walls }

// The boat points east, so its starboard side is toward the bottom.
pub const at_origin = Pose { x: 0, y: 0, heading: Heading(0) }

pub fn rect_in_cm(left: Int, top: Int, right: Int, bottom: Int) -> Rect {
  Rect { left: left * cm, top: top * cm, right: right * cm, bottom: bottom * cm }
}

pub fn open_floor_with(take blocks: List<Rect>) -> Walls {
  Walls { rooms: [rect_in_cm(-9000, -9000, 9000, 9000)], blocks }
}

pub fn hull_without(take bites: List<Rect>) -> Hull {
  var hull = Hull()
  hull.shave(at_origin, open_floor_with(bites))
  hull
}

// Goes seven meters east. With no guide, every pivot is to starboard.
pub fn hall_route() -> Route {
  Route.record(at_origin, Guide { points: [] }, List.filled(350, Button.up))
}

// Steers when the mark is well off the bow, and bails the rest of the time.
pub fn good_helm(voyage: Voyage) -> Button {
  off = turn_between(voyage.place.angle, (voyage.next_mark() - voyage.place.position).angle())
  is_steering = match voyage.helm {
    some(:port) => off < 0.0
    some(:starboard) => off > 0.0
    none => off.abs() > 0.2
  }

  if is_steering { :down } else { :up }
}

pub fn sailed_well(hull: Hull) -> Voyage {
  var voyage = Voyage.launch(hull)
  while voyage.outcome == :afloat and voyage.ticks < 6000 { voyage.step(good_helm(voyage)) }
  voyage
}
