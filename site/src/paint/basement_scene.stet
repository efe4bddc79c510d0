// The whole picture of a basement, from the ground up.
import browser
import ../rules/architect { wall_thickness }
import ../rules/basement { Basement }
import ../rules/geometry { Rect }
import ../rules/haul { Haul }
import ../rules/route { Pivot }
import ../rules/vector { Placement, Vector }
import ./boat { BoatSprite }
import ./camera { Camera, Screen }
import ./chalk { paint_rings, paint_route, paint_sight_line, paint_swing_arrow }
import ./chips { Chips }
import ./closets { paint_closets }
import ./crew { Crew }
import ./floors { paint_floors }
import ./ground { paint_earth }
import ./heckler { Heckler }
import ./masonry { paint_wall_shadows, paint_walls }
import ./pen { Pen }

// What's only for show, and lasts for one attempt.
pub type BasementScene {
  masonry: List<Rect>,
  pivots: List<Pivot>,
  sprite: BoatSprite,
  crew: Crew,
  last_shown: Placement,
  chips: Chips = Chips(),
  heckler: Heckler = Heckler(),
}

pub fn BasementScene.new(basement: Basement, haul: Haul) -> BasementScene {
  BasementScene {
    masonry: basement.plan.walls.masonry(wall_thickness),
    pivots: basement.plan.route.pivots(),
    sprite: BoatSprite(),
    crew: crew_at(basement, haul),
    last_shown: Placement.of(haul.carry.pose),
  }
}

// The crew go with a boat that has backed up. Its chips stay behind, even those that were shaved
// off since the last frame.
pub fn BasementScene.regroup(edit self, basement: Basement, haul: Haul) {
  @crew = crew_at(basement, haul)
  @chips.scatter(haul.hull.lost[@chips.count()..], @last_shown, basement.plan.walls)
}

fn crew_at(basement: Basement, haul: Haul) -> Crew {
  Crew(haul, basement.room_at(haul.carry.pose.mast()) == :workshop)
}

pub fn BasementScene.advance(
  edit self,
  basement: Basement,
  haul: Haul,
  boat: Placement,
  seconds: F64,
) {
  @last_shown = boat
  @sprite.update(haul.hull)
  @crew.follow(haul, boat, basement.plan.walls, seconds)
  @chips.scatter(haul.hull.lost[@chips.count()..], boat, basement.plan.walls)
  @chips.advance(basement.plan.walls, seconds)
  @heckler.watch(haul, seconds)
}

pub fn BasementScene.paint(
  self,
  pen: Pen,
  view: Rect,
  basement: Basement,
  haul: Haul,
  boat: Placement,
) {
  guide = basement.plan.route.guide
  paint_earth(pen, view)
  paint_floors(pen, basement.rooms, view)
  paint_route(pen, view, guide, @pivots, boat.position)
  paint_rings(pen, @pivots)
  @chips.paint_landed(pen)
  paint_wall_shadows(pen, @masonry)
  if not haul.is_out { paint_sight_line(pen, boat, basement.plan.walls) }
  @crew.paint(pen, boat, F64(haul.ticks) * 0.2)
  @sprite.paint(pen, boat)
  paint_walls(pen, @masonry)
  paint_closets(pen, basement, view)
  @chips.paint_flying(pen)

  // A ring shows through the boat, so that the player can see the mast come up to it.
  paint_rings(
    pen,
    @pivots.filter(pivot => (Vector.of(pivot.from.mast()) - boat.spot(30.0, 0.0)).length() < 150.0),
  )
  if haul.is_out { return }
  paint_swing_arrow(pen, boat, haul.carry.next_side(guide), haul.carry.swing is not none)
}

pub fn BasementScene.paint_speech(self, pen: Pen, camera: Camera, screen: Screen) {
  @heckler.paint(pen, @crew.builder.position, camera, screen)
}
