// Proposes walls for a route. Nothing here has to be trusted, since `Plan.around` only builds what
// the boat misses.
import random { Rng }
import ./design
import ./geometry { Point, Rect, cm }
import ./house { House, clearance }
import ./itinerary { Itinerary, Turn }
import ./route { Route }
import ./walls { Walls }

pub const wall_thickness = 22 * cm

// How far a door's jambs stand out into its hall.
const jamb_depth = 36 * cm
const smallest_closet = 100 * cm
const largest_closet = 240 * cm

// The rooms come in the order that they're reached: the workshop, a hall, a room to turn in,
// another hall, and so on to the garden.
pub fn propose_walls(itinerary: Itinerary, house: House, edit rng: Rng) -> Walls {
  (route, spare) = (itinerary.route, clearance(house))
  var walls = Walls { rooms: [route.pose_at(0).extent().widened(110 * cm, 170 * cm)], blocks: [] }
  var hall_start = 0
  for turn in itinerary.turns {
    room = route.sweep(turn.from, turn.to).grown(spare)
    add_hall(edit walls, route.sweep(hall_start, turn.from), room, house, edit rng)
    walls.rooms.push(room)
    walls.blocks.extend(closets_in(room, track_near(turn, route), spare, edit rng))
    hall_start = turn.to
  }

  garden = garden_at(route.last_pose().mast())
  add_hall(edit walls, route.sweep(hall_start, route.buttons.size), garden, house, edit rng)
  walls.rooms.push(garden)
  walls
}

fn garden_at(end: Point) -> Rect {
  Rect.around(Point { x: end.x + 200 * cm, y: end.y }, 400 * cm, 420 * cm)
}

// The gap in the middle of the garden's west wall.
pub fn back_door_of(garden: Rect, house: House) -> Rect {
  (middle, reach) = (garden.center().y, design.half_beam * cm + clearance(house))
  Rect {
    left: garden.left - wall_thickness,
    top: middle - reach,
    right: garden.left,
    bottom: middle + reach,
  }
}

// Joins the latest room to the next by a hall, which has a door at its far end. In later houses it
// may have one at its near end too.
fn add_hall(edit walls: Walls, lane: Rect, to: Rect, house: House, edit rng: Rng) {
  from = walls.rooms.last() else panic("there's no room to start from")
  opening = widened_across(lane, clearance(house))
  hall = widened_across(opening, jamb_depth)
  walls.blocks.extend(jambs(opening, wall_between(to, from)))
  if house >= 4 and rng.chance(0.5) { walls.blocks.extend(jambs(opening, wall_between(from, to))) }
  walls.rooms.push(hall)
}

fn is_level(strip: Rect) -> Bool { strip.width() > strip.height() }

fn widened_across(strip: Rect, margin: Int) -> Rect {
  if is_level(strip) { strip.widened(0, margin) } else { strip.widened(margin, 0) }
}

// The wall of a room on the side that faces its neighbor.
fn wall_between(room: Rect, neighbor: Rect) -> Rect {
  if neighbor.left > room.right {
    Rect { ..room, left: room.right, right: room.right + wall_thickness }
  } else if neighbor.right < room.left {
    Rect { ..room, left: room.left - wall_thickness, right: room.left }
  } else if neighbor.top > room.bottom {
    Rect { ..room, top: room.bottom, bottom: room.bottom + wall_thickness }
  } else {
    Rect { ..room, top: room.top - wall_thickness, bottom: room.top }
  }
}

// The two stubs of a wall that are left on either side of an opening.
fn jambs(opening: Rect, wall: Rect) -> List<Rect> {
  hall = widened_across(opening, jamb_depth)
  if is_level(opening) {
    [
      Rect { ..wall, top: hall.top, bottom: opening.top },
      Rect { ..wall, top: opening.bottom, bottom: hall.bottom },
    ]
  } else {
    [
      Rect { ..wall, left: hall.left, right: opening.left },
      Rect { ..wall, left: opening.right, right: hall.right },
    ]
  }
}

// Spots that the sides of the boat pass over, from just before a turn until just after it.
fn track_near(turn: Turn, route: Route) -> List<Point> {
  var track = List<Point>()
  for tick in turn.from - 120..turn.to + 120 by 4 {
    track.extend(design.gunwale.map(cell => route.pose_at(tick).place(cell)))
  }

  track
}

// Fills the corners that the boat doesn't need, which is what makes a turn tight. The largest
// closet is always built.
fn closets_in(room: Rect, track: [Point], spare: Int, edit rng: Rng) -> List<Rect> {
  var closets = List<Rect>()
  for corner in room.corners() {
    closet = closet_at(corner, room.center(), track, spare)
    if closet.width() >= smallest_closet { closets.push(closet) }
  }

  closets.sort_by(closet => -closet.width())
  closets.truncate(if rng.chance(0.75) { 2 } else { 1 })
  closets
}

// The largest square in a corner that keeps its distance from the track.
fn closet_at(corner: Point, middle: Point, track: [Point], spare: Int) -> Rect {
  inward_x = if corner.x < middle.x { 1 } else { -1 }
  inward_y = if corner.y < middle.y { 1 } else { -1 }

  // The track follows the middles of the cells, which are half a cell inside the boat's edge.
  distance = spare + design.cell_size * cm / 2
  var size = largest_closet
  for spot in track {
    size = min(size, max((spot.x - corner.x) * inward_x, (spot.y - corner.y) * inward_y) - distance)
  }

  Rect.between(corner, Point { x: corner.x + size * inward_x, y: corner.y + size * inward_y })
}
