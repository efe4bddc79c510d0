// A floor plan, and the route that it was built around.
import ./geometry { Rect }
import ./pose { Pose }
import ./route { Route }
import ./walls { Walls }
import ./design

pub type Plan { pub readonly route: Route, pub readonly walls: Walls, pub readonly garden: Rect }
  // No wall touches the boat anywhere on the route, and the route ends in the garden.
  claim every carry in @route.carries { fits(carry.pose, @walls) }
  claim @garden.holds(@route.last_pose().extent())

pub spec fn fits(pose: Pose, walls: Walls) -> Bool {
  walls.leave_clear(pose.core()) and every cell in design.cells { not walls.has(pose.place(cell)) }
}

// The route comes first, so any walls may be proposed. More floor is dug wherever the boat would
// leave the rooms, and a block that it would touch isn't built.
pub fn Plan.around(take route: Route, proposed: Walls, garden: Rect) -> Plan {
  claim result.route == route

  walls = Walls {
    rooms: dig_along(route, proposed.rooms),
    blocks: proposed.blocks.filter(block => not is_in_the_way(block, route)),
  }

  Plan { walls, garden: garden.joined(route.last_pose().extent()), route }
}

fn dig_along(route: Route, proposed: [Rect]) -> List<Rect> {
  claim every carry in route.carries {
    any room in result { room.holds(space_for(carry.pose)) }
  }

  var rooms: List<Rect> = proposed
  for carry in route.carries {
    needed = space_for(carry.pose)
    if not rooms.any(room => room.holds(needed)) { rooms.push(needed) }
  }

  rooms
}

fn is_in_the_way(block: Rect, route: Route) -> Bool {
  route.carries.any(carry => touches(block, carry.pose))
}

fn touches(block: Rect, pose: Pose) -> Bool {
  claim result
    == (block.overlaps(pose.core()) or any cell in design.cells { block.has(pose.place(cell)) })

  block.overlaps(pose.core())
    or (block.overlaps(pose.extent()) and design.cells.any(cell => block.has(pose.place(cell))))
}

fn space_for(pose: Pose) -> Rect { pose.extent().joined(pose.core()) }
