// A floor plan, and the route that it was built around.
import ./geometry { Rect, cm }
import ./pose { Pose }
import ./route { Route }
import ./walls { Walls, has_one_gap }
import ./design

pub type Plan {
  pub readonly route: Route,
  pub readonly walls: Walls,
  pub readonly back_door: Rect,
  pub readonly garden: Rect,
}
  // No wall touches the boat anywhere on the route, and the route ends in the garden.
  claim every carry in @route.carries { fits(carry.pose, @walls) }
  claim @garden.holds(@route.last_pose().extent())
  // The garden is east of the back door, which is the only gap in a wall that's too thick to leap.
  claim @back_door.left + 2 * cm <= @back_door.right <= @garden.left
  claim has_one_gap(@walls, @back_door)
  // It's the last doorway. The start, every pivot and every other jamb or closet come before it.
  claim @route.carries[0].pose.extent().right < @back_door.left
  claim every carry in @route.carries {
    if carry.swing is not none { carry.pose.extent().right < @back_door.left }
  }
  claim every block in @walls.blocks { block.right <= @back_door.right }

pub spec fn fits(pose: Pose, walls: Walls) -> Bool {
  walls.leave_clear(pose.core()) and every cell in design.cells { not walls.has(pose.place(cell)) }
}

// The route comes first, so any walls may be proposed. More floor is dug wherever the boat would
// leave the rooms, and a block that it would touch isn't built. There's no plan unless the back
// door is then the last doorway, and the only way into the garden.
pub fn Plan.around(take route: Route, proposed: Walls, back_door: Rect, lawn: Rect) -> Plan? {
  claim if result is some(plan) { plan.route == route and plan.back_door == back_door }

  walls = Walls {
    rooms: dig_along(route, proposed.rooms),
    blocks: proposed.blocks.filter(block => not is_in_the_way(block, route)),
  }

  garden = lawn.joined(route.last_pose().extent())
  if back_door.width() < 2 * cm or garden.left < back_door.right { return none }
  if not (walls.are_shut_but_for(back_door) and comes_last(back_door, route, walls)) { return none }
  Plan { walls, back_door, garden, route }
}

fn comes_last(door: Rect, route: Route, walls: Walls) -> Bool {
  route.pose_at(0).extent().right < door.left
    and route.carries.all(carry => carry.swing is none or carry.pose.extent().right < door.left)
    and walls.blocks.all(block => block.right <= door.right)
}

fn dig_along(route: Route, proposed: [Rect]) -> List<Rect> {
  claim every carry in route.carries {
    any room in result { room.holds(space_for(carry.pose)) }
  }

  var rooms: List<Rect> = proposed
  for carry in route.carries {
    needed = space_for(carry.pose)
    if not rooms.any(room => room.holds(needed)) { rooms.push(needed) }
  }

  rooms
}

fn is_in_the_way(block: Rect, route: Route) -> Bool {
  route.carries.any(carry => touches(block, carry.pose))
}

fn touches(block: Rect, pose: Pose) -> Bool {
  claim result
    == (block.overlaps(pose.core()) or any cell in design.cells { block.has(pose.place(cell)) })

  block.overlaps(pose.core())
    or (block.overlaps(pose.extent()) and design.cells.any(cell => block.has(pose.place(cell))))
}

fn space_for(pose: Pose) -> Rect { pose.extent().joined(pose.core()) }
