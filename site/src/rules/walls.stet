// What's floor and what's wall. Everything outside the rooms is wall, and so are the blocks that
// stand inside them, such as the jambs of a doorway.
import ./geometry { Point, Rect }

pub data Walls { rooms: List<Rect>, blocks: List<Rect> }

pub fn Walls.has(self, point: Point) -> Bool {
  claim result
    == (every room in @rooms { not room.has(point) } or any block in @blocks { block.has(point) })

  not @rooms.any(room => room.has(point)) or @blocks.any(block => block.has(point))
}

// Whether an area lies in one room, with no block in it.
pub fn Walls.leave_clear(self, area: Rect) -> Bool {
  claim if result {
    every point: Point {
      if area.has(point) { not @has(point) }
    }
  }

  // Nothing else stops the boat. A seam between two rooms can, unless they overlap widely enough.
  claim if not result {
    every room in @rooms { not room.holds(area) } or any block in @blocks { block.overlaps(area) }
  }

  @rooms.any(room => room.holds(area)) and not @blocks.any(block => block.overlaps(area))
}

// Whether the only way from the west side of a door to its east side is through it.
pub fn Walls.are_shut_but_for(self, door: Rect) -> Bool {
  claim if result { has_one_gap(self, door) }

  @rooms.filter(room => room.left < door.right and door.left <= room.right).all(room => {
    north = Rect { ..door, top: room.top, bottom: door.top }
    south = Rect { ..door, top: door.bottom, bottom: room.bottom }
    [north, south].all(side => side.height() <= 0 or @blocks.any(block => block.holds(side)))
  })
}

// Due north and south of the door, it's wall all the way.
pub spec fn has_one_gap(walls: Walls, door: Rect) -> Bool {
  every point: Point {
    if door.left <= point.x < door.right { door.has(point) or walls.has(point) }
  }
}

// The few walls that matter inside an area, which are much quicker to search.
pub fn Walls.near(self, area: Rect) -> Walls {
  claim every point: Point {
    if area.has(point) { result.has(point) == @has(point) }
  }

  Walls {
    rooms: @rooms.filter(room => room.overlaps(area)),
    blocks: @blocks.filter(block => block.overlaps(area)),
  }
}

// The walls as a plan would show them: the blocks, and a band of some thickness round the rooms.
pub fn Walls.masonry(self, thickness: Int) -> List<Rect> {
  var pieces = @rooms.map(room => room.grown(thickness))
  for room in @rooms { pieces = pieces.flat_map(piece => piece.minus(room)) }
  pieces + @blocks
}
