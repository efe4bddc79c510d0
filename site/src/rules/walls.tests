import ./geometry { cm }
import ./samples { rect_in_cm }

test "the masonry covers the walls that are next to the floor, and none of the floor" {
  walls = Walls {
    rooms: [rect_in_cm(0, 0, 100, 100), rect_in_cm(50, 30, 200, 70)],
    blocks: [rect_in_cm(100, 30, 120, 40)],
  }

  masonry = walls.masonry(20 * cm)
  for x in -45..250 by 10 {
    for y in -45..150 by 10 {
      spot = Point { x: x * cm, y: y * cm }
      is_near_floor = walls.rooms.any(room => room.grown(20 * cm).has(spot))
      expect masonry.any(piece => piece.has(spot)) == (walls.has(spot) and is_near_floor)
    }
  }
}
