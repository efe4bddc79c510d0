// The whole picture of a basement, from the ground up.
import browser
import ../rules/architect { wall_thickness }
import ../rules/basement { Basement }
import ../rules/geometry { Rect }
import ./closets { paint_closets }
import ./floors { paint_floors }
import ./ground { paint_earth }
import ./masonry { paint_wall_shadows, paint_walls }
import ./pen { Pen }

// `paint_on_floor` paints whatever is above the floor and below the tops of the walls.
pub fn paint_basement(pen: Pen, basement: Basement, view: Rect, paint_on_floor: fn()) {
  masonry = basement.plan.walls.masonry(wall_thickness).filter(piece => piece.overlaps(view))
  paint_earth(pen, view)
  paint_floors(pen, basement.rooms, view)
  paint_wall_shadows(pen, masonry)
  paint_on_floor()
  paint_walls(pen, masonry)
  paint_closets(pen, basement, view)
}
