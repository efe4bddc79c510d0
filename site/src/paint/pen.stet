// Shorthand for the shapes that all the pictures are made of. Lengths are in centimeters.
import browser
import math { tau }
import ../rules/geometry { Rect, cm }
import ../rules/vector { Placement, Vector, in_cm }

pub type Pen = CanvasRenderingContext2D

pub fn box(pen: Pen, color: Str, x: F64, y: F64, width: F64, height: F64, radius: F64 = 0.0) {
  pen.fill_style = color
  if radius == 0.0 { return pen.fill_rect(x, y, width, height) }
  pen.begin_path()
  pen.round_rect(x, y, width, height, radius)
  pen.fill()
}

pub fn disc(pen: Pen, color: Str, x: F64, y: F64, radius: F64) {
  oval(pen, color, x, y, radius, radius)
}

pub fn oval(pen: Pen, color: Str, x: F64, y: F64, radius_x: F64, radius_y: F64, angle: F64 = 0.0) {
  pen.fill_style = color
  pen.begin_path()
  pen.ellipse(x, y, radius_x, radius_y, angle, 0, tau)
  pen.fill()
}

pub fn ring(pen: Pen, color: Str, width: F64, x: F64, y: F64, radius: F64) {
  pen.begin_path()
  pen.arc(x, y, radius, 0, tau)
  stroke(pen, color, width)
}

pub fn line(pen: Pen, color: Str, width: F64, x1: F64, y1: F64, x2: F64, y2: F64) {
  pen.begin_path()
  pen.move_to(x1, y1)
  pen.line_to(x2, y2)
  stroke(pen, color, width)
}

// Begins a path through some points.
pub fn trace_through(pen: Pen, points: [Vector]) {
  pen.begin_path()
  for point in points { pen.line_to(point.x, point.y) }
}

// Begins a path that has some rectangles in it.
pub fn trace_rects(pen: Pen, rects: [Rect]) {
  pen.begin_path()
  for rect in rects {
    pen.rect(in_cm(rect.left), in_cm(rect.top), in_cm(rect.width()), in_cm(rect.height()))
  }
}

pub fn fill(pen: Pen, color: Str) {
  pen.fill_style = color
  pen.fill()
}

pub fn stroke(pen: Pen, color: Str, width: F64) {
  pen.stroke_style = color
  pen.line_width = width
  pen.stroke()
}

// Paints with the origin at a place, and the x axis the way that it faces.
pub fn at(pen: Pen, place: Placement, paint: fn()) {
  pen.save()
  pen.translate(place.position.x, place.position.y)
  pen.rotate(place.angle)
  paint()
  pen.restore()
}

// Paints inside a rectangle, with the origin at its top left corner, given its width and height.
pub fn within(pen: Pen, area: Rect, paint: fn(F64, F64)) {
  pen.save()
  trace_rects(pen, [area])
  pen.clip()
  pen.translate(in_cm(area.left), in_cm(area.top))
  paint(in_cm(area.width()), in_cm(area.height()))
  pen.restore()
}

// Visits each square of a grid that covers an area, given its column and row.
pub fn each_square(area: Rect, size: Int, visit: fn(Int, Int)) {
  for column in area.left.floor_div(size * cm)..=area.right.floor_div(size * cm) {
    for row in area.top.floor_div(size * cm)..=area.bottom.floor_div(size * cm) {
      visit(column, row)
    }
  }
}

pub fn write(pen: Pen, text: Str, color: Str, font: Str, x: F64, y: F64) {
  pen.font = font
  pen.text_align = :center
  pen.text_baseline = :middle
  pen.fill_style = color
  pen.fill_text(text, x, y)
}

// A number from 0 to 1 that looks random, but is the same in every frame.
pub fn noise(a: Int, b: Int = 0) -> F64 {
  ((F64(a) * 12.9898 + F64(b) * 78.233).sin() * 43758.5453).floor_mod(1.0)
}
