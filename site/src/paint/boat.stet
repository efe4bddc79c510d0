// The boat, seen from above. It's painted on a canvas of its own, from which the lost cells are
// rubbed out, and that's only done again when the hull changes or the browser has lost it.
import browser
import math { pi, tau }
import ../rules/design { Bay, Cell, Compartment, cell_size, half_beam, half_length }
import ../rules/hull { Hull }
import ../rules/outline { outline }
import ../rules/vector { Placement, Vector }
import ./pen { Pen, at, box, disc, fill, line, noise, ring, stroke, trace_through, write }

const pixels_a_cm = 3.0
const reach_x = F64(half_length) + 4.0
const reach_y = F64(half_beam) + 4.0

pub const boat_outline = outline()
const inside_outline = outline(inset: 8.0)

pub type BoatSprite { picture: Pen, shadow: Pen, lost_count: Int? = none }

pub fn BoatSprite.new() -> BoatSprite { BoatSprite { picture: new_sheet(), shadow: new_sheet() } }

fn new_sheet() -> Pen {
  canvas = document.create_element("canvas")
  canvas.width = 2.0 * reach_x * pixels_a_cm
  canvas.height = 2.0 * reach_y * pixels_a_cm
  canvas.get_context("2d") else panic("this browser can't draw on a canvas")
}

// When the browser restarts its graphics, it clears each canvas and resets its pen.
fn is_blank(sheet: Pen) -> Bool { sheet.get_transform().is_identity }

// This has to be called in every frame. A hull only ever loses cells, so their count says whether
// it has changed.
pub fn BoatSprite.update(edit self, hull: Hull) {
  if @lost_count == hull.lost.size and not is_blank(@picture) and not is_blank(@shadow) { return }
  @lost_count = hull.lost.size
  wipe(@picture)
  paint_woodwork(@picture)
  paint_damage(@picture, hull)

  wipe(@shadow)
  stamp(@shadow, @picture)
  @shadow.global_composite_operation = :source_in
  box(@shadow, "rgb(10 8 20 / 0.35)", -reach_x, -reach_y, 2.0 * reach_x, 2.0 * reach_y)
}

pub fn BoatSprite.paint(self, pen: Pen, place: Placement) {
  below = Placement { ..place, position: place.position + Vector { x: 6.0, y: 9.0 } }
  at(pen, below, () => stamp(pen, @shadow))
  at(pen, place, () => stamp(pen, @picture))
}

fn wipe(pen: Pen) {
  pen.set_transform(pixels_a_cm, 0, 0, pixels_a_cm, reach_x * pixels_a_cm, reach_y * pixels_a_cm)
  pen.line_join = :round
  pen.global_composite_operation = :source_over
  pen.clear_rect(-reach_x, -reach_y, 2.0 * reach_x, 2.0 * reach_y)
}

fn stamp(pen: Pen, sheet: Pen) {
  pen.draw_image(sheet.canvas, -reach_x, -reach_y, 2.0 * reach_x, 2.0 * reach_y)
}

fn paint_woodwork(pen: Pen) {
  trace_through(pen, boat_outline)
  pen.close_path()
  fill(pen, "#b8372b")
  stroke(pen, "#4a1510", 1.6)

  trace_through(pen, inside_outline)
  pen.close_path()
  stroke(pen, "#fbf1dc", 5.0)
  fill(pen, "#d99a4e")
  pen.save()
  pen.clip()
  paint_planks(pen)
  paint_frames(pen)
  trace_through(pen, inside_outline)
  pen.close_path()
  stroke(pen, "rgb(70 30 5 / 0.3)", 7.0)
  pen.restore()

  disc(pen, "#5b3416", 0.0, 0.0, 10.5)
  disc(pen, "#f3cf6b", 0.0, 0.0, 8.5)
  disc(pen, "#5b3416", 0.0, 0.0, 4.5)
  ring(pen, "#f3cf6b", 1.6, 149.0, 0.0, 3.0)
}

// Each plank follows the curve of the side.
fn paint_planks(pen: Pen) {
  for plank in reverse 1..=5 {
    trace_through(pen, boat_outline.map(point => Vector { ..point, y: point.y * F64(plank) / 6.0 }))
    fill(pen, "hsl(33 {58.0 + 12.0 * noise(plank)}% {55.0 + 10.0 * noise(plank, 3)}%)")
    stroke(pen, "rgb(90 45 10 / 0.45)", 0.7)
  }
}

// The keel and the bulkheads, which are the walls of the compartments.
fn paint_frames(pen: Pen) {
  line(pen, "#7a431b", 5.0, -reach_x, 0.0, reach_x, 0.0)
  for bay in Bay.all {
    x = F64(bay.ends_at)
    line(pen, "rgb(70 30 5 / 0.25)", 7.0, x + 2.0, -reach_y, x + 2.0, reach_y)
    line(pen, "#8a4d20", 5.0, x, -reach_y, x, reach_y)
    for y in -36..=36 by 18 { disc(pen, "#f3cf6b", x, F64(y), 1.0) }
  }

  at(pen, Placement { position: Vector { x: -138.0 }, angle: pi / 2.0 }, () => {
    box(pen, "#1f4a5c", -29.0, -8.0, 58.0, 16.0, radius: 3.0)
    write(pen, "Patience", "#fbf1dc", "italic bold 11px Georgia, serif", 0.0, 0.5)
  })
}

// Breached compartments are tinted, and each cut has a pale edge of raw wood.
fn paint_damage(pen: Pen, hull: Hull) {
  pen.global_composite_operation = :source_atop
  for leak in hull.leaks() { tint(pen, leak.compartment) }
  trace_cells(pen, hull.lost, 6.4)
  fill(pen, "#ffeec2")
  trace_cells(pen, hull.lost, 4.3)
  fill(pen, "#5b3416")
  pen.global_composite_operation = :destination_out
  trace_cells(pen, hull.lost, 0.9 * F64(cell_size))
  fill(pen, "black")

  // The painted outline lies a little outside the cells, so it would outlast them as a sliver.
  if hull.is_unscratched() { return }
  pen.global_composite_operation = :destination_in
  pen.begin_path()
  for cell in hull.kept { pen.rect(cell.ahead - 7, cell.across - 5, 14, 10) }
  fill(pen, "black")
}

fn tint(pen: Pen, compartment: Compartment) {
  pen.save()
  trace_through(pen, inside_outline)
  pen.clip()
  top = if compartment.side == :port { -reach_y } else { 0.0 }
  (from, to) = (F64(compartment.bay.starts_at), F64(compartment.bay.ends_at))
  box(pen, "rgb(30 120 215 / 0.62)", from, top, to - from, reach_y)
  pen.restore()
}

fn trace_cells(pen: Pen, cells: [Cell], radius: F64) {
  pen.begin_path()
  for cell in cells {
    pen.move_to(F64(cell.ahead) + radius, cell.across)
    pen.arc(cell.ahead, cell.across, radius, 0, tau)
  }
}
