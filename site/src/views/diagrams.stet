// Small drawings of the floor plan and of the damage. Their units are centimeters.
import ../rules/basement { Basement }
import ../rules/design { Bay, cell_size, half_width_at }
import ../rules/geometry { Rect, cm }
import ../rules/hull { Hull }
import ../rules/outline { outline }
import ../rules/vector { Placement, Vector }

pub view FloorPlan(basement: Basement, boat: Placement) {
  live bounds = basement.bounds().grown(60 * cm)
  live floor = path_of_rects(basement.plan.walls.rooms)
  live blocks = path_of_rects(basement.plan.walls.blocks)
  live route = points_of(basement.plan.route.guide.points.chunks(20).map(run => Vector.of(run[0])))

  <svg
    class="floor-plan"
    role="img"
    aria-label="Floor plan"
    viewBox="{@bounds.left / cm} {@bounds.top / cm} {@bounds.width() / cm} {@bounds.height() / cm}"
  >
    <path class="masonry" d={@floor}/>
    <path class="floor" d={@floor}/>
    <path class="garden" d={path_of_rects([basement.plan.garden])}/>
    <path class="blocks" d={@blocks}/>
    <polyline class="route" points={@route}/>
    <polygon class="boat" points={hull_points} transform={transform_to(boat)}/>
  </svg>
}

pub view Damage(hull: Hull) {
  <svg class="damage" role="img" aria-label="Damage to the hull" viewBox="-166 -62 332 124">
    <polygon class="hull" points={hull_points}/>
    <path class="frames" d={frames}/>
    <path class="lost" d={path_of_losses(hull)}/>
    <polygon class="as-built" points={hull_points}/>
    for i, leak in hull.leaks() key i {
      x = leak.compartment.bay.starts_at + if leak.compartment.bay == :bow { 16 } else { 32 }
      y = if leak.compartment.side == :port { -21 } else { 21 }
      <path class="leak" transform="translate({x} {y})" d="M0-16C14 0 12 13 0 13S-14 0 0-16Z"/>
    }
  </svg>
}

const hull_points = points_of(outline())

const frames = "M-160 0H160"
  + Bay.all
    .map(bay => {
      reach = half_width_at(F64(bay.ends_at)).round()
      "M{bay.ends_at} {-reach}V{reach}"
    })
    .join("")

fn transform_to(place: Placement) -> Text {
  (x, y) = (place.position.x.round(), place.position.y.round())
  "translate({x} {y}) rotate({place.angle.to_degrees().round()})"
}

fn points_of(points: [Vector]) -> Text {
  points.map(point => "{point.x.to_fixed(1)},{point.y.to_fixed(1)}").join(" ")
}

fn path_of_rects(rects: [Rect]) -> Text {
  rects
    .map(
      rect => "M{rect.left / cm} {rect.top / cm}H{rect.right / cm}V{rect.bottom / cm}H{rect.left / cm}Z"
    )
    .join("")
}

fn path_of_losses(hull: Hull) -> Text {
  (size, half) = (cell_size, cell_size / 2)
  hull.lost.map(cell => "M{cell.ahead - half} {cell.across - half}h{size}v{size}h-{size}Z").join("")
}
