// How well a player took one of the route's rings.
import ./geometry { cm }
import ./pose { Pose, degree, full_circle }
import ./route { Pivot }

// A press that began further than this from a ring's center wasn't meant for it.
const reach = 80 * cm

// Where a press left the boat. A pivot never moves the mast, so that's also where it began.
pub data Press { pose: Pose, ticks: Int }

// These are negative for a press that was early, or short.
pub data Mark { cm_late: Int, degrees_too_far: Int }

pub fn mark_ring(ring: Pivot, presses: [Press]) -> Mark? {
  claim (result is none) == every press in presses { not is_near(press, ring) }

  // It marks the longest press that began near the ring, and the first of equals.
  claim if result is some(mark) {
    any at, judged in presses {
      is_near(judged, ring)
        and mark == Mark.of(judged.pose, ring)
        and every other_at, other in presses {
          if is_near(other, ring) {
            other.ticks < judged.ticks or (other.ticks == judged.ticks and at <= other_at)
          }
        }
    }
  }

  judged = try presses
    .filter(press => press.pose.mast().squared_distance_to(ring.from.mast()) <= reach * reach)
    .max_by(press => press.ticks)
  Mark.of(judged.pose, ring)
}

spec fn is_near(press: Press, ring: Pivot) -> Bool {
  (dx, dy) = (press.pose.x - ring.from.x, press.pose.y - ring.from.y)
  dx * dx + dy * dy <= 80_000 * 80_000
}

fn Mark.of(pose: Pose, ring: Pivot) -> Mark {
  line = ring.from.heading
  along = (pose.x - ring.from.x) * line.cos + (pose.y - ring.from.y) * line.sin
  Mark { cm_late: rounded(along, cm * cm), degrees_too_far: rounded(overshoot(pose, ring), degree) }
}

// How far the heading is past the ring's outline, the way that the route pivots.
fn overshoot(pose: Pose, ring: Pivot) -> Int {
  // It's the shorter way round, and pivoting that much further from the outline gives the heading.
  claim -720 < result <= 720
  claim pose.heading.angle
    == (ring.to.heading.angle + if ring.toward == :port { -result } else { result }).floor_mod(1440)

  clockwise = pose.heading.angle - ring.to.heading.angle
  past = (if ring.toward == :port { -clockwise } else { clockwise }).floor_mod(full_circle)
  if past > full_circle / 2 { past - full_circle } else { past }
}

// The nearest whole number of units. A half goes away from zero.
fn rounded(amount: Int, unit: Int) -> Int {
  require unit > 0
  spec error = result * unit - amount
  claim if amount >= 0 { -unit < 2 * error <= unit } else { -unit <= 2 * error < unit }

  size = (2 * amount.abs() + unit) / (2 * unit)
  if amount < 0 { -size } else { size }
}
