// A dry run of one turn. The boat is an ordinary haul that starts partway along the route.
import ./basement { Basement, three_seconds_before }
import ./carry { Button }
import ./geometry { Rect }
import ./haul { Haul, is_all_in, stepped }
import ./itinerary { Turn }
import ./plan { Plan }
import ./ring { Mark, Press, mark_ring }
import ./route { Pivot }

pub type DryRun {
  pub readonly turn: Int,
  // The tick of the route that it starts from.
  pub readonly start: Int,
  pub readonly goal: Rect,
  rings: List<Pivot>,
  presses: List<Press> = [],
  pub readonly is_over: Bool = false,
}
  claim every method {
    @turn == old @turn and @start == old @start and @goal == old @goal
  }

pub fn DryRun.new(basement: Basement, turn: Int) -> DryRun {
  claim result.turn == turn and not result.is_over
  claim result.start == three_seconds_before(basement, turn)
  claim result.goal == basement.room_of(turn + 1).area

  Turn { from, to } = basement.turns[turn - 1]
  DryRun {
    turn,
    start: basement.run_up_to(turn),
    goal: basement.room_of(turn + 1).area,
    rings: basement.plan.route.pivots_between(from, to),
  }
}

pub fn DryRun.step(edit self, edit haul: Haul, button: Button, plan: Plan) {
  // The boat moves and scrapes just as in a real haul, until the run is over.
  claim haul == if old @is_over { old haul } else { stepped(old haul, button, plan) }
  claim if old @is_over { identical(self, old self) }
  claim if not old @is_over {
    @is_over == (haul.headway == :stuck or is_all_in(haul, @goal) or haul.is_out)
  }

  if @is_over { return }
  haul.step(button, plan)
  if haul.carry.swing is some(swing) {
    // A press that goes on replaces its own record.
    if swing.ticks > 1 { _ = @presses.pop() }
    @presses.push(Press { pose: haul.carry.pose, ticks: swing.ticks })
  }

  // A boat that's out never moves again, so one that slipped through the goal has to end there.
  @is_over = haul.headway == :stuck or haul.is_within(@goal) or haul.is_out
}

// How each of the turn's rings was taken, which is none for one that was missed.
pub fn DryRun.marks(self) -> List<Mark?> { @rings.map(ring => mark_ring(ring, @presses)) }
