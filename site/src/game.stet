// The state of the game, and its clock.
import ./button
import ./rules/basement { Basement }
import ./rules/carry { ticks_a_second }
import ./rules/haul { Haul }
import ./rules/vector { Placement }

pub type Phase = briefing | hauling

pub var basement = Basement(1)
pub var haul = Haul(@basement.plan)
pub var phase = Phase.briefing

// Frames fall between ticks, so the boat is drawn part of the way on from where it last was.
var last_place = current_place()
var part_tick = 0.0

pub live is_running = @phase == :hauling

fn current_place() -> Placement { Placement.of(@haul.carry.pose) }

pub fn shown_place() -> Placement { @last_place.toward(current_place(), @part_tick) }

pub fn start_hauling() {
  button.release_all()
  @phase = :hauling
}

task keep_time {
  run while @is_running

  var last_frame = await Window.next_frame()
  loop {
    now = await Window.next_frame()

    // After a stall, the boat mustn't leap ahead of the player.
    @part_tick += min(now - last_frame, 100.0) * F64(ticks_a_second) / 1000.0
    last_frame = now
    while @part_tick >= 1.0 and @is_running {
      @part_tick -= 1.0
      tick()
    }
  }
}

fn tick() {
  @last_place = current_place()
  @haul.step(button.read(), @basement.plan)
}
