// The state of the game, and its clock.
import ./button
import ./rules/basement { Basement }
import ./rules/carry { ticks_a_second }
import ./rules/haul { Haul }
import ./rules/vector { Placement }

pub type Phase = briefing | hauling

pub var basement = Basement(1)
pub var haul = Haul(@basement.plan)
pub var phase = Phase.briefing
pub var is_paused = false

// This goes up whenever the boat is put back in the workshop.
pub var attempt = 0

pub live is_moving = @phase == :hauling
pub live is_running = @is_moving and not @is_paused
pub live place = Placement.of(@haul.carry.pose)

// Frames fall between ticks, so the boat is drawn part of the way on from where it last was.
var last_place = @place
var part_tick = 0.0

pub fn shown_place() -> Placement { @last_place.toward(@place, @part_tick) }

pub fn start_hauling() {
  if @phase != :briefing { put_boat_back() }
  enter(:hauling)
}

pub fn give_up() {
  put_boat_back()
  enter(:briefing)
}

pub fn pause() { @is_paused = @is_moving }

pub fn resume() { enter(@phase) }

fn put_boat_back() {
  @haul = Haul(@basement.plan)
  @attempt += 1
}

fn enter(next: Phase) {
  @phase = next
  @is_paused = false
  @last_place = @place
  button.release_all()
}

// Nobody can see the boat from another window, and a key that's let go there is never reported.
task pause_when_away {
  loop {
    await Window.wait_for(["blur", "visibilitychange"])
    pause()
  }
}

task keep_time {
  run while @is_running

  var last_frame = await Window.next_frame()
  loop {
    now = await Window.next_frame()

    // After a stall, the boat mustn't leap ahead of the player.
    @part_tick += min(now - last_frame, 100.0) * F64(ticks_a_second) / 1000.0
    last_frame = now
    while @part_tick >= 1.0 and @is_running {
      @part_tick -= 1.0
      tick()
    }
  }
}

fn tick() {
  @last_place = @place
  @haul.step(button.read(), @basement.plan)
}
