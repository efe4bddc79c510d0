// The state of the game, and its clock.
import router
import ./button
import ./records
import ./rules/basement { Basement }
import ./rules/carry { ticks_a_second }
import ./rules/haul { Haul }
import ./rules/house { House }
import ./rules/logbook { Score }
import ./rules/vector { Placement }
import ./rules/voyage { Voyage }

// The last moment of a haul or a voyage stays on the screen for this long before its card appears.
const lingering_ticks = 80

pub type Phase = briefing | watching | hauling | inspecting | sailing | finished

pub var basement = Basement(house_in_address() else records.latest_house())
pub var haul = Haul(@basement.plan)
pub var voyage: Voyage? = none
pub var phase = Phase.briefing
pub var is_paused = false

// This goes up whenever the boat is put back in the workshop, or launched.
pub var scene_number = 0

pub live is_moving = @phase is :watching | :hauling | :sailing
pub live is_running = @is_moving and not @is_paused
pub live place = @voyage?.place else Placement.of(@haul.carry.pose)

// Frames fall between ticks, so the boat is drawn part of the way on from where it last was.
var last_place = @place
var part_tick = 0.0
var ticks_lingered = 0

pub fn shown_place() -> Placement { @last_place.toward(@place, @part_tick) }

fn house_in_address() -> House? { House.of(try (try router.query("house")).to_int()) }

// The address has the house's number, so that it can be sent to a friend.
pub fn move_to(house: House) {
  @basement = Basement(house)
  give_up()
  records.note_visit(house)
  router.replace("?house={house}")
}

pub fn start_hauling() {
  if @phase != :briefing { put_boat_back() }
  enter(:hauling)
}

// The helpers follow the plan's recorded route by themselves.
pub fn watch_route() {
  put_boat_back()
  enter(:watching)
}

pub fn launch() {
  @voyage = Voyage.launch(@haul.hull)
  @scene_number += 1
  enter(:sailing)
}

pub fn start_again() {
  if @phase == :sailing { launch() } else { start_hauling() }
}

pub fn give_up() {
  put_boat_back()
  enter(:briefing)
}

pub fn pause() { @is_paused = @is_moving }

pub fn resume() { enter(@phase) }

fn put_boat_back() {
  @haul = Haul(@basement.plan)
  @voyage = none
  @scene_number += 1
}

fn enter(next: Phase) {
  @phase = next
  @is_paused = false
  @last_place = @place
  @ticks_lingered = 0
  button.release_all()
}

// Nobody can see the boat from another window, and a key that's let go there is never reported.
task pause_when_away {
  loop {
    await Window.wait_for(["blur", "visibilitychange"])
    pause()
  }
}

task keep_time {
  run while @is_running

  var last_frame = await Window.next_frame()
  loop {
    now = await Window.next_frame()

    // After a stall, the boat mustn't leap ahead of the player.
    @part_tick += min(now - last_frame, 100.0) * F64(ticks_a_second) / 1000.0
    last_frame = now
    while @part_tick >= 1.0 {
      @part_tick -= 1.0
      if @is_running { tick() }
    }
  }
}

fn tick() {
  @last_place = @place
  match @phase {
    :watching => follow_recording()
    :hauling => haul_on()
    :sailing => sail_on()
    else => return
  }
}

fn follow_recording() {
  if @haul.is_out {
    return if has_lingered() { give_up() }
  }

  @haul.follow_route(@basement.plan)
}

fn haul_on() {
  @haul.step(button.read(), @basement.plan)
  if @haul.is_out and has_lingered() { enter(:inspecting) }
}

fn sail_on() {
  edit sailing = @voyage else return
  sailing.step(button.read())
  if sailing.outcome == :afloat { return }
  if @ticks_lingered == 0 { records.note_score(@basement.house, Score.of(sailing)) }
  if has_lingered() { enter(:finished) }
}

// Counts a tick of waiting.
fn has_lingered() -> Bool {
  @ticks_lingered += 1
  @ticks_lingered >= lingering_ticks
}
