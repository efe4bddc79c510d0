// The state of the game, and its clock.
import router
import ./controls/button
import ./records
import ./rules/carry { Pace }
import ./rules/house { House }
import ./rules/play { Play }
import ./rules/vector { Placement }

var play = Play.open(router.query("house") else "", records.latest_house())

pub live basement = @play.basement
live house_number = @basement.house
pub live haul = @play.haul
pub live voyage = @play.voyage
pub live dry_run = @play.dry_run
pub live worst_turn = @play.worst_turn()
pub live turn_to_retake = @play.turn_to_retake()
pub live hauled_at = @play.hauled_at
pub live phase = @play.phase
pub live is_stand_in = @play.is_stand_in

pub var is_paused = false

// The switch is kept outside the Play, so that it stays as it's set in any house.
pub var chosen_pace = Pace.full
pub live pace = @play.pace(@chosen_pace)

// This goes up whenever the boat is put back in the workshop or before a turn, or launched.
pub var scene_number = 0

// This goes up whenever the boat backs up. It's the same haul, so its scene carries on.
pub var take_number = 0

pub live is_moving = @phase is :watching | :practicing | :hauling | :sailing
pub live is_running = @is_moving and not @is_paused
pub live place = @voyage?.place else Placement.of(@haul.carry.pose)

// Frames fall between ticks, so the boat is drawn part of the way on from where it last was.
var last_place = @place
var part_tick = 0.0

// That part is in thousandths, so that milliseconds add up to the same ticks at either pace.
const whole_tick = 1000.0

pub fn shown_place() -> Placement { @last_place.toward(@place, @part_tick / whole_tick) }

// The address always has the house's number, so that it can be sent to a friend. Back can bring an
// earlier address without loading the page again, so this follows the address too.
task name_house_in_address {
  restart on @house_number, router.query("house")

  router.replace("?house={@house_number}")
}

pub fn move_to(house: House) {
  @play = Play(house)
  begin_scene()
  records.note_visit(house)
}

// The briefing already shows a whole boat in the workshop, so its scene carries on.
pub fn start_hauling() {
  is_new_scene = @phase != :briefing
  @play.restart(:hauling)
  if is_new_scene { begin_scene() } else { resume() }
}

// The helpers follow the plan's recorded route by themselves.
pub fn watch_route() {
  @play.restart(:watching)
  begin_scene()
}

pub fn practice(turn: Int) {
  @play.practice(turn)
  begin_scene()
}

pub fn launch() {
  if @play.launch() { begin_scene() }
}

pub fn start_again() {
  if @dry_run is some(run) { return practice(run.turn) }
  if @phase == :sailing { launch() } else { start_hauling() }
}

pub fn back_up() {
  if not @play.back_up() { return }
  @take_number += 1
  @part_tick = 0.0
  resume()
}

pub fn give_up() {
  @play.restart(:briefing)
  begin_scene()
}

pub fn choose_pace(chosen: Pace) { @chosen_pace = chosen }

pub fn pause() { @is_paused = @is_moving }

pub fn resume() {
  @is_paused = false
  @last_place = @place
  button.forget_tap()
}

fn begin_scene() {
  @scene_number += 1
  @part_tick = 0.0
  resume()
}

// Nobody can see the boat from another window, and a key that's let go there is never reported.
task pause_when_away {
  loop {
    await Window.wait_for(["blur", "visibilitychange"])
    button.release_all()
    pause()
  }
}

task keep_time {
  run while @is_running

  var last_frame = await Window.next_frame()
  loop {
    now = await Window.next_frame()

    // After a stall, the boat mustn't leap ahead of the player.
    @part_tick += min(now - last_frame, 100.0) * F64(@pace.ticks_a_second)
    last_frame = now
    while @part_tick >= whole_tick {
      @part_tick -= whole_tick
      if @is_running { tick() }
    }
  }
}

fn tick() {
  @last_place = @place
  if @play.tick(button.read(), @pace) is some(award) { records.note_score(award) }

  // A card has come up. If that's the briefing, the recording has put the boat back.
  if @phase == :briefing { begin_scene() } else if not @is_moving { resume() }
}
