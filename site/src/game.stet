// The state of the game, and its clock.
import router
import ./controls/button
import ./records
import ./rules/carry { Pace }
import ./rules/house { House }
import ./rules/play { Play }
import ./rules/vector { Placement }

var play = Play.open(router.query("house") else "", records.latest_house())

pub live basement = @play.basement
live house_number = @basement.house
pub live haul = @play.haul
pub live voyage = @play.voyage
pub live dry_run = @play.dry_run
pub live worst_turn = @play.worst_turn()
pub live turn_to_back_up_to = @play.turn_to_back_up_to()
pub live hauled_at = @play.hauled_at
pub live phase = @play.phase
pub live is_stand_in = @play.is_stand_in

pub var is_paused = false

// The switch is kept outside the Play, so that it stays as it's set in any house.
pub var chosen_pace = Pace.full
pub live pace = @play.pace(@chosen_pace)

// How the boat has been put somewhere else. A new scene is painted afresh, but a boat that has
// backed up is in the same haul, so its scene carries on.
pub type Jump = new_scene | backed_up

// The picture has yet to follow this.
var unshown_jump: Jump? = none

pub live is_moving = @phase is :watching | :dry_running | :hauling | :sailing
pub live is_running = @is_moving and not @is_paused
pub live place = @voyage?.place else Placement.of(@haul.carry.pose)

// Frames fall between ticks, so the boat is drawn part of the way on from where it last was.
var last_place = @place
var part_tick = 0.0

// That part is in thousandths, so that milliseconds add up to the same ticks at either pace.
const whole_tick = 1000.0

pub fn shown_place() -> Placement { @last_place.toward(@place, @part_tick / whole_tick) }

// The address always has the house's number, so that it can be sent to a friend. Back can bring an
// earlier address without loading the page again, so this follows the address too.
task name_house_in_address {
  restart on @house_number, router.query("house")

  router.replace("?house={@house_number}")
}

pub fn move_to(house: House) {
  @play = Play(house)
  finish_jump(:new_scene)
  records.note_visit(house)
}

// The briefing already shows a whole boat at rest in the workshop, so from there it's no jump.
pub fn start_hauling() {
  is_from_briefing = @phase == :briefing
  @play.restart(:hauling)
  if not is_from_briefing { finish_jump(:new_scene) }
}

// The helpers follow the plan's recorded route by themselves.
pub fn watch_route() {
  @play.restart(:watching)
  finish_jump(:new_scene)
}

pub fn start_dry_run(turn: Int) {
  @play.start_dry_run(turn)
  finish_jump(:new_scene)
}

pub fn launch() {
  if @play.launch() { finish_jump(:new_scene) }
}

// Does nothing on a card.
pub fn start_again() {
  if not @is_moving { return }
  if @dry_run is some(run) { return start_dry_run(run.turn) }
  if @phase == :sailing { launch() } else { start_hauling() }
}

pub fn back_up() {
  if @play.back_up() { finish_jump(:backed_up) }
}

pub fn give_up() {
  @play.restart(:briefing)
  finish_jump(:new_scene)
}

pub fn choose_pace(chosen: Pace) { @chosen_pace = chosen }

pub fn pause() { @is_paused = @is_moving }

pub fn carry_on() {
  @is_paused = false
  come_to_rest()
}

// Once the Play has put the boat somewhere else, this ends any pause and starts the tick afresh.
fn finish_jump(jump: Jump) {
  if @unshown_jump != :new_scene { @unshown_jump = jump }
  @is_paused = false
  @part_tick = 0.0
  come_to_rest()
}

// The picture is told of each jump once.
pub fn take_jump() -> Jump? {
  jump = try @unshown_jump
  @unshown_jump = none
  jump
}

// The boat is drawn just where it is, and a tap that no tick has read is dropped.
fn come_to_rest() {
  @last_place = @place
  button.forget_tap()
}

// Nobody can see the boat from another window, and a key that's let go there is never reported.
task pause_when_away {
  loop {
    await Window.wait_for(["blur", "visibilitychange"])
    button.release_all()
    pause()
  }
}

task keep_time {
  run while @is_running

  var last_frame = await Window.next_frame()
  loop {
    now = await Window.next_frame()

    // After a stall, the boat mustn't leap ahead of the player.
    @part_tick += min(now - last_frame, 100.0) * F64(@pace.ticks_a_second)
    last_frame = now
    while @part_tick >= whole_tick {
      @part_tick -= whole_tick
      if @is_running { tick() }
    }
  }
}

fn tick() {
  @last_place = @place
  if @play.tick(button.read(), @pace) is some(award) { records.note_score(award) }

  // A card has come up. If that's the briefing, the recording has put the boat back.
  if @phase == :briefing { finish_jump(:new_scene) } else if not @is_moving { come_to_rest() }
}
