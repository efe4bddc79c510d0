// The game at one house, from its briefing to its verdict. The page can change it only by these
// methods, so no handler can break its claims.
import ./basement { Basement, three_seconds_before }
import ./carry { Button, Pace }
import ./dry_run { DryRun }
import ./haul { Haul, is_in, is_in_step, is_on_route, stepped }
import ./house { House }
import ./logbook { Score }
import ./losses { Losses, is_noted }
import ./progress { Progress, has_followed }
import ./voyage { Voyage }

// The last moment of a haul or a voyage stays on the screen for this long before its card appears.
const lingering_ticks = 80

pub type Phase =
  | briefing
  | watching
  | dry_running
  | reporting
  | hauling
  | inspecting
  | sailing
  | finished

pub type Play {
  pub readonly basement: Basement,
  pub readonly haul: Haul,
  progress: Progress = Progress(),
  losses: Losses,
  // This is half if the boat has moved at half pace since it left the workshop, however briefly.
  pub readonly hauled_at: Pace = :full,
  pub readonly voyage: Voyage? = none,
  pub readonly dry_run: DryRun? = none,
  pub readonly phase: Phase = :briefing,
  // The address asked for a house that doesn't exist, and the briefing has to say so.
  pub readonly is_stand_in: Bool = false,
  ticks_lingered: Int = 0,
}
  // The boat is in this house, and while it's being watched it's on the recorded route.
  claim is_in(@haul, @basement.plan)
  claim if @phase == :watching { is_on_route(@haul, @basement.plan) }
  // Only a boat that's out is inspected or launched, and it sails with the hull that came out.
  claim if @phase is :inspecting | :sailing | :finished { @haul.is_out }
  claim (@voyage is not none) == (@phase is :sailing | :finished)
  claim if @voyage is some(voyage) { voyage.hull == @haul.hull and voyage.hull.kept.size >= 80 }
  claim if @phase == :finished { @voyage?.outcome != :afloat }
  // Another house is another Play, so a haul or a voyage can't be taken there.
  claim every method { @basement == old @basement }
  // The word about a missing house goes for good once the boat has moved.
  claim if @is_stand_in { @phase == :briefing }
  claim every method { old @is_stand_in or not @is_stand_in }
  // Whoever stops watching starts from the workshop, so the recording's haul can't be launched.
  claim every method {
    if old @phase == :watching and @phase != :watching { @haul == Haul(@basement.plan) }
  }
  // So does whoever leaves a dry run, whose boat is therefore never inspected, launched or scored.
  claim (@dry_run is not none) == (@phase is :dry_running | :reporting)
  claim every method {
    if old @dry_run is not none and @dry_run is none { @haul == Haul(@basement.plan) }
  }
  claim if @phase == :reporting { @dry_run?.is_over == true }
  // Each cell that a real haul has lost counts against one turn, and no earlier haul's cell does.
  claim if @phase is :hauling | :inspecting { @losses.cells.sum() == @haul.hull.lost.size }
  // Only a new boat is rid of half pace, so sailing the same one again doesn't help.
  claim every method {
    if old @hauled_at == :half and @hauled_at == :full {
      @phase == :dry_running or @haul == Haul(@basement.plan)
    }
  }
  // A haul changes only as the clock ticks, by backing up, or by starting again, which gives the
  // only new cells. Only a dry run starts anywhere but the workshop.
  claim every method except [tick, watch_on, dry_run_on, haul_on, back_up] {
    @haul == old @haul
      or @haul == Haul(@basement.plan)
      or (@dry_run is some(run) and @haul == Haul.partway(@basement.plan, run.start))
  }

// A score, and the house where it was earned. Only `Play.tick` makes one.
pub type Award { pub readonly house: House, pub readonly score: Score }

pub fn Play.new(house: House) -> Play {
  claim result.basement.house == house and result.phase == :briefing and not result.is_stand_in
  claim result.haul == Haul(result.basement.plan)

  basement = Basement(house)
  Play { haul: Haul(basement.plan), losses: Losses(basement), basement }
}

// Begins a visit. `asked` is what the address gives as the house, which is empty if it gives none.
pub fn Play.open(asked: Str, remembered: House) -> Play {
  // A house's number opens that house for anyone, whichever they were at last.
  claim every house: House {
    if asked == "{house}" { result.basement.house == house and not result.is_stand_in }
  }

  // Anything that isn't a house opens the remembered one, and says so if something was asked for.
  spec is_a_house = asked.to_int() is some(1..=999)
  claim if not is_a_house { result.basement.house == remembered }
  claim result.is_stand_in == (not is_a_house and not asked.is_empty())

  if asked.to_int() is some(number) and House.of(number) is some(house) { return Play(house) }
  Play { ..Play(remembered), is_stand_in: not asked.is_empty() }
}

// Puts a whole boat in the workshop.
pub fn Play.restart(edit self, phase: Phase) {
  proved require phase is :briefing | :watching | :hauling
  claim @phase == phase and @haul == Haul(@basement.plan) and @hauled_at == :full
  claim @progress.turn is none and @losses == Losses(@basement)

  @haul = Haul(@basement.plan)
  @progress = Progress()
  @losses = Losses(@basement)
  @hauled_at = :full
  @voyage = none
  @dry_run = none
  @phase = phase
  @is_stand_in = false
  @ticks_lingered = 0
}

// Abandons any other boat, and puts a whole one on the route before this turn.
pub fn Play.start_dry_run(edit self, turn: Int) {
  require @phase != :watching
  claim @phase == :dry_running and @dry_run == DryRun(@basement, turn)
  claim is_on_route(@haul, @basement.plan) and @haul.ticks == three_seconds_before(@basement, turn)

  @restart(:briefing)
  run = DryRun(@basement, turn)
  @haul = Haul.partway(@basement.plan, run.start)
  @dry_run = run
  @phase = :dry_running
}

// The turn to offer a dry run of.
pub fn Play.worst_turn(self) -> Int? {
  claim (result is not none)
    == (@phase is :hauling | :inspecting and not @haul.hull.lost.is_empty())

  claim result is none or result == @losses.worst_turn()

  if @phase is :hauling | :inspecting { @losses.worst_turn() } else { none }
}

// The turn to offer to back up to.
pub fn Play.turn_to_back_up_to(self) -> Int? {
  claim (result is not none)
    == (@phase == :hauling and not @haul.is_out and @progress.turn is not none)
  claim result is none or result == @progress.turn

  if @phase == :hauling and not @haul.is_out { @progress.turn } else { none }
}

// Puts the same boat at the start of that turn's run-up. Returns false if there's no such turn.
pub fn Play.back_up(edit self) -> Bool {
  claim result == (old @turn_to_back_up_to() is not none)
  claim if not result { identical(self, old self) }

  // It's the same haul, with the same hull, progress, losses and pace, so nothing is mended or
  // forgiven.
  claim identical(self, Play { ..old self, haul: @haul }) and @haul.hull == old @haul.hull

  // That's all that `Haul.rehearse_from` needs to get it out without losing any more.
  claim if old @turn_to_back_up_to() is some(turn) {
    is_in_step(@haul, @basement.plan, three_seconds_before(@basement, turn))
  }

  turn = @turn_to_back_up_to() else return false
  @haul.back_up(@basement.plan, @basement.run_up_to(turn))
  true
}

// Returns false if the boat hasn't been hauled out.
pub fn Play.launch(edit self) -> Bool {
  claim result == (old @phase is :inspecting | :sailing | :finished)
  claim if result {
    @phase == :sailing and @voyage == Voyage.launch(old @haul.hull)
  }

  claim if not result { identical(self, old self) }

  if @phase is not (:inspecting | :sailing | :finished) { return false }
  @voyage = Voyage.launch(@haul.hull)
  @phase = :sailing
  @ticks_lingered = 0
  true
}

// The pace to run the clock at, given how the player has set the switch.
pub fn Play.pace(self, chosen: Pace) -> Pace {
  claim (result == :half) == (chosen == :half and @phase is :dry_running | :hauling)

  if @phase is :dry_running | :hauling { chosen } else { :full }
}

pub fn Play.tick(edit self, button: Button, pace: Pace) -> Award? {
  // There's an award in just the tick that a voyage ends, for that voyage and this house.
  claim (result is not none) == (old @voyage?.outcome == :afloat and @voyage?.outcome != :afloat)
  claim if result is some(award) {
    award.house == @basement.house
      and @voyage is some(voyage)
      and award.score == Score.of(voyage, @hauled_at)
  }

  // The player gets no help from the recording, and his press is the one that moves the boat.
  claim if old @phase == :hauling { @haul == stepped(old @haul, button, @basement.plan) }
  claim if old @dry_run is some(run) {
    @haul == if run.is_over { old @haul } else { stepped(old @haul, button, @basement.plan) }
  }

  claim if old @voyage is some(voyage) { identical(@voyage, some(sailed(voyage, button))) }
  claim if old @phase is not (:watching | :dry_running | :hauling) { @haul == old @haul }

  // A real haul's progress follows its mast, and what it loses is counted there.
  claim if old @phase == :hauling {
    has_followed(@progress, old @progress, @basement, @haul.carry.pose.mast())
      and is_noted(@losses, old @losses, @progress, @haul.hull.lost.size - old @haul.hull.lost.size)
  }

  // One tick of hauling at half pace counts, and nothing else does.
  spec is_slowed = old @phase == :hauling and not old @haul.is_out and pace == :half
  claim if old @phase != :watching {
    @hauled_at == if is_slowed { :half } else { old @hauled_at }
  }

  // A dry run earns nothing, and leads only to its report.
  claim if old @dry_run is not none { result is none and @phase is :dry_running | :reporting }

  // The recording plays on until the boat is out.
  claim if old @phase == :watching and not old @haul.is_out {
    @phase == :watching and @haul.ticks == old @haul.ticks + 1
  }

  match @phase {
    :watching => @watch_on()
    :dry_running => @dry_run_on(button)
    :hauling => @haul_on(button, pace)
    :sailing => return @sail_on(button)
    else => {}
  }

  none
}

fn Play.watch_on(edit self) {
  proved require @phase == :watching

  if not @haul.is_out {
    @haul.follow_route(@basement.plan)
  } else if has_lingered(edit @ticks_lingered) {
    @restart(:briefing)
  }
}

fn Play.dry_run_on(edit self, button: Button) {
  proved require @phase == :dry_running

  edit run = @dry_run else return
  run.step(edit @haul, button, @basement.plan)
  if run.is_over and has_lingered(edit @ticks_lingered) { @phase = :reporting }
}

fn Play.haul_on(edit self, button: Button, pace: Pace) {
  proved require @phase == :hauling

  if pace == :half and not @haul.is_out { @hauled_at = :half }
  lost_before = @haul.hull.lost.size
  @haul.step(button, @basement.plan)
  @progress.follow(@basement, @haul.carry.pose.mast())
  @losses.note(@progress, @haul.hull.lost.size - lost_before)
  if @haul.is_out and has_lingered(edit @ticks_lingered) { @phase = :inspecting }
}

fn Play.sail_on(edit self, button: Button) -> Award? {
  proved require @phase == :sailing

  edit voyage = @voyage else return none
  was_afloat = voyage.outcome == :afloat
  voyage.step(button)
  if voyage.outcome == :afloat { return none }
  if has_lingered(edit @ticks_lingered) { @phase = :finished }
  if was_afloat {
    Award { house: @basement.house, score: Score.of(voyage, @hauled_at) }
  } else {
    none
  }
}

// Counts a tick of waiting.
fn has_lingered(edit ticks: Int) -> Bool {
  ticks += 1
  ticks >= lingering_ticks
}

spec fn sailed(voyage: Voyage, button: Button) -> Voyage {
  var next = voyage
  next.step(button)
  next
}
