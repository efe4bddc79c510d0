import ./geometry { cm }
import ./house { House, last_house, turn_count }
import ./wording { dry_run_title, mark_text, percent_text }

// Each press is a number of ticks to push and then to hold. The last is followed by pushing.
fn played(basement: Basement, take run: DryRun, presses: [(Int, Int)]) -> (DryRun, Haul) {
  var haul = Haul.partway(basement.plan, run.start)
  for (push, hold) in presses {
    for _ in 0..push { run.step(edit haul, :up, basement.plan) }
    for _ in 0..hold { run.step(edit haul, :down, basement.plan) }
  }

  while not run.is_over { run.step(edit haul, :up, basement.plan) }
  (run, haul)
}

fn dry_run_of(house: House, turn: Int, presses: [(Int, Int)]) -> (DryRun, Haul) {
  basement = Basement(house)
  played(basement, DryRun(basement, turn), presses)
}

test "a dry run starts with a whole boat, 360 cm short of its turn's first ring" {
  // The first house has its rings 660 cm east of the start, and then 640 cm north of that.
  basement = Basement(1)
  starts = [1, 2].map(turn => Haul.partway(basement.plan, DryRun(basement, turn).start))
  expect starts.map(haul => (haul.carry.pose.x / cm, haul.carry.pose.y / cm))
    == [(300, 0), (660, -280)]
  expect starts.all(haul => haul.hull.is_unscratched() and haul.carry.swing is none)
}

test "a dry run ends as the stern enters the next room, and the boat then stays where it is" {
  basement = Basement(1)
  (ended, boat) = dry_run_of(1, 1, [(180, 126)])
  expect basement.room_at(boat.carry.pose.mast()) == :boiler_room and not boat.is_out

  // The middles of the last cells are 158 cm behind the mast, and a tick goes 2 cm.
  expect 158 * cm <= basement.rooms[4].area.bottom - boat.carry.pose.y < 160 * cm
  var run = copy ended, haul = copy boat
  run.step(edit haul, each(Button.up, Button.down), basement.plan)
  expect run == ended and haul == boat
}

test "a dry run of the last turn ends in the garden" {
  (_, haul) = dry_run_of(1, 2, [(180, 126)])
  expect haul.is_out and haul.hull.is_unscratched()
}

test "a dry run ends when the boat is stuck, but not while it slides" {
  (_, square_on) = dry_run_of(1, 1, [])
  expect square_on.headway == :stuck and square_on.hull.thousandths_left() == 644
  (_, slanting) = dry_run_of(1, 1, [(180, 36)])
  expect slanting.headway == :stuck and slanting.hull.thousandths_left() == 564
}

test "a boat that's never wholly in the goal ends its dry run in the garden" {
  basement = Basement(1)
  run = DryRun { ..DryRun(basement, 1), goal: basement.rooms[0].area }
  expect played(basement, run, [(180, 126), (320, 126)]).1.is_out
}

fn report(house: House, turn: Int, presses: [(Int, Int)]) -> List<Text> {
  (run, haul) = dry_run_of(house, turn, presses)
  [dry_run_title(haul), percent_text(haul.hull.thousandths_left()), "{haul.hull.leaks().size}"]
    + run.marks().map(mark_text)
}

test "the report says how the first house's turns were taken" {
  expect report(1, 1, [(180, 126)]) == ["Clean", "100%", "0", "on time, on line"]
  expect report(1, 1, [(192, 132)]) == ["Clean", "100%", "0", "24 cm late, 5° too far"]
  expect report(1, 1, [(168, 6), (12, 120)]) == ["Clean", "100%", "0", "on time, 3° short"]
  expect report(1, 1, []) == ["Stuck", "64.4%", "6", "missed"]
  expect report(1, 2, [(156, 126)]) == ["Scraped", "93.5%", "2", "48 cm early, on line"]
  expect report(1, 2, [(174, 120)]) == ["Clean", "100%", "0", "12 cm early, 5° short"]
}

test "each ring of a turn has its own line" {
  expect report(12, 3, [(180, 48), (84, 42), (84, 48)])
    == ["Clean", "100%", "0", "on time, 2° too far", "2 cm early, 2° short", "2 cm early, on line"]
  expect report(12, 4, [(180, 66)]) == ["Stuck", "57.9%", "6", "on time, on line", "missed"]
}

test "a press that's held from the start is too far from the ring to be judged" {
  expect report(1, 1, [(0, 2)])[3] == "missed"
}

test "in every house, the recorded presses finish every dry run clean, on time and on line" {
  set_time_limit(120s)
  basement = Basement(each(1..=last_house))
  route = basement.plan.route
  var rings = List<Pivot>()
  for turn in 1..=turn_count(basement.house) {
    var run = DryRun(basement, turn)
    var haul = Haul.partway(basement.plan, run.start)
    expect route.buttons[run.start..].find(:down) == 180
    while not run.is_over {
      run.step(edit haul, route.buttons[haul.ticks], basement.plan)
    }

    expect haul.is_within(run.goal) and dry_run_title(haul) == "Clean"
    expect run.marks().all(mark => mark_text(mark) == "on time, on line")
    expect 1 <= run.rings.size <= 3
    rings.extend(run.rings)
  }

  // Each ring that's chalked on the floor belongs to one turn.
  expect rings == route.pivots()
}
