import ./geometry { cm }
import ./house { last_house }
import ./samples { good_helm }

// The player makes the same presses as the recording.
fn hauled_out(house: House) -> Play {
  var play = Play(house)
  play.restart(:hauling)
  for button in copy play.basement.plan.route.buttons { expect play.tick(button, :full) is none }
  for _ in 0..80 { expect play.tick(:up, :full) is none }
  play
}

fn sail_to_the_end(edit play: Play) -> List<Award> {
  var awards = List<Award>()
  while play.phase == :sailing {
    if play.tick(play.voyage.map(good_helm) else :up, :full) is some(award) { awards.push(award) }
  }

  awards
}

test "each voyage earns one award, for its own house" {
  var play = hauled_out(2)
  expect play.phase == :inspecting
  for _ in 0..2 {
    expect play.launch()
    expect sail_to_the_end(edit play)
      == [Award { house: 2, score: Score { stars: 3, thousandths_left: 1000 } }]
    expect play.phase == :finished and play.tick(:down, :full) is none
  }
}

test "watching ignores the button, gets out whole, and goes back to the briefing with no award" {
  var play = Play(each(1, 12, 999))
  play.restart(:watching)
  while not play.haul.is_out { expect play.tick(:down, :full) is none }
  expect play.haul.hull.is_unscratched() and not play.launch()
  for _ in 0..80 {
    expect play.phase == :watching and play.tick(:down, :full) is none
  }

  expect play == Play(play.basement.house)
}

test "a boat can't be launched from the basement" {
  var play = Play(1)
  expect not play.launch()
  play.restart(:hauling)
  _ = play.tick(:up, :full)
  expect not play.launch() and play.voyage is none
}

test "a dry run that reaches the garden earns nothing, and its boat can't be launched" {
  var play = Play(1)
  play.start_dry_run(2)
  for button in List.filled(180, Button.up)
      + List.filled(126, Button.down)
      + List.filled(500, Button.up) {
    expect play.tick(button, :full) is none and not play.launch()
  }

  expect play.haul.is_out and play.phase == :reporting
  play.restart(:briefing)
  expect play == Play(1)
}

test "a dry run abandons a boat that was hauled out" {
  var play = hauled_out(1)
  play.start_dry_run(1)
  expect not play.haul.is_out and not play.launch()
}

// Each turn is a number of ticks to push and then to hold.
fn take_turns(edit play: Play, turns: [(Int, Int)]) {
  for (push, hold) in turns {
    for _ in 0..push { _ = play.tick(:up, :full) }
    for _ in 0..hold { _ = play.tick(:down, :full) }
  }
}

test "each haul counts its own losses, and a voyage or a dry run has no turn to offer" {
  var play = Play(1)
  play.restart(:hauling)
  take_turns(edit play, [(330, 126), (294, 126), (900, 0)])
  expect play.losses.cells == [0, 175] and play.worst_turn() == 2
  expect play.launch() and play.worst_turn() is none
  play.restart(:hauling)
  expect play.worst_turn() is none
  take_turns(edit play, [(306, 126), (318, 126), (900, 0)])
  expect play.losses.cells == [1026, 398] and play.worst_turn() == 1
  play.start_dry_run(1)
  take_turns(edit play, [(300, 0)])
  expect not play.haul.hull.is_unscratched() and play.worst_turn() is none
}

test "one tick of hauling at half pace costs the third star on every voyage, until a new haul" {
  var play = Play(1)
  play.restart(:hauling)
  _ = play.tick(:up, :half)
  take_turns(edit play, [(329, 126), (318, 126), (900, 0)])
  for _ in 0..2 {
    expect play.launch() and play.pace(:half) == :full
    expect sail_to_the_end(edit play)[0].score == Score { stars: 2, thousandths_left: 1000 }
  }

  play.restart(:hauling)
  expect play.hauled_at == :full
}

test "half pace costs nothing once the boat is out" {
  var play = Play(1)
  play.restart(:hauling)
  take_turns(edit play, [(330, 126), (318, 126)])
  while not play.haul.is_out { _ = play.tick(:up, :full) }
  while play.phase == :hauling { _ = play.tick(:up, :half) }
  expect play.launch() and sail_to_the_end(edit play)[0].score.stars == 3
}

test "backing up frees a stuck boat, but keeps its losses and its half pace" {
  var play = Play(1)
  play.restart(:hauling)
  _ = play.tick(:up, :half)
  take_turns(edit play, [(660, 0)])
  expect play.haul.headway == :stuck and play.turn_to_back_up_to() == 1
  hull = copy play.haul.hull
  expect play.back_up() and play.haul.headway == :free and play.haul.carry.pose.x == 300 * cm
  take_turns(edit play, [(180, 126), (318, 126), (900, 0)])
  expect play.phase == :inspecting and play.haul.hull == hull and hull.thousandths_left() == 644
  expect play.losses.cells == [640, 0] and play.worst_turn() == 1 and play.hauled_at == :half
}

test "a boat that backs up in the middle of a scrape sets off at full speed" {
  var play = Play(1)
  play.restart(:hauling)
  while play.haul.strain == 0 { _ = play.tick(:up, :full) }
  expect play.back_up()
  take_turns(edit play, [(180, 0)])
  expect play.haul.carry.pose.x == 660 * cm
}

fn refuses_to_back_up(play: Play) -> Bool {
  var tried = play
  play.turn_to_back_up_to() is none and not tried.back_up() and tried == play
}

test "only a real haul backs up, from its first turn's room until it's out" {
  var play = Play(1)
  expect refuses_to_back_up(play)
  play.restart(:hauling)

  // The first room begins 454.4 cm from the start.
  take_turns(edit play, [(227, 0)])
  expect refuses_to_back_up(play)
  take_turns(edit play, [(1, 0)])
  expect play.turn_to_back_up_to() == 1
  take_turns(edit play, [(102, 126), (318, 126)])
  while not play.haul.is_out {
    expect play.turn_to_back_up_to() == 2
    _ = play.tick(:up, :full)
  }

  expect play.phase == :hauling and refuses_to_back_up(play)
  take_turns(edit play, [(80, 0)])
  expect play.phase == :inspecting and refuses_to_back_up(play)
  expect play.launch() and refuses_to_back_up(play)
  play.restart(:hauling)
  expect refuses_to_back_up(play)
  play.start_dry_run(1)
  take_turns(edit play, [(180, 0)])
  expect refuses_to_back_up(play)
  play.restart(:watching)
  take_turns(edit play, [(300, 0)])
  expect refuses_to_back_up(play)
}

test "in every house, a boat backs up to the hall that it came by, and stays with that turn" {
  set_time_limit(120s)
  var play = Play(each(1..=last_house))
  basement = copy play.basement
  play.restart(:hauling)
  for index, turn in basement.turns {
    play.haul = Haul.partway(basement.plan, turn.from)
    _ = play.tick(:down, :full)
    expect play.turn_to_back_up_to() == index + 1 and play.back_up()
    carry = play.haul.carry
    expect carry == basement.plan.route.carries[turn.from - 180]
    expect carry.swing is none and not play.haul.is_out
    expect basement.rooms[2 * index + 1].area.has(carry.pose.mast())
    expect not basement.room_of(index + 1).area.has(carry.pose.mast())

    // It's clear of the last turn's room too, so the second time is the same.
    _ = play.tick(:down, :full)
    expect play.back_up() and play.haul.carry == carry
  }
}

test "a scraped boat that has backed up gets out by the recorded presses, and loses no more" {
  set_time_limit(120s)
  var play = Play(each(1, 2, 12, 999))
  basement = copy play.basement
  buttons = basement.plan.route.buttons
  for turn in basement.turns {
    play.restart(:hauling)
    play.haul = Haul.partway(basement.plan, turn.from)
    while play.haul.hull.is_unscratched() { _ = play.tick(:up, :full) }
    hull = copy play.haul.hull
    expect play.back_up()
    rehearsed = play.haul.rehearse_from(basement.plan, turn.from - 180)
    for button in buttons[turn.from - 180..] { _ = play.tick(button, :full) }
    expect play.haul.is_out and play.haul.hull == hull and play.haul == rehearsed
  }
}

test "a press that's held through backing up starts its pivot gently, as a new one does" {
  var play = Play(1)
  play.restart(:hauling)
  take_turns(edit play, [(330, 60)])
  expect play.back_up()
  take_turns(edit play, [(0, 6)])

  // That's 1.5° north of east.
  expect play.haul.carry.pose.heading.angle == 1434 and play.haul.carry.pose.x == 300 * cm
}
