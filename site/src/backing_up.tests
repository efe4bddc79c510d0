// Backing up, by the pause's button and by the B key.
import test_tabs { BrowserTab, becomes_true, css, wait }
import ./first_house {
  after_pushing, clean_haul, first_turn, right_angle, second_turn, turn_from_run_up,
}
import ./player {
  Grip, boat_on_plan, doing, figures, finish_haul, hull_and_leaks, let_go, modes, offers, sail_home,
  start_dry_run, start_pushing, take_hold, take_turns,
}
import ./rules/hull { Hull }

with test_tabs

// Pauses, reads the offer, and carries on.
fn back_ups_in_pause(tab: BrowserTab) -> List<Text> {
  tab.press("p")
  found = offers(tab, "Back up")
  tab.click("Carry on")
  found
}

// The words on the screen, and the boat's place if there's a floor plan.
fn sight(tab: BrowserTab) -> (Text, (Int, Int, Int)?) {
  (tab.screen(), if tab.count(css(".floor-plan")) > 0 { boat_on_plan(tab) } else { none })
}

fn ignores_b(tab: BrowserTab) -> Bool {
  before = sight(tab)
  tab.press("b")
  sight(tab) == before
}

test "there's no backing up before the first turn's room, or once the boat is out" {
  set_time_limit(300s)
  tab = start_pushing()
  wait(1s)
  expect back_ups_in_pause(tab) == []
  wait(1s)
  expect ignores_b(tab)
  take_turns(tab, after_pushing(2s, clean_haul))
  expect becomes_true(30s, () => doing(tab) == "Out!")
  expect back_ups_in_pause(tab) == [] and ignores_b(tab)
  finish_haul(tab, [])
  expect hull_and_leaks(tab) == ["100%", "0"]
}

test "a haul that has backed up can earn three stars, which are saved" {
  set_time_limit(300s)
  tab = start_pushing()
  take_turns(tab, [(5500ms, 1s)])
  tab.press("p")
  tab.click("Back up to turn 1")
  expect boat_on_plan(tab) == (300, 0, 0) and modes(tab) == [] and tab.count(css("dialog")) == 0
  finish_haul(tab, [turn_from_run_up, second_turn])
  expect hull_and_leaks(tab) == ["100%", "0"]
  tab.click("Launch her")
  _ = sail_home(tab, Hull())
  expect becomes_true(2s, () => tab.is_visible("Worth every year"))
  expect tab.count(css(".awards .earned")) == 3
  expect tab.stored_keys(:local) == ["logbook"]
  expect tab.stored(:local, "logbook")
    == `{"best":[[1,{"stars":3,"thousandths_left":1000}]],"latest_house":1}`
}

test "the offer names the last room's turn, and twice running goes to the same place" {
  set_time_limit(300s)
  tab = start_pushing()
  take_turns(tab, [first_turn])
  wait(2500ms)
  expect tab.texts(css(".map p")) == ["Hall"] and back_ups_in_pause(tab) == ["Back up to turn 1"]
  wait(1500ms)
  tab.press("p")
  tab.click("Back up to turn 2")
  expect boat_on_plan(tab) == (660, -280, 270)
  wait(500ms)
  tab.press("b")
  expect boat_on_plan(tab) == (660, -280, 270)
  finish_haul(tab, [turn_from_run_up])
  expect hull_and_leaks(tab) == ["100%", "0"]
}

test "a turn that's taken again can scrape, and there's no backing up afterward" {
  set_time_limit(300s)
  tab = start_pushing()
  take_turns(tab, [first_turn])
  wait(4s)
  tab.press("b")
  finish_haul(tab, [(2600ms, right_angle)])
  expect hull_and_leaks(tab) == ["93.5%", "2"]
  expect tab.is_visible("Dry run turn 2") and offers(tab, "Back up") == [] and ignores_b(tab)
  tab.click("Launch her")
  wait(1s)
  expect ignores_b(tab) and back_ups_in_pause(tab) == []
}

test "a turn of two rings is taken again from before the first" {
  set_time_limit(300s)
  tab = start_pushing("/?house=2")
  take_turns(tab, [(5200ms, 800ms)])
  wait(1s)
  tab.press("b")
  expect boat_on_plan(tab) == (260, 0, 0)
  take_turns(tab, [(3s, 800ms), (2400ms, 800ms)])
  wait(4500ms)
  expect back_ups_in_pause(tab) == ["Back up to turn 2"]
  tab.press("b")
  finish_haul(tab, [turn_from_run_up, (5700ms, right_angle)])
  expect hull_and_leaks(tab) == ["100%", "0"]
}

test "a button that's held begins a new pivot, and starting again goes to the workshop" {
  set_time_limit(120s)
  tab = start_pushing()
  grip = each(Grip.key, Grip.mouse, Grip.finger)
  wait(5500ms)
  take_hold(tab, grip)
  wait(1s)
  tab.press("b")
  wait(100ms)
  let_go(tab, grip)

  // The plan rounds 358.5°, and the old pivot would have gone on to 355.5°.
  expect boat_on_plan(tab) == (300, 0, 359)
  tab.press("r")
  expect boat_on_plan(tab) == (0, 0, 0) and back_ups_in_pause(tab) == []
}

test "there's no backing up in a dry run, or while watching" {
  set_time_limit(120s)
  tab = start_dry_run("Turn 1, Laundry")
  wait(3s)
  expect ignores_b(tab) and back_ups_in_pause(tab) == []
  tab.press("p")
  tab.click("Back to the workshop")
  expect ignores_b(tab)
  tab.click("Watch it done")
  wait(5s)
  expect ignores_b(tab) and back_ups_in_pause(tab) == []
}

test "backing up mends no scratch, and the turn that lost it is still offered" {
  set_time_limit(300s)
  tab = start_pushing()
  wait(11s)
  expect doing(tab) == "Stuck" and figures(tab) == ["64.4%", "6"]
  tab.press("b")
  expect doing(tab) == "Pushing" and figures(tab) == ["64.4%", "6"]
  finish_haul(tab, [turn_from_run_up, second_turn])
  expect hull_and_leaks(tab) == ["64.4%", "6"]
  expect tab.is_visible("Dry run turn 1")
}
