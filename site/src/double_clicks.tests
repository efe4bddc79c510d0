// The second click on a button that sets the boat off doesn't pivot it.
import test_tabs { BrowserTab, wait }
import ./player {
  Grip, boat_on_plan, hold_space, let_go, middle_of, open_game, start_pushing, take_hold,
}

with test_tabs

// Chooses a button, and returns the spot where it was.
fn choose(tab: BrowserTab, grip: Grip, label: Str) -> (F64, F64) {
  spot = middle_of(tab.bounding_box(label))
  if grip == :finger { tab.tap(label) } else { tab.click(label) }
  spot
}

fn press_briefly(tab: BrowserTab, grip: Grip, spot: (F64, F64)) {
  take_hold(tab, grip, at: spot)
  wait(100ms)
  let_go(tab, grip)
}

// This takes 0.3 s.
fn choose_twice(tab: BrowserTab, grip: Grip, label: Str) {
  spot = choose(tab, grip, label)
  wait(200ms)
  press_briefly(tab, grip, spot)
}

test "two clicks or taps start a haul, back up or start a dry run just as one does" {
  set_time_limit(120s)
  grip = each(Grip.mouse, Grip.finger)
  tab = open_game()
  choose_twice(tab, grip, "Start pushing")
  wait(5200ms)
  expect boat_on_plan(tab) == (660, 0, 0)
  hold_space(tab, 1s)
  tab.press("p")
  choose_twice(tab, grip, "Back up to turn 1")
  wait(2700ms)
  expect boat_on_plan(tab) == (660, 0, 0)
  tab.press("p")
  tab.click("Back to the workshop")
  tab.click("Dry run")
  choose_twice(tab, grip, "Turn 1, Laundry")
  wait(2700ms)
  expect boat_on_plan(tab) == (660, 0, 0)
}

// The plan rounds 358.5°, which is where a press of 0.1 s leaves the bow.
const tapped = 359

test "a press counts if it's later, or somewhere else, or Space" {
  tab = open_game()
  spot = choose(tab, :mouse, "Start pushing")
  (delay, grip, place) =
    each((600ms, Grip.mouse, spot), (200ms, Grip.mouse, (1100.0, 400.0)), (200ms, Grip.key, spot))
  wait(delay)
  press_briefly(tab, grip, place)
  expect boat_on_plan(tab).2 == tapped
}

test "a press counts straight after carrying on" {
  tab = start_pushing()
  wait(1s)
  tab.press("p")
  choose_twice(tab, :mouse, "Carry on")
  expect boat_on_plan(tab).2 == tapped
}
