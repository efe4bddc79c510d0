// The second click on a button that sets the boat off doesn't pivot it.
import test_tabs { BrowserTab, css, role, wait }
import ../player {
  Grip, boat_on_plan, doing, hold_space, let_go, middle_of, open_game, open_phone, start_pushing,
  take_hold,
}
import ../screens { Screen, go_to }

with test_tabs

// Returns the spot where the button was.
fn click_or_tap(tab: BrowserTab, grip: Grip, label: Str) -> (F64, F64) {
  spot = middle_of(tab.bounding_box(label))
  if grip == :finger { tab.tap(label) } else { tab.click(label) }
  spot
}

fn press_briefly(tab: BrowserTab, grip: Grip, spot: (F64, F64)) {
  take_hold(tab, grip, at: spot)
  wait(100ms)
  let_go(tab, grip)
}

// This takes 0.3 s.
fn double_click(tab: BrowserTab, grip: Grip, label: Str) {
  spot = click_or_tap(tab, grip, label)
  wait(200ms)
  press_briefly(tab, grip, spot)
}

test "two clicks or taps start a haul, back up or start a dry run just as one does" {
  set_time_limit(120s)
  grip = each(Grip.mouse, Grip.finger)
  tab = open_game()
  double_click(tab, grip, "Start pushing")
  wait(5200ms)
  expect boat_on_plan(tab) == (660, 0, 0)
  hold_space(tab, 1s)
  tab.press("p")
  double_click(tab, grip, "Back up to turn 1")
  wait(2700ms)
  expect boat_on_plan(tab) == (660, 0, 0)
  tab.press("p")
  tab.click("Back to the workshop")
  tab.click("Dry run")
  double_click(tab, grip, "Turn 1, Laundry")
  wait(2700ms)
  expect boat_on_plan(tab) == (660, 0, 0)
}

// The plan rounds 358.5°, which is where a press of 0.1 s leaves the bow.
const tapped = 359

test "a press counts if it's later, or somewhere else, or Space" {
  tab = open_game()
  spot = click_or_tap(tab, :mouse, "Start pushing")
  (delay, grip, place) =
    each((600ms, Grip.mouse, spot), (200ms, Grip.mouse, (1100.0, 400.0)), (200ms, Grip.key, spot))
  wait(delay)
  press_briefly(tab, grip, place)
  expect boat_on_plan(tab).2 == tapped
}

test "a press counts straight after carrying on" {
  tab = start_pushing()
  wait(1s)
  tab.press("p")
  double_click(tab, :mouse, "Carry on")
  expect boat_on_plan(tab).2 == tapped
}

test "it goes by when and where the press begins, at either pace and however long it's held" {
  set_time_limit(300s)
  tab = open_game()
  if each(false, true) {
    tab.click("Dry run")
    tab.click(role(:switch, "Half pace"))
    tab.click("Close")
  }

  box = tab.bounding_box("Start pushing")
  (left, right, top, bottom) = (box.x, box.x + box.width, box.y, box.y + box.height)
  (x, y) = middle_of(box)
  var wrong = List<(Duration, (F64, F64), Grip)>()
  for (delay, spot, expected) in [
    (0ms, (x, y), "Pushing"),
    (490ms, (x, y), "Pushing"),
    (510ms, (x, y), "Pivoting"),
    (200ms, (left + 2.0, top + 2.0), "Pushing"),
    (200ms, (right - 2.0, bottom - 2.0), "Pushing"),
    (200ms, (left - 2.0, y), "Pivoting"),
    (200ms, (right + 2.0, y), "Pivoting"),
    (200ms, (x, top - 2.0), "Pivoting"),
    (200ms, (x, bottom + 2.0), "Pivoting"),
  ] {
    for grip in [Grip.mouse, Grip.finger, Grip.key] {
      // A key can choose the button too, and the press is then the mouse's.
      if grip == :key {
        tab.press_in("Start pushing", "enter")
      } else {
        _ = click_or_tap(tab, grip, "Start pushing")
      }

      pointer = if grip == :key { Grip.mouse } else { grip }
      wait(delay)
      take_hold(tab, pointer, at: spot)
      wait(700ms)
      if doing(tab) != expected { wrong.push((delay, spot, grip)) }
      let_go(tab, pointer)
      tab.press("p")
      tab.click("Back to the workshop")
    }
  }

  expect wrong == []
}

test "a press after carrying on counts, even within half a second of the start" {
  tab = open_game()
  spot = click_or_tap(tab, :mouse, "Start pushing")
  tab.press("p")
  tab.click("Carry on")
  wait(200ms)
  press_briefly(tab, :mouse, spot)
  expect boat_on_plan(tab).2 == tapped
}

test "a press counts straight after R or B, even where the start's button was" {
  set_time_limit(120s)
  tab = open_game()
  spot = click_or_tap(tab, :mouse, "Start pushing")
  wait(1s)
  tab.press("r")
  wait(200ms)
  press_briefly(tab, :mouse, spot)
  expect boat_on_plan(tab) == (24, 0, tapped)
  tab.press("r")
  wait(5s)
  tab.press("b")
  wait(200ms)
  press_briefly(tab, :mouse, spot)
  expect boat_on_plan(tab) == (324, 0, tapped)
}

// Each screen has the buttons that leave a boat moving, and what a second press then makes of it.
const second_presses: List<(Screen, Text)> = [
  (:briefing, "Start pushing: Pushing; Watch it done: Button up"),
  (:turn_list, "Turn 1, Laundry: Pushing; Turn 2, Boiler room: Pushing"),
  (:watching, "My turn: Pushing; Mute: Button up"),
  (:hauling, "Start again: Pushing; Mute: Pushing"),
  (:pause, "Dry run turn 1: Pushing; Back up to turn 1: Pushing; Carry on: Pivoting"),
  (:report, "Again: Pushing; Next turn: Pushing"),
  (
    :leaky_inspection,
    "Launch her: Steering; Try the basement again: Pushing; Dry run turn 2: Pushing",
  ),
  (:bailing, "Start again: Bailing; Mute: Bailing"),
  (:sunk_verdict, "Try the basement again: Pushing; Sail again: Steering"),
  (:home_verdict, "Try the basement again: Pushing"),
]

// This finds the buttons in the page, so one that's added later has to be given its outcome.
test "a second press is ignored after just the buttons that start a haul or a dry run, or back up" {
  set_time_limit(600s)
  (screen, expected) = second_presses[each(0..second_presses.size)]
  tab = open_phone()
  tab.resize(375, 667)
  go_to(tab, screen)
  front = ["dialog", ".sheet", ".tools"].first_where(part => tab.is_visible(css(part)))
    else panic("there are no buttons")
  labels = tab.texts(css("{front} button"))
  var outcomes = List<Text>()
  for index, text in labels {
    if index > 0 { go_to(tab, screen) }

    // This outlasts the half second that "Start pushing" began.
    if screen == :hauling { wait(1s) }
    label = if text.is_empty() {
      tab.name_of(css(".tools > :nth-child({index + 1})"))
    } else {
      text
    }

    box = tab.bounding_box(label)
    tab.click(label)
    wait(200ms)
    if tab.is_visible(css(".sheet, dialog")) { continue }

    // This is near the button's left end, since another takes the place of most of "My turn".
    tab.point_at(css("main"), box.x + 4.0, middle_of(box).1)
    tab.pointer_down()
    wait(200ms)
    outcomes.push("{label}: {doing(tab)}")
    tab.pointer_up()
  }

  expect outcomes.join("; ") == expected
}
