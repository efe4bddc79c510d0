import test_tabs { BrowserTab, css, wait }
import ../first_house { clean_haul, leaky_haul, turn_from_run_up }
import ../player {
  Grip, boat_on_plan, doing, hull_and_leaks, let_go, middle_of, open_phone, picture, start_pushing,
  take_hold, take_turns,
}
import ../screens { Screen, approach, arrive, go_to, wait_until_card_is_due }

with test_tabs

test "a touch that's interrupted lets go" {
  tab = start_pushing()
  tab.finger_down(picture, 600.0, 300.0)
  wait(200ms)
  expect doing(tab) == "Pivoting"
  tab.cancel_touch()
  wait(200ms)
  expect doing(tab) == "Pushing"
}

test "a right click doesn't pivot, and one finger can take over a pivot from another" {
  tab = start_pushing()
  wait(1s)
  tab.right_click(picture)
  wait(1s)
  expect boat_on_plan(tab) == (240, 0, 0)
  tab.finger_down(picture, 600.0, 300.0)
  wait(500ms)
  tab.finger_down(picture, 700.0, 300.0, finger: 2)
  tab.finger_up()
  wait(600ms)
  expect doing(tab) == "Pivoting" and boat_on_plan(tab) == (240, 0, 315)
  tab.finger_up(finger: 2)
  wait(100ms)
  expect doing(tab) == "Pushing"
}

// The card comes up while the finger is on the middle of the prompt, and mustn't take its click.
fn touch_late(tab: BrowserTab, words: Str) {
  wait_until_card_is_due(tab, words)
  take_hold(tab, :finger, at: middle_of(tab.bounding_box(css(".prompt"))))
  wait(300ms)
  expect tab.is_visible(css(".sheet"))
  tab.finger_up()
  wait(1s)
}

test "a late touch leaves the inspection of a clean haul, and a fresh tap launches her" {
  set_time_limit(300s)
  tab = open_phone()
  (width, height) = each((375, 667), (320, 568), (360, 640), (375, 553))
  tab.resize(width, height)
  tab.tap("Start pushing")
  take_turns(tab, clean_haul)
  touch_late(tab, "Out!")
  expect tab.is_visible("Not a scratch") and hull_and_leaks(tab) == ["100%", "0"]
  tab.tap("Launch her")
  expect doing(tab) == "Sailing"
}

test "a late touch leaves a dry run's report" {
  set_time_limit(120s)
  tab = open_phone()
  tab.resize(375, 667)
  tab.tap("Dry run")
  tab.tap("Turn 1, Laundry")
  take_turns(tab, [turn_from_run_up])
  touch_late(tab, "Through!")
  expect tab.is_visible("Clean") and tab.is_visible("Ring 1: on time, on line")
}

test "a late touch leaves the inspection of a leaky haul, and the verdict when she sinks" {
  set_time_limit(300s)
  tab = open_phone()
  tab.resize(375, 667)
  tab.tap("Start pushing")
  take_turns(tab, leaky_haul)
  touch_late(tab, "Out!")
  expect tab.is_visible("Launch her") and hull_and_leaks(tab) == ["90.2%", "4"]
  tab.tap("Launch her")
  touch_late(tab, "Sunk")
  expect tab.is_visible("Gone to the bottom") and tab.count(css("dialog")) == 0
}

// This finds the controls in the page, so it covers any that are added later.
test "letting go changes nothing, whatever has come up under the press" {
  set_time_limit(600s)
  tab = open_phone()
  tab.resize(375, 667)

  // These are all that can come up while the boat is moving.
  screen = each(
    Screen.pause, Screen.briefing_after_watching, Screen.report, Screen.leaky_inspection,
    Screen.sunk_verdict,
  )
  go_to(tab, screen)
  controls = tab.bounding_boxes(css(":is(.sheet, dialog) :is(button, label)"))
  var spots = controls.map(box => middle_of(box))

  // A click outside the pause would close it.
  if screen == :pause { spots.push((20.0, 20.0)) }

  var chosen = List<(Grip, (F64, F64))>()
  for grip in [Grip.mouse, Grip.finger] {
    for spot in spots {
      approach(tab, screen)
      take_hold(tab, grip, at: spot)
      arrive(tab, screen)
      before = tab.screen()
      let_go(tab, grip)
      wait(100ms)
      if tab.screen() != before { chosen.push((grip, spot)) }
    }
  }

  expect chosen == []
}
