// A press that begins on the picture chooses nothing on a card or a pause that comes up under it.
import test_tabs { BrowserTab, becomes_true, css, wait }
import ./player { doing, figures, middle_of, open_phone, picture, take_turns }

with test_tabs

// The card comes up while the finger is on the middle of the prompt.
fn touch_late(tab: BrowserTab, words: Str) {
  expect becomes_true(40s, () => doing(tab) == words)
  wait(1150ms)
  (x, y) = middle_of(tab, css(".prompt"))
  tab.finger_down(picture, x, y)
  wait(300ms)
  expect tab.is_visible(css(".sheet"))
  tab.finger_up()
  wait(1s)
}

test "a late touch leaves the inspection of a clean haul, and a fresh tap launches her" {
  set_time_limit(300s)
  tab = open_phone()
  (width, height) = each((375, 667), (320, 568), (360, 640), (375, 553))
  tab.resize(width, height)
  tab.tap("Start pushing")
  take_turns(tab, [(5500ms, 2100ms), (5300ms, 2100ms)])
  touch_late(tab, "Out!")
  expect tab.is_visible("Not a scratch") and figures(tab)[..2] == ["100%", "0"]
  tab.tap("Launch her")
  expect doing(tab) == "Sailing"
}

test "a late touch leaves a dry run's report" {
  set_time_limit(120s)
  tab = open_phone()
  tab.resize(375, 667)
  tab.tap("Dry run")
  tab.tap("Turn 1, Laundry")
  take_turns(tab, [(3s, 2100ms)])
  touch_late(tab, "Through!")
  expect tab.is_visible("Clean") and tab.is_visible("Ring 1: on time, on line")
}

test "a late touch leaves the inspection of a leaky haul, and the verdict when she sinks" {
  set_time_limit(300s)
  tab = open_phone()
  tab.resize(375, 667)
  tab.tap("Start pushing")
  take_turns(tab, [(5500ms, 2100ms), (4900ms, 2100ms)])
  touch_late(tab, "Out!")
  expect tab.is_visible("Launch her") and figures(tab)[..2] == ["90.2%", "4"]
  tab.tap("Launch her")
  touch_late(tab, "Sunk")
  expect tab.is_visible("Gone to the bottom") and tab.count(css("dialog")) == 0
}
