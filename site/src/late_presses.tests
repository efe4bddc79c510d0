// A press that begins on the picture chooses nothing on a card or a pause that comes up under it.
import test_tabs { BrowserTab, becomes_true, css, wait }
import ./first_house { clean_haul, leaky_haul, turn_from_run_up }
import ./player {
  Grip, doing, haul_out, hull_and_leaks, let_go, middle_of, open_phone, take_hold, take_turns,
}

with test_tabs

// A card comes up 1.33 s after the prompt's last words.
fn wait_until_card_is_due(tab: BrowserTab, words: Str) {
  expect becomes_true(40s, () => doing(tab) == words)
  wait(1150ms)
}

// The card comes up while the finger is on the middle of the prompt.
fn touch_late(tab: BrowserTab, words: Str) {
  wait_until_card_is_due(tab, words)
  take_hold(tab, :finger, at: middle_of(tab.bounding_box(css(".prompt"))))
  wait(300ms)
  expect tab.is_visible(css(".sheet"))
  tab.finger_up()
  wait(1s)
}

test "a late touch leaves the inspection of a clean haul, and a fresh tap launches her" {
  set_time_limit(300s)
  tab = open_phone()
  (width, height) = each((375, 667), (320, 568), (360, 640), (375, 553))
  tab.resize(width, height)
  tab.tap("Start pushing")
  take_turns(tab, clean_haul)
  touch_late(tab, "Out!")
  expect tab.is_visible("Not a scratch") and hull_and_leaks(tab) == ["100%", "0"]
  tab.tap("Launch her")
  expect doing(tab) == "Sailing"
}

test "a late touch leaves a dry run's report" {
  set_time_limit(120s)
  tab = open_phone()
  tab.resize(375, 667)
  tab.tap("Dry run")
  tab.tap("Turn 1, Laundry")
  take_turns(tab, [turn_from_run_up])
  touch_late(tab, "Through!")
  expect tab.is_visible("Clean") and tab.is_visible("Ring 1: on time, on line")
}

test "a late touch leaves the inspection of a leaky haul, and the verdict when she sinks" {
  set_time_limit(300s)
  tab = open_phone()
  tab.resize(375, 667)
  tab.tap("Start pushing")
  take_turns(tab, leaky_haul)
  touch_late(tab, "Out!")
  expect tab.is_visible("Launch her") and hull_and_leaks(tab) == ["90.2%", "4"]
  tab.tap("Launch her")
  touch_late(tab, "Sunk")
  expect tab.is_visible("Gone to the bottom") and tab.count(css("dialog")) == 0
}

// All that can come up while the boat is moving.
type Arrival = pause | briefing | report | inspection | verdict

// Plays from a fresh page until the last moment before it.
fn approach(tab: BrowserTab, arrival: Arrival) {
  tab.visit("/")
  tab.set_frame_rate(10)
  match arrival {
    :pause => {
      tab.click("Start pushing")
      wait(7s)
    }
    :briefing => {
      tab.click("Watch it done")
      wait_until_card_is_due(tab, "It does fit!")
    }
    :report => {
      tab.click("Dry run")
      tab.click("Turn 1, Laundry")
      take_turns(tab, [turn_from_run_up])
      wait_until_card_is_due(tab, "Through!")
    }
    :inspection => {
      tab.click("Start pushing")
      take_turns(tab, leaky_haul)
      wait_until_card_is_due(tab, "Out!")
    }
    :verdict => {
      haul_out(tab, leaky_haul)
      tab.click("Launch her")
      wait_until_card_is_due(tab, "Sunk")
    }
  }
}

fn bring_up(tab: BrowserTab, arrival: Arrival) {
  if arrival == :pause { tab.press("p") }
  wait(300ms)
  expect tab.is_visible(css(".sheet, dialog"))
}

// This finds the controls in the page, so it covers any that are added later.
test "letting go changes nothing, whatever has come up under the press" {
  set_time_limit(600s)
  tab = open_phone()
  tab.resize(375, 667)
  arrival =
    each(Arrival.pause, Arrival.briefing, Arrival.report, Arrival.inspection, Arrival.verdict)
  approach(tab, arrival)
  bring_up(tab, arrival)
  controls = tab.bounding_boxes(css(":is(.sheet, dialog) :is(button, label)"))
  var spots = controls.map(box => middle_of(box))

  // A click outside the pause would close it.
  if arrival == :pause { spots.push((20.0, 20.0)) }

  var chosen = List<(Grip, (F64, F64))>()
  for grip in [Grip.mouse, Grip.finger] {
    for spot in spots {
      approach(tab, arrival)
      take_hold(tab, grip, at: spot)
      bring_up(tab, arrival)
      before = tab.screen()
      let_go(tab, grip)
      wait(100ms)
      if tab.screen() != before { chosen.push((grip, spot)) }
    }
  }

  expect chosen == []
}
