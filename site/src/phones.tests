// The page on small phones, either way up.
import test_tabs { BoundingBox, BrowserTab, becomes_true, css, role, wait }
import ./first_house { Turn, at_half_pace, clean_haul, first_turn, leaky_haul, right_angle }
import ./player {
  choose_house, doing, figures, finish_dry_run, finish_haul, haul_out, hull_and_leaks, let_go,
  middle_of, modes, offers, open_game, open_phone, sail_home, take_hold, take_turns,
  tells_of_failed_save,
}
import ./rules/basement { Basement }
import ./rules/haul { Haul }
import ./rules/hull { Hull }

with test_tabs

const sizes = [(320, 568), (360, 640), (375, 553), (375, 667), (568, 320), (667, 375)]

// Expects the screen to fit both before and after a save fails. That's the save of muting, which
// can be made on any screen but a dialog. It then makes room in the storage again, and unmutes.
fn fail_a_save_and_expect_fit(tab: BrowserTab) {
  expect misfits(tab) == []
  tab.set_storage_full(true)
  tab.press("m")
  expect misfits(tab) == []
  must_tell = tab.is_visible(role(:region, "Before you start"))
    or tab.is_visible(role(:region, "The verdict"))
  expect tells_of_failed_save(tab) or not must_tell
  tab.set_storage_full(false)
  tab.press("m")
}

// What's wrong with the screen that's showing, at each size in turn.
fn misfits(tab: BrowserTab) -> List<Text> {
  sizes.flat_map(((width, height)) => {
    tab.resize(width, height)
    screen = BoundingBox { x: 0.0, y: 0.0, width: F64(width), height: F64(height) }
    faults_on(tab, screen).map(fault => "{width} by {height}: {fault}")
  })
}

// This goes by where things are in the page, so it covers any that are added later.
fn faults_on(tab: BrowserTab, screen: BoundingBox) -> List<Text> {
  var faults = List<Text>()
  if not are_laid_out(tab, "main > :is(section, p), .tools > *, body > :not(main)", screen) {
    faults.push("a part is covered or off the screen")
  }

  if tab.bounding_boxes(css("button, label")).any(button => button.height < 40.0) {
    faults.push("a button is too short")
  }

  if tab.overflows_horizontally(css("main > :is(section, p), .sheet > *, dialog, button, label")) {
    faults.push("some words spill out")
  }

  // A dialog is in front of any card.
  if tab.count(css("dialog")) > 0 {
    if not are_laid_out(tab, "dialog", screen) { faults.push("the dialog is off the screen") }
    faults.extend(faults_in_card(tab, "dialog"))
  } else if tab.count(css(".sheet")) > 0 {
    faults.extend(faults_in_card(tab, ".sheet"))
  }

  faults
}

fn faults_in_card(tab: BrowserTab, card: Str) -> List<Text> {
  var faults = List<Text>()
  area = tab.bounding_box(css(card))
  for parts in ["{card} > *", "{card} :is(h1, h2, p, li, dl > *, figcaption > *, button, label)"] {
    if not are_laid_out(tab, parts, area) { faults.push("the card hides some of {parts}") }
  }

  top = css("{card} > :first-child")
  before = tab.bounding_box(top)
  tab.scroll_by(css(card), 0.0, 100.0)
  if tab.bounding_box(top) != before { faults.push("the card scrolls") }
  faults
}

// Each part is wholly in the area, and none covers another.
fn are_laid_out(tab: BrowserTab, parts: Str, area: BoundingBox) -> Bool {
  boxes = tab.bounding_boxes(css(parts))
  boxes.all(box => holds(area, box) and boxes.count(other => other.overlaps(box)) == 1)
}

fn holds(outer: BoundingBox, inner: BoundingBox) -> Bool {
  outer.x <= inner.x
    and inner.x + inner.width <= outer.x + outer.width
    and outer.y <= inner.y
    and inner.y + inner.height <= outer.y + outer.height
}

test "the briefing shows all of its advice, its house and its buttons" {
  set_time_limit(120s)
  tab = open_phone()
  fail_a_save_and_expect_fit(tab)
  tab.visit("/?house=boat")
  fail_a_save_and_expect_fit(tab)

  // This has the longest name, and the longest sentence.
  tab.store(:local, "logbook", `{"latest_house":999}`)
  tab.visit("/?house=boat")
  fail_a_save_and_expect_fit(tab)
  expect tab.is_visible("There’s no such house, so here’s number 999.")
  expect tab.is_visible("999 Shipwright Lane") and tab.texts(css(".how-to li")).size == 3
}

test "the briefing fits a phone either way up, with nothing to scroll to" {
  tab = open_game()
  (width, height) = each((390, 780), (844, 390))
  tab.resize(width, height)
  (advice, buttons) = (tab.bounding_box(css(".how-to")), tab.bounding_box(css(".sheet > footer")))
  expect advice.y + advice.height <= buttons.y and buttons.y + buttons.height <= F64(height)
  expect not tab.overflows_horizontally(css(".sheet"))
}

test "while the boat moves, no button, gauge, map or prompt covers another" {
  set_time_limit(120s)
  tab = open_phone()
  tab.click("Watch it done")
  fail_a_save_and_expect_fit(tab)
  tab.click("My turn")
  fail_a_save_and_expect_fit(tab)
  tab.key_down("space")
  wait(200ms)
  fail_a_save_and_expect_fit(tab)
}

test "the inspection says how to steer and bail, and all of the verdict shows" {
  set_time_limit(300s)
  tab = open_phone()
  haul_out(tab, leaky_haul)
  fail_a_save_and_expect_fit(tab)
  expect figures(tab) == ["90.2%", "4", "Veers right"]
  expect tab.has_text(css(".sheet > p"), "let go to bail.")
  tab.click("Launch her")
  fail_a_save_and_expect_fit(tab)
  expect becomes_true(40s, () => tab.is_visible("Gone to the bottom"))
  fail_a_save_and_expect_fit(tab)
  expect figures(tab) == ["90.2%", "4", "37.0 s"]
}

test "the inspection has room for all ten breaches" {
  set_time_limit(300s)
  tab = open_phone()
  haul_out(tab, [(5100ms, 2000ms), (5500ms, 3800ms)])
  fail_a_save_and_expect_fit(tab)
  expect offers(tab, "Dry run turn").size == 1
  expect figures(tab)[1] == "10" and tab.texts(css("header p"))[0].split(',').list().size == 10
}

test "the verdict has room for the longest words and buttons of a boat that gets home" {
  set_time_limit(300s)
  turns = [first_turn, (5700ms, right_angle)]
  tab = open_phone()
  haul_out(tab, turns)
  tab.click("Launch her")
  _ = sail_home(tab, hull_after(turns))
  expect becomes_true(2s, () => tab.is_visible("On to number 2"))
  fail_a_save_and_expect_fit(tab)
  expect tab.has_text(css("header p"), "% full of pond, but she came in.")
}

test "eight turns, a dry run at half pace, its pause and a report of three rings all fit" {
  set_time_limit(300s)
  tab = open_phone()
  tab.visit("/?house=12")
  tab.click("Dry run")
  expect misfits(tab) == [] and tab.count(css(".turns button")) == 8
  tab.click(role(:switch, "Half pace"))
  tab.click("Turn 3, Coal hole")
  fail_a_save_and_expect_fit(tab)
  expect modes(tab) == ["Dry run: turn 3 of 8", "Half pace"]
  tab.click("Pause")
  expect misfits(tab) == []
  tab.click(role(:switch, "Half pace"))
  tab.click("Carry on")
  tab.press("r")
  expect finish_dry_run(tab, [(3s, 800ms), (1400ms, 700ms), (1400ms, 800ms)]).size == 6
  fail_a_save_and_expect_fit(tab)

  // These lines have the longest words, and two figures in each number.
  tab.click("Again")
  expect finish_dry_run(tab, [(2800ms, 1100ms), (1300ms, 1100ms), (1300ms, 1100ms)])[3]
    == "Ring 1: 24 cm early, 15° too far"
  fail_a_save_and_expect_fit(tab)
}

test "a haul's pause has room for the switch and the offer of a dry run" {
  set_time_limit(120s)
  tab = open_phone()
  tab.click("Start pushing")
  wait(7s)
  tab.click("Pause")
  expect misfits(tab) == [] and tab.is_visible("Dry run turn 1")
}

test "a haul's pause has room for backing up, with or without the offer of a dry run" {
  set_time_limit(120s)
  tab = open_phone()
  tab.click("Start pushing")
  take_turns(tab, [first_turn])
  wait(4s)
  tab.click("Pause")
  expect misfits(tab) == [] and tab.is_visible("Back up to turn 2")
  tab.click("Carry on")
  wait(3s)
  tab.click("Pause")
  expect misfits(tab) == []
  expect tab.is_visible("Back up to turn 2") and tab.is_visible("Dry run turn 2")
}

test "the verdict has room for the word about half pace" {
  set_time_limit(300s)
  tab = open_phone()
  tab.click("Dry run")
  tab.click(role(:switch, "Half pace"))
  tab.click("Close")
  haul_out(tab, at_half_pace(clean_haul))
  tab.click("Launch her")
  _ = sail_home(tab, Hull())
  expect becomes_true(2s, () => tab.is_visible("Half pace earns two stars at most."))
  fail_a_save_and_expect_fit(tab)
}

// What the prompt says while a finger is on it, at each size.
fn doings_under_finger(tab: BrowserTab) -> List<Text> {
  sizes.map(((width, height)) => {
    tab.resize(width, height)
    take_hold(tab, :finger, at: middle_of(tab.bounding_box(css(".prompt"))))
    wait(100ms)
    words = doing(tab)
    let_go(tab, :finger)
    wait(100ms)
    words
  })
}

test "the briefing says that a save failed, and that hides nothing there or while the boat moves" {
  set_time_limit(300s)
  tab = open_phone()
  tab.set_storage_full(true)
  choose_house(tab, 2)
  choose_house(tab, 1)
  expect tells_of_failed_save(tab) and misfits(tab) == []
  tab.click("Start pushing")
  expect misfits(tab) == []
  wait(600ms)
  expect doings_under_finger(tab) == List.filled(6, Text("Pivoting"))
  tab.press("r")
  finish_haul(tab, leaky_haul)
  expect misfits(tab) == [] and hull_and_leaks(tab) == ["90.2%", "4"]
  tab.click("Launch her")
  expect misfits(tab) == []
  expect doings_under_finger(tab) == List.filled(6, Text("Steering"))
}

test "the verdict says that its score wasn't saved, just when it wasn't" {
  set_time_limit(300s)
  is_full = each(true, false)
  tab = open_phone()
  tab.resize(375, 667)
  choose_house(tab, 2)
  choose_house(tab, 1)
  expect not tells_of_failed_save(tab)
  tab.set_storage_full(is_full)
  haul_out(tab, clean_haul)
  tab.click("Launch her")
  _ = sail_home(tab, Hull())
  expect becomes_true(2s, () => tab.is_visible("Worth every year"))
  expect tells_of_failed_save(tab) == is_full and tab.count(css(".awards .earned")) == 3
  expect misfits(tab) == []
}

// What `haul_out` leaves of the boat, by the rules alone.
fn hull_after(turns: [Turn]) -> Hull {
  plan = Basement(1).plan
  var haul = Haul(plan)
  for (push, hold) in turns {
    for _ in 0..push.ms() * 60 / 1000 { haul.step(:up, plan) }
    for _ in 0..hold.ms() * 60 / 1000 { haul.step(:down, plan) }
  }

  while not haul.is_out { haul.step(:up, plan) }
  haul.hull
}
