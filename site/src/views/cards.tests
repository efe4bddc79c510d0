import test_tabs { becomes_true, css, wait }
import ../player {
  boat_on_plan, choices, doing, figures, haul_out, hold_space, hull_and_leaks, open_game, sail_home,
  stuff_at,
}
import ../screens { open_at }
import ../rules/hull { Hull }

with test_tabs

test "two well-timed turns get the boat out unscratched, and sailing it home earns three stars" {
  set_time_limit(300s)
  tab = open_at(:clean_inspection)
  expect tab.is_visible("Not a scratch") and figures(tab) == ["100%", "0", "True"]
  tab.click("Launch her")
  expect doing(tab) == "Sailing" and figures(tab) == ["100%", "0", "0%"]

  // Another tab saves a score meanwhile, and neither is lost.
  tab.store(:local, "logbook", `{"best":[[221,{"stars":2,"thousandths_left":987}]]}`)
  voyage = sail_home(tab, Hull())
  expect becomes_true(2s, () => tab.is_visible("Worth every year"))
  expect figures(tab) == ["100%", "0", "{(F64(voyage.ticks) / 60.0).to_fixed(1)} s"]
  expect tab.count(css(".awards .earned")) == 3

  tab.click("On to number 2")
  expect tab.is_visible("2 Shipwright Lane") and tab.address() == "/?house=2"
  tab.reload()
  tab.click("Choose a house")
  expect tab.texts(css(".houses small"))[..2] == ["100%", "no score"]
  expect tab.count(css(".houses .earned")) == 3
  tab.visit("/?house=221")
  expect tab.attribute(css("figcaption .stars"), "aria-label") == "2 stars"
}

test "a reload keeps the scores, but not a boat that's been hauled out" {
  set_time_limit(300s)
  tab = open_at(:clean_inspection)
  tab.store(:local, "logbook", `{"best":[[1,{"stars":2,"thousandths_left":987}]]}`)
  tab.reload()
  expect tab.is_visible("Start pushing") and boat_on_plan(tab) == (0, 0, 0)
  expect tab.attribute(css("figcaption .stars"), "aria-label") == "2 stars"
}

test "an early turn opens four compartments, which are the four leaks on the pond" {
  set_time_limit(300s)

  // The boat is 52 cm off the line, so it loses the 175 cells that are over 40 cm to starboard.
  tab = open_at(:leaky_inspection)
  expect tab.is_visible(
    "Breached: starboard forward, starboard midships, starboard aft, starboard stern."
  )
  expect figures(tab) == ["90.2%", "4", "Veers right"]
  expect tab.attribute(css(".leak:last-child"), "transform") == "translate(-128 21)"
  expect tab.attribute(css(".lost"), "d")?.bytes.count(byte => byte == 'M') == 175
  expect (tab.attribute(css(".lost"), "d") else "").contains("M-16 52h4v4h-4Z")

  // Once the camera has settled, these are the two aft compartments.
  wait(1500ms)
  expect stuff_at(tab, 893.0, 427.0) == :water and stuff_at(tab, 893.0, 373.0) == :wood
  tab.click("Launch her")
  hold_space(tab, 4s)

  // Four leaks let in 72 drops a tick, and 1,627 cells float 97,620.
  expect doing(tab) == "Steering" and figures(tab) == ["90.2%", "4", "17%"]
  wait(200ms)
  expect doing(tab) == "Bailing"
  tab.press("r")
  expect figures(tab) == ["90.2%", "4", "0%"]

  // Nobody bails, so it sinks in the 1,356th tick. The key is still down when the card appears.
  tab.key_down("space")
  expect becomes_true(30s, () => tab.is_visible("Gone to the bottom"))
  tab.key_repeat("space")
  tab.key_up("space")
  expect figures(tab) == ["90.2%", "4", "22.6 s"] and tab.count(css(".awards .earned")) == 0
  expect not tab.is_visible("On to number 2")
  tab.click("Try the basement again")
  expect doing(tab) == "Pushing" and figures(tab) == ["100%", "0"]
}

test "R, P and Escape leave a card as it is, and a boat that has sunk can sail again" {
  set_time_limit(300s)
  tab = open_at(:leaky_inspection)
  for key in ["r", "p", "escape"] {
    tab.press(key)
    expect tab.is_visible("Launch her") and hull_and_leaks(tab) == ["90.2%", "4"]
    expect not tab.is_visible("Tea break")
  }

  tab.click("Launch her")
  expect becomes_true(40s, () => tab.is_visible("Gone to the bottom"))
  before = tab.screen()
  tab.press("r")
  expect tab.screen() == before
  tab.click("Sail again")
  expect doing(tab) == "Bailing" and figures(tab) == ["90.2%", "4", "0%"]
  tab.click("Pause")
  tab.click("Back to the workshop")
  tab.click("Choose a house")
  expect tab.texts(css(".houses small"))[0] == "90.2%"
  expect tab.attribute(css(".houses button:first-child .stars"), "aria-label") == "0 stars"
}

test "the last house can earn three stars, and its verdict offers no next house" {
  set_time_limit(600s)
  tab = open_game("/?house=999")
  haul_out(tab, [
    (5300ms, 800ms),
    (1400ms, 700ms),
    (1400ms, 800ms),
    (5300ms, 2100ms),
    (5500ms, 2100ms),
    (5300ms, 1100ms),
    (1400ms, 1100ms),
    (5000ms, 1100ms),
    (1400ms, 1100ms),
    (5000ms, 2100ms),
    (5800ms, 2100ms),
    (5000ms, 2100ms),
  ])
  expect figures(tab)[0] == "100%"
  tab.click("Launch her")
  _ = sail_home(tab, Hull())
  expect becomes_true(2s, () => tab.is_visible("Worth every year"))
  expect tab.count(css(".awards .earned")) == 3
  expect choices(tab) == ["Try the basement again", "Sail again", "Choose a house"]
}
