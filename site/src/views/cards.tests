import test_tabs { css, wait }
import ../player { doing, figures, haul_out_of_first_house, hold_space }

with test_tabs

test "two well-timed turns get the boat out unscratched, and it stays dry on the pond" {
  set_time_limit(120s)
  tab = haul_out_of_first_house()
  expect tab.is_visible("Not a scratch") and figures(tab) == ["100%", "0", "True"]
  tab.click("Launch her")
  wait(3s)
  expect doing(tab) == "Sailing" and figures(tab) == ["100%", "0", "0%"]
  expect tab.is_visible("Make for buoy 1 of 3")
  wait(3s)
  expect tab.is_visible("Make for buoy 2 of 3")
}

test "an early turn opens four compartments, which are the four leaks on the pond" {
  set_time_limit(120s)

  // The boat is 52 cm off the line, so it loses the 175 cells that are over 40 cm to starboard.
  tab = haul_out_of_first_house(second_turn_after: 4900ms)
  expect tab.is_visible(
    "Breached: starboard forward, starboard midships, starboard aft, starboard stern."
  )
  expect figures(tab) == ["90.2%", "4", "Veers right"]
  expect tab.attribute(css(".leak:last-child"), "transform") == "translate(-128 21)"
  expect tab.attribute(css(".lost"), "d")?.bytes.count(byte => byte == 'M') == 175
  tab.click("Launch her")
  hold_space(tab, 4s)

  // Four leaks let in 72 drops a tick, and 1,627 cells float 97,620.
  expect doing(tab) == "Steering" and figures(tab) == ["90.2%", "4", "17%"]
  wait(200ms)
  expect doing(tab) == "Bailing"
  tab.press("r")
  expect figures(tab) == ["90.2%", "4", "0%"]
}
