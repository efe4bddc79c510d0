import test_tabs { becomes_true, css, wait }
import ./player { boat_on_plan, doing, figures, hold_space, open_game, start_pushing }

with test_tabs

test "leaving the tab pauses the game, but not the briefing" {
  tab = open_game()
  tab.hide()
  tab.show()
  tab.click("Start pushing")
  expect not tab.is_visible("Tea break")
  tab.hide()
  tab.show()
  expect tab.is_visible("Tea break")
  tab.click("Back to the workshop")
  expect tab.is_visible("Start pushing") and not tab.is_visible("Tea break")
}

test "the recorded route plays by itself, comes out unscratched, and earns nothing" {
  set_time_limit(300s)
  tab = open_game("/?house=3")
  tab.click("Watch it done")
  hold_space(tab, 1s)
  expect doing(tab) == "Button up" and boat_on_plan(tab) == (120, 0, 0)
  expect becomes_true(6s, () => doing(tab) == "Button down")
  expect becomes_true(60s, () => doing(tab) == "It does fit!")
  expect figures(tab) == ["100%", "0"] and tab.texts(css(".map p")) == ["Garden"]
  expect becomes_true(2s, () => tab.is_visible("Start pushing"))
  expect boat_on_plan(tab) == (0, 0, 0) and tab.stored(:local, "logbook") is none
}

test "taking over from the recording starts from the workshop" {
  tab = open_game()
  tab.click("Watch it done")
  wait(1s)
  tab.click("My turn")
  expect doing(tab) == "Pushing" and boat_on_plan(tab) == (0, 0, 0)
}

test "muting is remembered" {
  tab = start_pushing()
  tab.press("m")
  tab.reload()
  expect tab.attribute("Mute", "aria-pressed") == "true"
  tab.click("Mute")
  expect tab.attribute("Mute", "aria-pressed") == "false"
}

test "clicking and typing at random never breaks the page" {
  set_time_limit(300s)
  open_game().run_random_steps(30)
}
