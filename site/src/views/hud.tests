// What the prompt and the gauges say while the boat moves.
import test_tabs { BrowserTab, becomes_true, css, open_blank_tab, wait }
import ../first_house { right_angle }
import ../player { doing, figures, hold_space, prompt, sail_home, start_pushing }
import ../screens { approach, arrive, go_to, open_at }
import ../rules/hull { Hull }

with test_tabs

test "a boat that nobody pivots loses its front half, and has six leaks" {
  tab = start_pushing()
  wait(11s)
  expect doing(tab) == "Stuck" and tab.texts(css(".map p")) == ["Laundry"]

  // What's left is the 1,162 cells of 1,802 that are up to 18 cm ahead of the mast.
  expect figures(tab) == ["64.4%", "6"]
  expect tab.count(css(".damage .leak")) == 6
}

// Both lines of the prompt, and then the hull and its leaks.
fn report_after(tab: BrowserTab, time: Duration) -> List<Text> {
  wait(time)
  tab.texts(css(".prompt > *")) + figures(tab)
}

test "a boat that slides along a wall isn't called stuck until it stops" {
  set_time_limit(120s)
  tab = start_pushing()
  wait(5500ms)
  hold_space(tab, 600ms)
  expect report_after(tab, 3s) == ["Pushing", "Hold to pivot", "78.0%", "4"]
  expect report_after(tab, 2s) == ["Sliding", "Hold to pivot", "65.0%", "6"]
  expect report_after(tab, 3s) == ["Sliding", "Hold to pivot", "57.3%", "7"]
  expect report_after(tab, 2s) == ["Stuck", "Hold to pivot", "56.4%", "7"]
  tab.key_down("space")
  wait(100ms)
  expect doing(tab) == "Pivoting"
}

test "a boat that meets a wall square on never slides" {
  set_time_limit(120s)
  tab = start_pushing()
  always(
    () => doing(tab) != "Sliding",
    () => {
      expect report_after(tab, 9s)[0] == "Pushing"
      expect report_after(tab, 2s) == ["Stuck", "Hold to pivot", "64.4%", "6"]
    },
  )
}

test "the prompt follows the recording's button" {
  set_time_limit(300s)
  tab = open_at(:watching)
  wait(1s)
  expect prompt(tab) == "Button up / The recorded route"
  wait(5s)
  expect prompt(tab) == "Button down / The recorded route"
  expect becomes_true(30s, () => prompt(tab) == "It does fit! / Now it’s your turn")
  expect tab.texts(css(".map p")) == ["Garden"]
}

test "the prompt says how a dry run ended" {
  set_time_limit(120s)
  tab = open_at(:dry_run)
  wait(3s)
  tab.key_down("space")
  wait(right_angle)
  expect prompt(tab) == "Pivoting / Let go to push"
  tab.key_up("space")
  expect becomes_true(30s, () => prompt(tab) == "Through! / End of the dry run")
  go_to(tab, :dry_run)
  expect becomes_true(30s, () => prompt(tab) == "Stuck / End of the dry run")
}

fn prompt_while_holding_space(tab: BrowserTab) -> Text {
  tab.key_down("space")
  wait(100ms)
  words = prompt(tab)
  tab.key_up("space")
  words
}

test "the prompt sees a whole boat out of the basement and home, with no word of bailing" {
  set_time_limit(300s)
  tab = open_blank_tab()
  approach(tab, :clean_inspection)
  expect prompt(tab) == "Out! / Daylight at last"
  arrive(tab, :clean_inspection)
  tab.click("Launch her")
  expect prompt(tab) == "Sailing / Hold to steer"
  expect prompt_while_holding_space(tab) == "Steering / Let go to sail on"
  tab.press("r")
  _ = sail_home(tab, Hull())
  expect prompt(tab) == "Home! / Put the kettle on"
}

test "the prompt tells a leaky boat to bail, until she sinks" {
  set_time_limit(300s)
  tab = open_at(:bailing)
  expect prompt(tab) == "Bailing / Hold to steer"
  expect prompt_while_holding_space(tab) == "Steering / Let go to bail"
  expect becomes_true(40s, () => prompt(tab) == "Sunk / It’s only waist deep")
}

// A page test can read a color only from the canvas, so this goes by the class that gives it.
fn is_bar_red(tab: BrowserTab) -> Bool { tab.is_visible(css(".water.high")) }

test "the water doesn't rise in a pause, where R and M do nothing, and its bar is red from 70%" {
  set_time_limit(300s)
  tab = open_at(:bailing)
  wait(10s)
  expect figures(tab)[2] == "27%"
  tab.click("Pause")
  wait(30s)
  tab.press("r")
  tab.press("m")
  expect tab.is_visible("Tea break") and figures(tab)[2] == "27%"
  tab.click("Carry on")
  expect tab.attribute("Mute", "aria-pressed") == "false"
  wait(15800ms)
  expect figures(tab)[2] == "69%" and not is_bar_red(tab)
  wait(200ms)
  expect figures(tab)[2] == "70%" and is_bar_red(tab)
  expect becomes_true(15s, () => tab.is_visible("Gone to the bottom"))
  expect figures(tab)[2] == "37.0 s"
}
