// One Escape pauses a moving boat, whatever tip is showing.
import test_tabs { becomes_true, role, wait }
import ./player { figures, picture, start_pushing, take_turns }

with test_tabs

test "Escape pauses while the tip of a button that was clicked is showing" {
  set_time_limit(300s)
  tab = start_pushing()
  tab.click("Start again")
  tab.point_at(picture, 600.0, 300.0)
  take_turns(tab, [(5500ms, 2100ms)])
  wait(1s)
  expect tab.is_visible(role(:tooltip))
  tab.press("escape")
  expect tab.is_visible("Tea break")
  wait(10s)
  expect figures(tab) == ["100%", "0"]
  tab.click("Carry on")
  take_turns(tab, [(4300ms, 2100ms)])
  expect becomes_true(30s, () => tab.is_visible("Launch her"))
  expect figures(tab)[..2] == ["100%", "0"]
}
