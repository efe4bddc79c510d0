// One Escape pauses a moving boat, whatever tip is showing.
import test_tabs { css, role, wait }
import ./first_house { after_pushing, first_turn, second_turn }
import ./player { figures, finish_haul, hull_and_leaks, picture, start_pushing, take_turns }
import ./screens { Screen, open_at }

with test_tabs

test "Escape pauses while the tip of a button that was clicked is showing" {
  set_time_limit(300s)
  tab = start_pushing()
  tab.click("Start again")
  tab.point_at(picture, 600.0, 300.0)
  take_turns(tab, [first_turn])
  wait(1s)
  expect tab.is_visible(role(:tooltip))
  tab.press("escape")
  expect tab.is_visible("Tea break")
  wait(10s)
  expect figures(tab) == ["100%", "0"]
  tab.click("Carry on")
  finish_haul(tab, after_pushing(1s, [second_turn]))
  expect hull_and_leaks(tab) == ["100%", "0"]
}

type Attention = mouse | focus

// This finds the buttons in the page, so it covers any that are added later.
test "one Escape pauses and one carries on, whichever button has the mouse or the focus" {
  set_time_limit(300s)
  screen = each(Screen.watching, Screen.dry_run, Screen.hauling, Screen.sailing)
  tab = open_at(screen)
  var ignored = List<(Text, Attention)>()
  for index in 1..=tab.count(css(".tools button")) {
    tool = css(".tools button:nth-child({index})")
    for attention in Attention.all {
      // A dry run would otherwise be over before the last button.
      if screen == :dry_run { tab.press("r") }
      match attention {
        :mouse => tab.hover(tool)
        :focus => {
          tab.point_at(picture, 600.0, 300.0)
          tab.press("tab")
          for _ in 0..4 {
            if not tab.is_focused(tool) { tab.press("tab") }
          }

          expect tab.is_focused(tool)
        }
      }

      wait(2s)
      expect tab.is_visible(role(:tooltip)) or tab.attribute(tool, "data-tip") is none
      tab.press("escape")
      if not tab.is_visible("Tea break") {
        ignored.push((tab.name_of(tool), attention))
        continue
      }

      wait(1s)
      tab.press("escape")
      expect not tab.is_visible("Tea break")
    }
  }

  expect ignored == []
}
