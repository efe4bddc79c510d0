import test_tabs { becomes_true, css, role, wait }
import ../first_house { after_pushing, first_turn, second_turn, turn_from_run_up }
import ../player {
  Grip, boat_on_plan, doing, figures, finish_dry_run, finish_haul, hold_space, hull_and_leaks,
  let_go, open_game, picture, start_dry_run, start_pushing, take_hold, take_turns,
}
import ../screens { Screen, open_at }

with test_tabs

test "nothing moves until the start, which Space can give without pivoting" {
  tab = open_game()
  wait(1s)
  expect boat_on_plan(tab) == (0, 0, 0)
  tab.press("space")
  wait(2s)
  (x, y, angle) = boat_on_plan(tab)
  expect 216 <= x <= 240 and y == 0 and angle == 0
  expect doing(tab) == "Pushing" and figures(tab) == ["100%", "0"]
}

test "starting again gives a whole boat, and Space then pivots it and doesn't press the toolbar" {
  tab = start_pushing()
  wait(7s)
  expect figures(tab) != ["100%", "0"]
  tab.click("Start again")
  expect figures(tab) == ["100%", "0"] and boat_on_plan(tab) == (0, 0, 0)
  wait(500ms)
  hold_space(tab, 1100ms)
  expect boat_on_plan(tab) == (60, 0, 315)
}

test "Space carries on, after a player has left the tab in the middle of a pivot" {
  tab = start_pushing()
  tab.point_at(picture, 1100.0, 400.0)
  tab.pointer_down()
  wait(300ms)

  // The mouse is let go over another window, so this one never hears of it.
  tab.hide()
  tab.show()
  tab.press("space")
  wait(300ms)
  expect not tab.is_visible("Tea break") and doing(tab) == "Pushing"
}

test "one press of Space ends a pause, whatever was holding the button when it began" {
  set_time_limit(120s)
  tab = start_pushing()
  var ignored = List<(Grip, Bool)>()
  for grip in Grip.all {
    for is_away in [false, true] {
      take_hold(tab, grip)
      wait(200ms)
      if is_away {
        tab.hide()
        tab.show()
      } else {
        tab.press("p")
      }

      // Space has to come up before it can be pressed, and that mustn't end the pause.
      if grip == :key { let_go(tab, grip) }
      expect tab.is_visible("Tea break")
      tab.press("space")
      if tab.is_visible("Tea break") {
        ignored.push((grip, is_away))
        tab.press("escape")
      }

      if grip != :key { let_go(tab, grip) }
    }
  }

  expect ignored == []
}

test "a press for the next ring, just as the run ends, doesn't skip the report" {
  set_time_limit(120s)
  tab = start_dry_run("Turn 1, Laundry")
  take_turns(tab, [turn_from_run_up])
  expect becomes_true(10s, () => doing(tab) == "Through!")
  hold_space(tab, 2s)
  expect tab.is_visible("Clean") and tab.is_focused("Again")
}

test "Escape pauses the game even if it's held until it repeats" {
  tab = start_pushing()
  tab.key_down("escape")
  wait(500ms)
  tab.key_repeat("escape")
  tab.key_up("escape")
  wait(1s)
  expect tab.is_visible("Tea break") and boat_on_plan(tab) == (0, 0, 0)
}

test "a key that's held does nothing more when it repeats, in play or in a pause" {
  set_time_limit(120s)
  tab = start_pushing()
  keys = commands.map(command => Text(command.keys)) + ["escape", "enter", "space"]
  var repeated = List<(Text, Bool)>()
  for key in keys {
    for starts_paused in [false, true] {
      if tab.is_visible("Tea break") != starts_paused { tab.press("escape") }
      tab.key_down(key)
      wait(200ms)
      before = (tab.screen(), boat_on_plan(tab))
      tab.key_repeat(key)
      if (tab.screen(), boat_on_plan(tab)) != before { repeated.push((key, starts_paused)) }
      tab.key_up(key)
    }
  }

  expect repeated == []
}

test "B does nothing in a pause, and counts once however long it's held" {
  set_time_limit(120s)
  tab = start_pushing()
  wait(5s)
  tab.press("p")
  tab.press("b")
  expect tab.is_visible("Tea break") and boat_on_plan(tab) == (600, 0, 0)
  tab.click("Carry on")
  tab.key_down("b")
  wait(2s)
  tab.key_repeat("b")
  expect boat_on_plan(tab) == (540, 0, 0)
}

test "Enter counts once however long it's held, in the list and on the report" {
  set_time_limit(120s)
  tab = open_game()
  tab.focus("Dry run")
  tab.key_down("enter")
  tab.key_repeat("enter")
  tab.key_up("enter")
  expect tab.is_visible("Practice a turn")
  tab.key_down("enter")
  expect finish_dry_run(tab, [])[0] == "Stuck"
  tab.key_repeat("enter")
  tab.key_up("enter")
  expect tab.is_visible("Again")
}

test "Escape pauses while the tip of a button that was clicked is showing" {
  set_time_limit(300s)
  tab = start_pushing()
  tab.click("Start again")
  tab.point_at(picture, 600.0, 300.0)
  take_turns(tab, [first_turn])
  wait(1s)
  expect tab.is_visible(role(:tooltip))
  tab.press("escape")
  expect tab.is_visible("Tea break")
  wait(10s)
  expect figures(tab) == ["100%", "0"]
  tab.click("Carry on")
  finish_haul(tab, after_pushing(1s, [second_turn]))
  expect hull_and_leaks(tab) == ["100%", "0"]
}

type Attention = mouse | focus

// This finds the buttons in the page, so it covers any that are added later.
test "one Escape pauses and one carries on, whichever button has the mouse or the focus" {
  set_time_limit(300s)
  screen = each(Screen.watching, Screen.dry_run, Screen.hauling, Screen.sailing)
  tab = open_at(screen)
  var ignored = List<(Text, Attention)>()
  for index in 1..=tab.count(css(".tools button")) {
    tool = css(".tools button:nth-child({index})")
    for attention in Attention.all {
      // A dry run would otherwise be over before the last button.
      if screen == :dry_run { tab.press("r") }
      match attention {
        :mouse => tab.hover(tool)
        :focus => {
          tab.point_at(picture, 600.0, 300.0)
          tab.press("tab")
          for _ in 0..4 {
            if not tab.is_focused(tool) { tab.press("tab") }
          }

          expect tab.is_focused(tool)
        }
      }

      wait(2s)
      expect tab.is_visible(role(:tooltip)) or tab.attribute(tool, "data-tip") is none
      tab.press("escape")
      if not tab.is_visible("Tea break") {
        ignored.push((tab.name_of(tool), attention))
        continue
      }

      wait(1s)
      tab.press("escape")
      expect not tab.is_visible("Tea break")
    }
  }

  expect ignored == []
}
