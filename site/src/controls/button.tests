// When the button is down, whichever of the key, the mouse and a finger holds it.
import test_tabs { wait }
import ../player {
  Grip, boat_on_plan, doing, hold_space, let_go, picture, start_pushing, take_hold,
}

with test_tabs

test "the boat pivots on the spot while Space is down, and goes on when it's up" {
  tab = start_pushing()
  wait(500ms)
  (x, _, _) = boat_on_plan(tab)
  tab.key_down("space")
  wait(1100ms)
  expect doing(tab) == "Pivoting" and boat_on_plan(tab) == (x, 0, 315)
  tab.key_up("space")
  wait(500ms)
  expect doing(tab) == "Pushing" and boat_on_plan(tab) == (x + 42, -42, 315)
}

test "a tap that's over between two frames still counts" {
  tab = start_pushing()
  for _ in 0..4 {
    wait(200ms)
    tab.press("space")
  }

  // Each tap spends one tick on pivoting, in which the boat would have gone 2 cm.
  wait(2s)
  expect boat_on_plan(tab).0 == 336 - 4 * 2
}

test "a release that's over between two frames doesn't count" {
  tab = start_pushing()
  wait(500ms)
  (x, _, _) = boat_on_plan(tab)
  hold_space(tab, 500ms)
  hold_space(tab, 600ms)

  // This is just where one press of 1,100 ms leaves the boat.
  expect boat_on_plan(tab) == (x, 0, 315)
}

test "the button stays down until the mouse and the key have both let go" {
  tab = start_pushing()
  tab.point_at(picture, 600.0, 300.0)
  tab.pointer_down()
  hold_space(tab, 300ms)
  wait(300ms)
  expect doing(tab) == "Pivoting"
  tab.hover("Pause")
  tab.pointer_up()
  wait(200ms)
  expect doing(tab) == "Pushing"
}

test "a pause stops the boat, and forgets a key that was let go meanwhile" {
  tab = start_pushing()
  tab.key_down("space")
  wait(500ms)
  tab.press(each("p", "escape"))
  paused_at = boat_on_plan(tab)
  tab.key_up("space")
  wait(1s)
  expect tab.is_visible("Tea break") and boat_on_plan(tab) == paused_at
  tab.click("Carry on")
  wait(500ms)
  expect doing(tab) == "Pushing" and boat_on_plan(tab).0 > paused_at.0
}

test "a pivot goes on after a pause, if Space was down all the while" {
  tab = start_pushing()
  wait(500ms)
  (x, _, _) = boat_on_plan(tab)
  tab.key_down("space")
  wait(500ms)
  tab.press("escape")
  tab.press("escape")
  wait(1s)
  expect doing(tab) == "Pivoting" and boat_on_plan(tab).0 == x
}

test "the boat pivots just while the button is down, through a pause or a new start" {
  set_time_limit(120s)
  tab = start_pushing()
  grip = each(Grip.key, Grip.mouse, Grip.finger)
  var seen = List<Text>()
  for keys in [["p", "escape"], ["escape", "escape"], ["r", "r"]] {
    for is_kept_down in [true, false] {
      take_hold(tab, grip)
      wait(200ms)
      tab.press(keys[0])
      if not is_kept_down { let_go(tab, grip) }
      tab.press(keys[1])
      wait(300ms)
      seen.push(doing(tab))
      if is_kept_down { let_go(tab, grip) }
    }
  }

  expect seen == ["Pivoting", "Pushing", "Pivoting", "Pushing", "Pivoting", "Pushing"]
}
