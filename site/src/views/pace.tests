import test_tabs { BrowserTab, becomes_true, css, role, wait }
import ../first_house { after_pushing, at_half_pace, clean_haul, leaky_haul }
import ../player {
  boat_on_plan, choose_house, doing, figures, finish_dry_run, finish_haul, haul_out, hull_and_leaks,
  modes, offers, open_game, sail_home, start_dry_run, start_pushing,
}
import ../rules/hull { Hull }

with test_tabs

const switch = role(:switch, "Half pace")
const remark = "Half pace earns two stars at most."

fn flip_in_a_pause(tab: BrowserTab, times: Int = 1) {
  tab.press("p")
  for _ in 0..times { tab.click(switch) }
  tab.click("Carry on")
}

fn stars(tab: BrowserTab) -> List<Text> { tab.texts(css(".awards .earned")) }

test "half pace slows dry runs and hauls, but not watching or the pond, and a reload ends it" {
  set_time_limit(300s)
  tab = open_game()
  tab.click("Dry run")
  expect not tab.is_checked(switch)
  tab.click(switch)
  tab.click("Turn 1, Laundry")
  expect modes(tab) == ["Dry run: turn 1 of 2", "Half pace"]
  expect finish_dry_run(tab, [(6400ms, 4400ms)])
    == ["Clean", "100%", "0", "Ring 1: 24 cm late, 5° too far"]
  expect tab.is_checked(switch)

  tab.click("Back to the workshop")
  tab.click("Watch it done")
  wait(5500ms)
  expect boat_on_plan(tab) == (660, 0, 0) and modes(tab) == []
  tab.press("p")
  expect tab.count(switch) == 0
  tab.click("Back to the workshop")

  haul_out(tab, at_half_pace(leaky_haul))
  expect hull_and_leaks(tab) == ["90.2%", "4"]
  tab.click("Launch her")
  tab.press("p")
  expect tab.texts(css("dialog :is(button, label)")) == ["Back to the workshop", "Carry on"]
  tab.click("Carry on")
  wait(36900ms)
  expect doing(tab) == "Bailing" and modes(tab) == []
  wait(200ms)
  expect doing(tab) == "Sunk"
  expect becomes_true(2s, () => tab.is_visible("Gone to the bottom"))
  expect figures(tab)[2] == "37.0 s" and not tab.is_visible(remark)

  tab.reload()
  tab.click("Dry run")
  expect not tab.is_checked(switch)
}

test "a haul that moved at half pace earns two stars, and the next is judged afresh" {
  set_time_limit(600s)
  tab = start_pushing()
  flip_in_a_pause(tab)
  wait(2s)
  expect modes(tab) == ["Half pace"] and boat_on_plan(tab) == (120, 0, 0)
  flip_in_a_pause(tab)
  finish_haul(tab, after_pushing(1s, clean_haul))
  expect figures(tab)[0] == "100%" and offers(tab, "Dry run") == []
  tab.click("Launch her")
  wait(1s)
  tab.press("r")
  _ = sail_home(tab, Hull())
  expect becomes_true(2s, () => tab.is_visible(remark))
  expect stars(tab) == ["Earned: Home afloat", "Earned: No leaks"]
  expect tab.stored(:local, "logbook")
    == `{"best":[[1,{"stars":2,"thousandths_left":1000}]],"latest_house":1}`

  tab.click("Try the basement again")
  wait(1s)
  flip_in_a_pause(tab, times: 2)
  finish_haul(tab, after_pushing(1s, clean_haul))
  tab.click("Launch her")
  _ = sail_home(tab, Hull())
  expect becomes_true(2s, () => tab.is_visible("Worth every year"))
  expect stars(tab).size == 3 and not tab.is_visible(remark)
}

test "the switch works in a dry run's pause and its report, and stays as set in another house" {
  set_time_limit(120s)
  tab = start_dry_run("Turn 1, Laundry")
  flip_in_a_pause(tab)
  wait(1s)
  expect boat_on_plan(tab) == (360, 0, 0)
  flip_in_a_pause(tab)
  wait(1s)
  expect boat_on_plan(tab) == (480, 0, 0) and modes(tab) == ["Dry run: turn 1 of 2"]
  _ = finish_dry_run(tab, [])
  tab.press_in(switch, "space")
  tab.click("Back to the workshop")
  choose_house(tab, 2)
  tab.click("Start pushing")
  wait(1s)
  expect modes(tab) == ["Half pace"] and boat_on_plan(tab) == (60, 0, 0)
}

test "presses that last twice as long give the same result, even if frames fall between ticks" {
  set_time_limit(300s)
  tab = start_dry_run("Turn 1, Laundry")
  tab.set_frame_rate(30)

  // The first ends just as a tick is due, and the second leaves part of one over.
  (push, hold) = each((3200ms, 2200ms), (3215ms, 2200ms))
  at_full_pace = finish_dry_run(tab, [(push, hold)])
  tab.click(switch)
  tab.click("Again")
  expect finish_dry_run(tab, [(push * 2, hold * 2)]) == at_full_pace
  expect at_full_pace[3] == "Ring 1: 24 cm late, 5° too far"
}
