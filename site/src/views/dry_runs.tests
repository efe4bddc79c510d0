import test_tabs { css, wait }
import ../first_house { after_pushing, leaky_haul, right_angle, second_turn, turn_from_run_up }
import ../player {
  boat_on_plan, choices, figures, finish_dry_run, finish_haul, hull_and_leaks, modes, offers,
  open_game, start_dry_run, start_pushing, take_turns,
}

with test_tabs

test "each turn has a dry run, which earns nothing and moves no real boat" {
  set_time_limit(300s)
  tab = open_game()
  tab.click("Dry run")
  expect tab.texts(css(".turns button")) == ["Turn 1, Laundry", "Turn 2, Boiler room"]
  tab.click("Turn 1, Laundry")
  expect modes(tab) == ["Dry run: turn 1 of 2"] and boat_on_plan(tab) == (300, 0, 0)
  perfect: List<Text> = ["Clean", "100%", "0", "Ring 1: on time, on line"]
  expect finish_dry_run(tab, [turn_from_run_up]) == perfect
  expect choices(tab) == ["Again", "Next turn", "Back to the workshop"]
  tab.click("Next turn")
  expect modes(tab) == ["Dry run: turn 2 of 2"] and boat_on_plan(tab) == (660, -280, 270)
  expect finish_dry_run(tab, [turn_from_run_up]) == perfect
  expect choices(tab) == ["Again", "Back to the workshop"]
  tab.click("Back to the workshop")
  expect tab.attribute(css("figcaption .stars"), "aria-label") == "0 stars"
  expect tab.stored_keys(:local) == []
  tab.click("Start pushing")
  expect modes(tab) == [] and boat_on_plan(tab) == (0, 0, 0)
}

test "the report says what was wrong with each try" {
  set_time_limit(300s)
  tab = start_dry_run("Turn 1, Laundry")
  expect finish_dry_run(tab, [(3200ms, 2200ms)])
    == ["Clean", "100%", "0", "Ring 1: 24 cm late, 5° too far"]
  tab.click("Again")
  expect finish_dry_run(tab, [(2800ms, 100ms), (200ms, 2s)])
    == ["Clean", "100%", "0", "Ring 1: on time, 3° short"]
  tab.click("Again")
  expect finish_dry_run(tab, []) == ["Stuck", "64.4%", "6", "Ring 1: missed"]
}

test "starting again repeats the dry run" {
  set_time_limit(300s)
  tab = start_dry_run("Turn 2, Boiler room")
  expect finish_dry_run(tab, [(2600ms, right_angle)])
    == ["Scraped", "93.5%", "2", "Ring 1: 48 cm early, on line"]
  tab.press("r")
  expect tab.is_visible("Scraped")
  tab.click("Again")
  wait(1s)
  tab.press("r")
  expect modes(tab) == ["Dry run: turn 2 of 2"]
  expect finish_dry_run(tab, [(2900ms, 2s)])
    == ["Clean", "100%", "0", "Ring 1: 12 cm early, 5° short"]
}

test "the hardest house has eight turns, and a line for each ring" {
  set_time_limit(300s)
  tab = open_game("/?house=12")
  tab.click("Dry run")
  turns = tab.texts(css(".turns button"))
  expect turns.size == 8 and turns[0] == "Turn 1, Pantry" and turns[7] == "Turn 8, Den"
  tab.click(turns[2])
  expect finish_dry_run(tab, [(3s, 800ms), (1400ms, 700ms), (1400ms, 800ms)]) == [
    "Clean",
    "100%",
    "0",
    "Ring 1: on time, 2° too far",
    "Ring 2: 2 cm early, 2° short",
    "Ring 3: 2 cm early, on line",
  ]

  tab.click("Next turn")
  expect finish_dry_run(tab, [(3s, 1100ms)])
    == ["Stuck", "57.9%", "6", "Ring 1: on time, on line", "Ring 2: missed"]
}

test "a press that's held through a pause is one press" {
  set_time_limit(120s)
  tab = start_dry_run("Turn 1, Laundry")
  wait(3s)
  tab.key_down("space")
  wait(1500ms)
  tab.press("p")
  wait(1s)
  expect tab.is_visible("Tea break")
  tab.press("escape")
  wait(600ms)
  tab.key_up("space")
  expect finish_dry_run(tab, [])[3] == "Ring 1: on time, on line"
}

test "the list can be closed, and only a dry run drops the word about a missing house" {
  tab = open_game("/?house=boat")
  tab.click("Dry run")
  tab.click("Close")
  expect tab.count(css("dialog")) == 0 and tab.count(css(".missing-house")) == 1
  tab.click("Dry run")
  tab.press("enter")
  expect modes(tab) == ["Dry run: turn 1 of 2"]
  tab.click("Pause")
  tab.click("Back to the workshop")
  expect tab.count(css(".missing-house")) == 0 and boat_on_plan(tab) == (0, 0, 0)
}

test "a haul that has lost something offers its worst turn in the inspection" {
  set_time_limit(300s)
  tab = start_pushing()
  wait(1s)
  tab.press("p")
  expect tab.is_visible("Tea break") and offers(tab, "Dry run turn") == []
  tab.click("Carry on")
  finish_haul(tab, after_pushing(1s, leaky_haul))
  expect hull_and_leaks(tab) == ["90.2%", "4"] and offers(tab, "Dry run turn") == ["Dry run turn 2"]
  tab.click("Dry run turn 2")
  expect modes(tab) == ["Dry run: turn 2 of 2"] and figures(tab) == ["100%", "0"]

  // The dry run's own losses are offered nothing, and the haul is gone.
  wait(3500ms)
  tab.press("p")
  expect figures(tab)[0] != "100%" and offers(tab, "Dry run turn") == []
  tab.click("Back to the workshop")
  expect boat_on_plan(tab) == (0, 0, 0)
}

test "the pause offers the turn that lost most, though it wasn't the latest" {
  set_time_limit(300s)
  tab = start_pushing()
  take_turns(tab, [(5100ms, right_angle), second_turn])
  wait(15s)
  tab.press("p")
  expect figures(tab)[0] == "20.9%" and offers(tab, "Dry run turn") == ["Dry run turn 1"]
  tab.click("Dry run turn 1")
  expect finish_dry_run(tab, [turn_from_run_up])
    == ["Clean", "100%", "0", "Ring 1: on time, on line"]
}
