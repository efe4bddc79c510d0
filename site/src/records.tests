// What the player is told when the browser's storage is full.
import test_tabs { becomes_true }
import ./first_house { clean_haul }
import ./player { choose_house, haul_out, open_game, sail_home, tells_of_failed_save }
import ./rules/hull { Hull }

with test_tabs

test "the line about a failed save stays until the same thing is next saved" {
  tab = open_game()
  tab.set_storage_full(true)
  choose_house(tab, 2)
  expect tells_of_failed_save(tab)
  tab.set_storage_full(false)
  tab.press("m")
  expect tells_of_failed_save(tab)
  choose_house(tab, 1)
  expect not tells_of_failed_save(tab)

  tab.set_storage_full(true)
  tab.press("m")
  expect tells_of_failed_save(tab)
  tab.set_storage_full(false)
  choose_house(tab, 1)
  expect tells_of_failed_save(tab)
  tab.press("m")
  expect not tells_of_failed_save(tab)
}

test "a score that couldn't be saved is saved along with the next house" {
  set_time_limit(300s)
  tab = open_game()
  tab.set_storage_full(true)
  haul_out(tab, clean_haul)
  tab.click("Launch her")
  _ = sail_home(tab, Hull())
  expect becomes_true(2s, () => tells_of_failed_save(tab))
  tab.set_storage_full(false)
  tab.click("On to number 2")
  expect not tells_of_failed_save(tab)
  expect tab.stored(:local, "logbook")
    == `{"best":[[1,{"stars":3,"thousandths_left":1000}]],"latest_house":2}`
}
