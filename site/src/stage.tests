import test_tabs { css, wait }
import ./player { open_game, start_pushing, stuff_at }

with test_tabs

test "the picture shows what a wall has taken, and which compartments are breached" {
  tab = start_pushing()
  tab.resize(1280, 880)

  // Each pixel is now a centimeter, and the camera looks 110 cm ahead of the mast.
  (x, y) = (530.0, 440.0)
  wait(13s)
  expect stuff_at(tab, x - 64.0, y + 23.0) == :wood
  expect stuff_at(tab, x - 14.0, y + 23.0) == :water
  expect stuff_at(tab, x + 32.0, y + 23.0) == :plaster
  expect stuff_at(tab, x + 70.0, y + 23.0) == :earth

  // After a restart the camera starts on the boat, and the boat is whole.
  tab.press("r")
  tab.key_down("space")
  wait(100ms)
  expect stuff_at(tab, x - 14.0, y + 23.0) == :wood and stuff_at(tab, x + 70.0, y + 23.0) == :wood
}

test "the floor plan shows the first house's route, and its first doorway" {
  tab = open_game()
  route = tab.attribute(css(".route"), "points") else ""
  expect route.starts_with("2.0,0.0 42.0,0.0") and route.ends_with(",-640.0")

  // The opening is the boat's 112 cm, with 36 cm to spare on each side.
  jambs = "M432 -128H454V-92H432ZM432 92H454V128H432Z"
  expect (tab.attribute(css(".blocks"), "d") else "").starts_with(jambs)
}

test "the first ring is where the route turns, and the arrow points to the side that it turns to" {
  tab = start_pushing()
  tab.resize(1280, 880)
  tab.press("r")
  tab.key_down("space")
  wait(100ms)
  (x, y) = (530.0, 440.0)
  expect stuff_at(tab, x + 660.0, y + 19.0) == :yellow_chalk
  expect stuff_at(tab, x + 143.0, y - 44.0) == :yellow_chalk
  expect stuff_at(tab, x + 143.0, y + 44.0) != :yellow_chalk
}
