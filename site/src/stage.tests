import test_tabs { BrowserTab, TestColor, css, wait }
import ./player { open_game, picture, start_pushing }

with test_tabs

type Stuff = wood | water | plaster | earth | other

fn stuff_at(tab: BrowserTab, x: F64, y: F64) -> Stuff {
  TestColor { r, g, b, .. } = tab.color_at(picture, x, y)
  if (r, g, b) == (0xef, 0xe2, 0xc6) { return :plaster }
  if r < 70 and g < 60 and b < 60 { return :earth }
  if r > b + 60 and g > b + 20 { return :wood }
  if b > r + 40 { :water } else { :other }
}

test "the picture shows what a wall has taken, and which compartments are breached" {
  tab = start_pushing()
  tab.resize(1280, 880)

  // Each pixel is now a centimeter, and the camera looks 110 cm ahead of the mast.
  (x, y) = (530.0, 440.0)
  wait(13s)
  expect stuff_at(tab, x - 64.0, y + 23.0) == :wood
  expect stuff_at(tab, x - 14.0, y + 23.0) == :water
  expect stuff_at(tab, x + 32.0, y + 23.0) == :plaster
  expect stuff_at(tab, x + 70.0, y + 23.0) == :earth

  // After a restart the camera starts on the boat, and the boat is whole.
  tab.press("r")
  tab.key_down("space")
  wait(100ms)
  expect stuff_at(tab, x - 14.0, y + 23.0) == :wood and stuff_at(tab, x + 70.0, y + 23.0) == :wood
}

test "the floor plan shows the first house's route, and its first doorway" {
  tab = open_game()
  route = tab.attribute(css(".route"), "points") else ""
  expect route.starts_with("2.0,0.0 42.0,0.0") and route.ends_with(",-640.0")

  // The opening is the boat's 112 cm, with 36 cm to spare on each side.
  jambs = "M432 -128H454V-92H432ZM432 92H454V128H432Z"
  expect (tab.attribute(css(".blocks"), "d") else "").starts_with(jambs)
}
