import test_tabs { TestColor, css, wait }
import ./player { open_game, picture, start_pushing, stuff_at }

with test_tabs

test "the picture shows what a wall has taken, and which compartments are breached" {
  tab = start_pushing()
  tab.resize(1280, 880)

  // Each pixel is now a centimeter, and the camera looks 110 cm ahead of the mast.
  (x, y) = (530.0, 440.0)
  wait(13s)
  expect stuff_at(tab, x - 64.0, y + 23.0) == :wood
  expect stuff_at(tab, x - 14.0, y + 23.0) == :water
  expect stuff_at(tab, x + 32.0, y + 23.0) == :plaster
  expect stuff_at(tab, x + 70.0, y + 23.0) == :earth

  // The tint ends at the bulkhead that's 32 cm behind the mast, on both sides of the keel.
  for across in [-27.0, 27.0] {
    expect stuff_at(tab, x - 37.0, y + across) == :wood
    expect stuff_at(tab, x - 27.0, y + across) == :water
  }

  // After a restart the camera starts on the boat, and the boat is whole.
  tab.press("r")
  tab.key_down("space")
  wait(100ms)
  expect stuff_at(tab, x - 14.0, y + 23.0) == :wood and stuff_at(tab, x + 70.0, y + 23.0) == :wood
}

test "the picture cuts to a boat that has backed up, and its chips stay where they fell" {
  set_time_limit(120s)
  tab = start_pushing()
  tab.resize(1280, 880)
  wait(11s)
  tab.press("b")
  tab.key_down("space")
  wait(100ms)

  // The mast is 300 cm from the start, the ring 660 cm and the wall that took the bow 866 cm.
  (x, y) = (530.0, 440.0)
  expect stuff_at(tab, x - 64.0, y + 23.0) == :wood and stuff_at(tab, x - 14.0, y + 23.0) == :water
  expect stuff_at(tab, x + 360.0, y + 19.0) == :yellow_chalk
  chips_at = [100.0, 550.0].map(ahead => {
    List.filled_by(10, i => stuff_at(tab, x + ahead, y + 6.0 + 4.0 * F64(i))).has(:wood)
  })

  expect chips_at == [false, true]
}

test "the floor plan shows the first house's route, and its first doorway" {
  tab = open_game()
  route = tab.attribute(css(".route"), "points") else ""
  expect route.starts_with("2.0,0.0 42.0,0.0") and route.ends_with(",-640.0")

  // The opening is the boat's 112 cm, with 36 cm to spare on each side.
  jambs = "M432 -128H454V-92H432ZM432 92H454V128H432Z"
  expect (tab.attribute(css(".blocks"), "d") else "").starts_with(jambs)
}

test "the first ring is where the route turns, and the arrow points to the side that it turns to" {
  tab = start_pushing()
  tab.resize(1280, 880)
  tab.press("r")
  tab.key_down("space")
  wait(100ms)
  (x, y) = (530.0, 440.0)
  expect stuff_at(tab, x + 660.0, y + 19.0) == :yellow_chalk
  expect stuff_at(tab, x + 143.0, y - 44.0) == :yellow_chalk
  expect stuff_at(tab, x + 143.0, y + 44.0) != :yellow_chalk
}

test "the picture has the four bulkheads where the rules have them" {
  tab = open_game()

  // Once the camera has settled, each pixel is a centimeter, and the mast is at (780, 440).
  tab.resize(1090, 880)
  wait(2s)
  var bulkheads = List<Int>()
  for ahead in -144..=144 by 8 {
    TestColor { r, g, b, .. } = tab.color_at(picture, 780.0 + F64(ahead), 450.0)
    if (r, g, b) == (0x8a, 0x4d, 0x20) { bulkheads.push(ahead) }
  }

  expect bulkheads == [-96, -32, 32, 96]
}

test "the damage diagram has those bulkheads too, and a drop in each breached compartment" {
  tab = start_pushing()
  expect tab.attribute(css(".frames"), "d")
    == "M-160 0H160M-96 -51V51M-32 -56V56M32 -54V54M96 -39V39M160 0V0"
  wait(11s)
  drops = List.filled_by(6, i => {
    tab.attribute(css(".leak:nth-last-child({i + 1})"), "transform") else "missing"
  })

  for place in ["0 -21", "0 21", "64 -21", "64 21", "112 -21", "112 21"] {
    expect drops.has("translate({place})")
  }
}
