// The page on small phones, either way up.
import test_tabs { BoundingBox, BrowserTab, becomes_true, css }
import ./player { figures, haul_out_of_first_house, open_game }

with test_tabs

const sizes = [(320, 568), (360, 640), (375, 553), (375, 667), (568, 320), (667, 375)]

// The sizes at which some of these parts are off the screen, or cover one another.
fn sizes_that_hide(tab: BrowserTab, parts: Str) -> List<(Int, Int)> {
  sizes.filter(((width, height)) => {
    tab.resize(width, height)
    screen = BoundingBox { x: 0.0, y: 0.0, width: F64(width), height: F64(height) }
    boxes = tab.bounding_boxes(css(parts))
    boxes.any(box => not holds(screen, box) or boxes.count(other => other.overlaps(box)) > 1)
  })
}

fn holds(outer: BoundingBox, inner: BoundingBox) -> Bool {
  outer.x <= inner.x
    and inner.x + inner.width <= outer.x + outer.width
    and outer.y <= inner.y
    and inner.y + inner.height <= outer.y + outer.height
}

test "the briefing shows all of its advice, its house and its buttons" {
  tab = open_game(each("/", "/?house=boat"))
  expect tab.count(css(".how-to li")) == 3 and tab.count(css(".sheet button")) == 3
  expect sizes_that_hide(tab, ".how-to li, figcaption, .missing-house, button") == []
}

test "while the route is watched, My turn is clear of the damage gauge" {
  tab = open_game()
  tab.click("Watch it done")
  expect sizes_that_hide(tab, ".my-turn, .gauges") == []
}

test "the inspection says how to steer and bail, and all of the verdict shows" {
  set_time_limit(300s)
  tab = haul_out_of_first_house(second_turn_after: 4900ms)
  expect figures(tab) == ["90.2%", "4", "Veers right"]
  expect tab.has_text(css(".sheet > p"), "let go to bail.")
  expect sizes_that_hide(tab, ".sheet :is(h2, p, dl), button") == []
  tab.click("Launch her")
  expect becomes_true(40s, () => tab.is_visible("Gone to the bottom"))
  expect figures(tab) == ["90.2%", "4", "37.0 s"]
  expect sizes_that_hide(tab, ".sheet :is(h2, p, li, dl), button") == []
}
