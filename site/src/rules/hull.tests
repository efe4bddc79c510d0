import ./pose { degree }
import ./samples { at_origin, hull_without, open_floor_with, rect_in_cm }

fn leak_names(hull: Hull) -> List<Text> { hull.leaks().map(leak => leak.compartment.name()) }

test "a boat that touches nothing loses nothing" {
  hull = hull_without([rect_in_cm(-200, 56, 200, 90)])
  expect hull.is_unscratched() and hull.thousandths_left() == 1000 and hull.leaks().is_empty()
}

test "a corner takes just the cells that it covers" {
  hull = hull_without([rect_in_cm(-16, 48, -8, 90)])
  expect hull.lost.map(cell => (cell.ahead, cell.across))
    == [(-14, 50), (-14, 54), (-10, 50), (-10, 54)]
  expect hull.lost_from(:starboard) == 4 and hull.lost_from(:port) == 0
}

test "a scrape in the planking shows, but doesn't leak" {
  hull = hull_without([rect_in_cm(-16, 52, -12, 90)])
  expect hull.lost.size == 1 and hull.thousandths_left() == 999 and hull.leaks().is_empty()
}

test "two holes in one compartment are one leak" {
  hull = hull_without([rect_in_cm(-28, 30, -20, 90), rect_in_cm(10, 30, 20, 90)])
  expect leak_names(hull) == ["starboard midships"]
}

test "one hole across a bulkhead is two leaks" {
  hull = hull_without([rect_in_cm(-40, -90, -24, -30)])
  expect leak_names(hull) == ["port aft", "port midships"]
}

test "the edge of a room shaves as a block does" {
  var hull = Hull()
  hull.shave(at_origin, Walls { rooms: [rect_in_cm(-200, -200, 120, 200)], blocks: [] })
  expect hull.lost.all(cell => cell.ahead > 120) and hull.kept.all(cell => cell.ahead < 120)
  expect leak_names(hull) == ["port bow", "starboard bow"]
}

test "what's lost stays lost, and isn't lost twice" {
  bite = rect_in_cm(-40, -90, -24, -30)
  once = hull_without([bite])
  var hull = copy once
  hull.shave(at_origin, open_floor_with([bite]))
  hull.shave(at_origin.turned(90 * degree), open_floor_with([]))
  expect hull == once
}

test "a boat that's all gone has ten leaks" {
  hull = hull_without([rect_in_cm(-200, -200, 200, 200)])
  expect hull.thousandths_left() == 0 and hull.leaks().size == 10
}
