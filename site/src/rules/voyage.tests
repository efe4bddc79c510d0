import ./samples { hull_without, rect_in_cm, sailed_well }

// A hole in each of the first few compartments, on alternate sides.
fn hull_with_leaks(count: Int) -> Hull {
  hull_without(List.filled_by(count, i => {
    (ahead, across) = (-128 + 64 * (i / 2), if i % 2 == 0 { 4 } else { -12 })
    rect_in_cm(ahead, across, ahead + 8, across + 8)
  }))
}

fn held(hull: Hull, button: Button, ticks: Int) -> Voyage {
  var voyage = Voyage.launch(hull)
  for _ in 0..ticks { voyage.step(button) }
  voyage
}

test "an unscratched boat sails dead straight, and stays dry" {
  voyage = held(Hull(), :up, 300)
  expect voyage.place.angle == slipway.angle and voyage.water == 0
}

test "a boat veers toward its scraped side" {
  expect held(hull_without([rect_in_cm(-160, 48, 160, 90)]), :up, 111).place.angle
    > slipway.angle + 0.3
  expect held(hull_without([rect_in_cm(-160, -90, 160, -48)]), :up, 111).place.angle
    < slipway.angle - 0.3
}

test "a boat that's scraped evenly wanders" {
  hull = hull_without([rect_in_cm(-160, 48, 160, 90), rect_in_cm(-160, -90, 160, -48)])
  expect veer_of(hull) == 0 and held(hull, :up, 55).place.angle > slipway.angle + 0.05
}

test "bailing keeps up with one leak but not with two, and steering stops the bailing" {
  expect held(hull_with_leaks(1), :up, 100).water == 0
  expect held(hull_with_leaks(2), :up, 100).water == 800
  expect held(hull_with_leaks(1), :down, 100).water == 1800
}

test "a good sailor gets home with four leaks, but not with six" {
  for count in 0..=4 { expect sailed_well(hull_with_leaks(count)).outcome == :home }
  for count in 6..=10 { expect sailed_well(hull_with_leaks(count)).outcome == :sunk }
}

test "a boat that has lost all the planking of one side can still be sailed home" {
  side = each(Side.port, Side.starboard)
  planking = design.cells.filter(cell => cell.side() == side and cell.compartment is none)
  hull =
    hull_without(planking.map(cell => rect_in_cm(cell.ahead, cell.across, cell.ahead, cell.across)))
  expect veer_of(hull).abs() == most_veer and hull.leaks().is_empty()
  expect sailed_well(hull).outcome == :home
}

test "half a boat holds half as much water" {
  half = held(hull_without([rect_in_cm(-200, 0, 200, 90)]), :down, 2000)
  expect half.leaks.size == 5 and half.outcome == :sunk and half.percent_full() == 100
  expect half.ticks == 30 * Hull().kept.size / 90 + 1
}

test "the boat stays on the pond, and a voyage that's over stays over" {
  expect (held(Hull(), :up, 3000).place.position.x) < pond.radius_x - 200.0
  home = sailed_well(Hull())
  var later = copy home
  later.step(:down)
  expect later == home and home.marks_reached == 4
}

test "a boat that's exactly full has sunk" {
  // One leak lets in 18 drops a tick, and 1,800 cells float 108,000.
  hull = hull_without([rect_in_cm(0, 0, 8, 4)])
  nearly = held(hull, :down, 5999)
  expect nearly.outcome == :afloat and nearly.percent_full() == 99
  full = held(hull, :down, 6000)
  expect full.water == 108_000 and full.percent_full() == 100 and full.outcome == :sunk
}

test "a boat that fills just as it reaches the jetty has sunk short of it" {
  at_jetty = Voyage {
    ..Voyage.launch(hull_without([rect_in_cm(0, 0, 8, 4)])),
    place: Placement { position: marks[3], angle: 0.0 },
    marks_reached: 3,
    water: 107_990,
  }

  var bailed = copy at_jetty, steered = copy at_jetty
  bailed.step(:up)
  steered.step(:down)
  expect bailed.outcome == :home and steered.outcome == :sunk and steered.marks_reached == 3
}

test "the boat goes the way that it points, so a veer takes it off to that side" {
  // It gathers way for a second, and then makes 250 cm in each.
  straight = held(Hull(), :up, 180).place.position
  expect (straight - slipway.spot(622.9, 0.0)).length() < 0.1
  (to_starboard, to_port) = (slipway.spot(600.0, 500.0), slipway.spot(600.0, -500.0))
  veered = held(hull_without([rect_in_cm(-160, 48, 160, 90)]), :up, 180).place.position
  expect (veered - to_starboard).length() + 200.0 < (veered - to_port).length()
}
