import random
import ./house { last_house }

fn itinerary_of(house: House) -> Itinerary {
  var rng = random.new(house)
  Itinerary(house, edit rng)
}

test "the recording goes where the draft meant it to" {
  set_time_limit(120s)
  route = itinerary_of(each(1..=last_house)).route
  var pushed_to = List<Point>()
  for tick, button in route.buttons {
    if button == :up { pushed_to.push(route.pose_at(tick + 1).mast()) }
  }

  expect pushed_to == route.guide.points
  expect route.last_pose().heading == Heading(0)
}

test "each turn begins and ends square to the walls" {
  set_time_limit(120s)
  house: House = each(1..=last_house)
  itinerary = itinerary_of(house)
  expect itinerary.turns.size == turn_count(house)
  for turn in itinerary.turns {
    expect itinerary.route.pose_at(turn.from).heading.angle % (90 * degree) == 0
    expect itinerary.route.pose_at(turn.to).heading.angle % (90 * degree) == 0
  }
}
