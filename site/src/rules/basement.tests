import ./architect { wall_thickness }
import ./carry { Button }
import ./haul { Haul }
import ./house { last_house, turn_count }

fn haul_by(plan: Plan, buttons: [Button]) -> Haul {
  var haul = Haul(plan)
  for button in buttons { haul.step(button, plan) }
  haul
}

test "a house has the same basement each time, and its neighbor has another" {
  expect Basement(20).plan.walls == Basement(20).plan.walls
  expect Basement(20).plan.walls != Basement(21).plan.walls
}

// There are few enough houses to try them all. Building them is the slow part, so they share a
// test.
test "every house is built as proposed, with a doorway in each hall, and no short cut or seam" {
  set_time_limit(300s)
  house: House = each(1..=last_house)
  basement = Basement(house)
  expect_built_as_proposed(basement)
  expect_no_short_cut(basement)
  expect_doorways(basement)
  expect_no_seam(basement)
}

// Every wall that the architect proposes is built, no more floor is dug, and the garden is the
// last room.
fn expect_built_as_proposed(basement: Basement) {
  var rng = random.new(basement.house)
  proposed = propose_walls(Itinerary(basement.house, edit rng), basement.house, edit rng)
  expect basement.plan.walls == proposed and basement.plan.garden == proposed.rooms.last()
}

// Rooms meet only by their halls.
fn expect_no_short_cut(basement: Basement) {
  rooms = basement.rooms
  expect rooms.size == 2 * turn_count(basement.house) + 3
  expect rooms[0].kind == :workshop and rooms[rooms.size - 1].kind == :garden
  for later, room in rooms {
    for earlier in 0..later {
      is_meeting = room.area.grown(2 * wall_thickness).overlaps(rooms[earlier].area)

      // Two halls may cross inside the room that's between them.
      if later - earlier == 2 and room.kind == :hall { continue }
      expect is_meeting == (later - earlier == 1)
    }
  }
}

// The boat's middle has to lie in one room, so a seam would stop it where there's no wall. There's
// none if each hall runs squarely into its two rooms, by more than the 40 cm of that middle, and
// meets the next hall only in the room between them.
fn expect_no_seam(basement: Basement) {
  areas = basement.plan.walls.rooms
  for index in 1..areas.size by 2 {
    hall = areas[index]
    for room in [areas[index - 1], areas[index + 1]] {
      common = shared_by(hall, room)
      expect common.width() > 40 * cm and common.height() > 40 * cm
      expect if hall.width() > hall.height() {
        common.height() == hall.height()
      } else {
        common.width() == hall.width()
      }
    }

    if areas.get(index + 2) is some(next) and next.overlaps(hall) {
      expect areas[index + 1].holds(shared_by(hall, next))
    }
  }
}

fn shared_by(a: Rect, b: Rect) -> Rect {
  Rect {
    left: max(a.left, b.left),
    top: max(a.top, b.top),
    right: min(a.right, b.right),
    bottom: min(a.bottom, b.bottom),
  }
}

// Measures the floor across each hall, in centimeters, just before the room that it leads to.
fn expect_doorways(basement: Basement) {
  wanted = if basement.house < 12 { 188 - 4 * basement.house } else { 140 }
  for index in 1..basement.rooms.size by 2 {
    (hall, room) = (basement.rooms[index].area, basement.rooms[index + 1].area)
    line = if hall.left < room.left {
      Rect { ..hall, left: room.left - 11 * cm, right: room.left - 11 * cm }
    } else {
      y = if hall.top < room.top { room.top - 11 * cm } else { room.bottom + 11 * cm }
      Rect { ..hall, top: y, bottom: y }
    }

    walls = basement.plan.walls.near(line)
    var floor = 0
    for x in line.left + cm / 2..line.right + cm by cm {
      for y in line.top + cm / 2..line.bottom + cm by cm {
        if not walls.has(Point { x, y }) { floor += 1 }
      }
    }

    expect floor == wanted
  }
}

test "the recorded route gets out unscratched, and only after its last turn" {
  plan = Basement(each(1, 2, 7, 12, 999)).plan
  haul = Haul.rehearse(plan)
  expect haul.is_out and haul.hull.is_unscratched()
  expect plan.route.buttons[haul.ticks..].all(button => button == :up)
}

test "doing nothing doesn't get the boat out" {
  haul = haul_by(Basement(each(1, 2, 12)).plan, List.filled(1500, Button.up))
  expect haul.headway == :stuck and not haul.is_out
}

test "making the turns half a second late costs some of the hull" {
  plan = Basement(each(1, 2, 12)).plan
  late = List.filled(30, Button.up) + plan.route.buttons[..1000]
  expect not haul_by(plan, late).hull.is_unscratched()
}
