import ./architect { wall_thickness }
import ./carry { Button }
import ./haul { Haul }
import ./house { turn_count }

fn haul_by(plan: Plan, buttons: [Button]) -> Haul {
  var haul = Haul(plan)
  for button in buttons { haul.step(button, plan) }
  haul
}

test "a house has the same basement each time, and its neighbor has another" {
  expect Basement(20).plan.walls == Basement(20).plan.walls
  expect Basement(20).plan.walls != Basement(21).plan.walls
}

test "every wall that the architect proposes is built, and no more floor is dug" (house: House) {
  set_time_limit(120s)
  var rng = random.new(house)
  proposed = propose_walls(Itinerary(house, edit rng), house, edit rng)
  expect Basement(house).plan.walls == proposed
}

test "rooms meet only by their halls, so there's no short cut" (house: House) {
  set_time_limit(120s)
  rooms = Basement(house).rooms
  expect rooms.size == 2 * turn_count(house) + 3
  expect rooms[0].kind == :workshop and rooms[rooms.size - 1].kind == :garden
  for later, room in rooms {
    for earlier in 0..later {
      is_meeting = room.area.grown(2 * wall_thickness).overlaps(rooms[earlier].area)

      // Two halls may cross inside the room that's between them.
      if later - earlier == 2 and room.kind == :hall { continue }
      expect is_meeting == (later - earlier == 1)
    }
  }
}

test "the recorded route gets out unscratched, and only after its last turn" {
  plan = Basement(each(1, 2, 7, 12, 999)).plan
  haul = Haul.rehearse(plan)
  expect haul.is_out and haul.hull.is_unscratched()
  expect plan.route.buttons[haul.ticks..].all(button => button == :up)
}

test "doing nothing doesn't get the boat out" {
  haul = haul_by(Basement(each(1, 2, 12)).plan, List.filled(1500, Button.up))
  expect haul.is_jammed and not haul.is_out
}

test "making the turns half a second late costs some of the hull" {
  plan = Basement(each(1, 2, 12)).plan
  late = List.filled(30, Button.up) + plan.route.buttons[..1000]
  expect not haul_by(plan, late).hull.is_unscratched()
}
