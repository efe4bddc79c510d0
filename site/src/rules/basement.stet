// The basement of a house: its plan, and what each room is used for.
import random
import ./architect { back_door_of, propose_walls }
import ./carry { ticks_a_second }
import ./geometry { Point, Rect, cm }
import ./house { House, clearance }
import ./itinerary { Itinerary, Turn }
import ./plan { Plan }

const run_up_ticks = 3 * ticks_a_second

pub table RoomKind | label: Str {
  workshop         | "Workshop"
  hall             | "Hall"
  laundry          | "Laundry"
  boiler_room      | "Boiler room"
  den              | "Den"
  wine_cellar      | "Wine cellar"
  pantry           | "Pantry"
  playroom         | "Playroom"
  coal_hole        | "Coal hole"
  library          | "Library"
  garden           | "Garden"
}

pub data Room { kind: RoomKind, area: Rect }

pub type Basement {
  pub readonly house: House,
  pub readonly plan: Plan,
  pub readonly rooms: List<Room>,
  pub readonly turns: List<Turn>,
}
  // The back door is as wide as the boat, with the house's clearance on each side.
  claim @plan.back_door.bottom - @plan.back_door.top == 112 * cm + 2 * clearance(@house)

pub fn Basement.new(house: House) -> Basement {
  claim result.house == house

  var rng = random.new(house)
  itinerary = Itinerary(house, edit rng)
  proposed = propose_walls(itinerary, house, edit rng)
  garden = proposed.rooms.last() else panic("there's no garden")
  plan = Plan.around(itinerary.route, proposed, back_door_of(garden, house), garden)
    else panic("the back door isn't the only way into the garden, or isn't the last doorway")

  var uses = RoomKind.all.filter(kind => kind is not (:workshop | :hall | :garden))
  rng.shuffle(edit uses)
  var rooms = List<Room>()
  for index, area in plan.walls.rooms {
    rooms.push(Room { kind: kind_of_room(index, proposed.rooms.size, uses), area })
  }

  Basement { house, plan, rooms, turns: itinerary.turns }
}

// Any floor that the plan had to dig comes after the proposed rooms, and counts as a hall.
fn kind_of_room(index: Int, proposed_count: Int, uses: [RoomKind]) -> RoomKind {
  if index == 0 { return :workshop }
  if index == proposed_count - 1 { return :garden }
  if index % 2 == 1 or index >= proposed_count { :hall } else { uses[index / 2 - 1] }
}

// Turns count from 1, and each one's room has a hall before it. One past the last gives the garden.
pub fn Basement.room_of(self, turn: Int) -> Room { @rooms[2 * turn] }

// The tick of the route where the run-up to a turn starts. A dry run starts there, and so does a
// boat that has backed up.
pub fn Basement.run_up_to(self, turn: Int) -> Int { @turns[turn - 1].from - run_up_ticks }

// The tick that's three seconds, at 60 ticks a second, before a turn's first ring. This is for the
// claims, which keep a figure of their own so that a slip in `run_up_to` can't change them too.
pub spec fn three_seconds_before(basement: Basement, turn: Int) -> Int {
  basement.turns[turn - 1].from - 180
}

pub fn Basement.bounds(self) -> Rect {
  var bounds = @plan.garden
  for room in @rooms { bounds = bounds.joined(room.area) }
  bounds
}

// A hall runs on under the rooms at its ends, so it counts only where they don't.
pub fn Basement.room_at(self, spot: Point) -> RoomKind {
  @rooms.first_where(room => room.kind != :hall and room.area.has(spot))?.kind else :hall
}
