// The rooms of the first house are the workshop, a hall, turn 1, a hall, turn 2, a hall and the
// garden.
fn turn_after(rooms: [Int]) -> Int? {
  basement = Basement(1)
  var progress = Progress()
  for room in rooms {
    progress.follow(basement, basement.rooms[room].area.center())
  }

  progress.turn
}

test "there's no turn until the mast has been in one's room, and then it's the latest" {
  expect turn_after([0, 1]) is none
  expect turn_after([2, 3]) == 1 and turn_after([2, 1, 0]) == 1
  expect turn_after([2, 4, 3]) == 2 and turn_after([4, 2]) == 1
}
