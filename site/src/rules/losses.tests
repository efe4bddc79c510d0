// The rooms of the first house are the workshop, a hall, turn 1, a hall, turn 2, a hall and the
// garden.
fn after(visits: [(Int, Size)]) -> Losses {
  basement = Basement(1)
  var losses = Losses(basement), progress = Progress()
  for (room, lost) in visits {
    progress.follow(basement, basement.rooms[room].area.center())
    losses.note(progress, lost)
  }

  losses
}

test "a loss counts against the turn whose room the mast was last in, or the first before any" {
  expect after([(0, 1), (1, 2), (2, 4), (3, 8), (4, 16), (5, 32), (6, 64)]).cells == [15, 112]
  expect after([(4, 0), (3, 1), (2, 2), (3, 4)]).cells == [6, 1]
}

test "the worst turn lost most, and is the first of equals, whichever was lost first" {
  expect after([(2, 0), (4, 0)]).worst_turn() is none
  expect after([(2, 5), (4, 6)]).worst_turn() == 2
  expect after([(2, 5), (4, 5)]).worst_turn() == 1
  expect after([(4, 5), (2, 5)]).worst_turn() == 1
}
