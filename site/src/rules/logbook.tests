import ./hull { Hull }
import ./samples { hull_without, rect_in_cm, sailed_well }

test "there's a star for getting home, one for no leaks and one for no scratches" {
  expect Score.of(sailed_well(Hull()), :full) == Score { stars: 3, thousandths_left: 1000 }
  expect Score.of(sailed_well(hull_without([rect_in_cm(-16, 52, -12, 90)])), :full).stars == 2
  expect Score.of(sailed_well(hull_without([rect_in_cm(-16, 40, -12, 90)])), :full).stars == 1
  expect Score.of(sailed_well(hull_without([rect_in_cm(-200, -20, 200, 90)])), :full).stars == 0
  expect Score.of(Voyage.launch(Hull()), :full).stars == 0
}

test "half pace costs the third star, and no other" {
  expect Score.of(sailed_well(Hull()), :half) == Score { stars: 2, thousandths_left: 1000 }
  expect Score.of(sailed_well(hull_without([rect_in_cm(-16, 52, -12, 90)])), :half).stars == 2
  expect Score.of(sailed_well(hull_without([rect_in_cm(-16, 40, -12, 90)])), :half).stars == 1
}

test "stars count for more than hull, and each house has its own best" {
  var logbook = Logbook {}
  logbook.enter(4, Score { stars: 1, thousandths_left: 980 })
  logbook.enter(4, Score { stars: 2, thousandths_left: 950 })
  logbook.enter(4, Score { stars: 2, thousandths_left: 960 })
  logbook.enter(4, Score { stars: 1, thousandths_left: 990 })
  logbook.enter(5, Score { stars: 0, thousandths_left: 500 })
  expect logbook.best.get(4) == Score { stars: 2, thousandths_left: 960 }
  expect logbook.best.get(5) == Score { stars: 0, thousandths_left: 500 }
}
