import ./hull { Hull }
import ./samples { sailed_well }

test "a breach scrapes and cracks, but only as it happens" {
  breached = Tally { steps: 3, cells_lost: 9, leaks: 1 }
  expect breached.cues_since(Tally { steps: 3, cells_lost: 4 }) == [:scrape, :crack]
  expect breached.cues_since(breached).is_empty()
}

test "starting again is silent" {
  expect Tally {}.cues_since(Tally { steps: 80, cells_lost: 9, leaks: 1, is_won: true }).is_empty()
}

test "a buoy rings a bell, and coming home has a fanfare instead" {
  expect Tally { marks: 3 }.cues_since(Tally { marks: 2 }) == [:bell]
  expect Tally.of_voyage(sailed_well(Hull())).cues_since(Tally { marks: 3 }) == [:fanfare]
}
