import ./design
import ./vector { Placement, Vector }

const facing_east = Pose { x: 500 * cm, y: 200 * cm, heading: Heading(0) }
const starboard_bow = Cell { ahead: 100, across: 30, compartment: none }

test "a cell goes round the mast as the boat turns clockwise" {
  expect facing_east.place(starboard_bow) == Point { x: 600 * cm, y: 230 * cm }
  expect facing_east.turned(90 * degree).place(starboard_bow) == Point { x: 470 * cm, y: 300 * cm }
  expect facing_east.turned(-90 * degree).place(starboard_bow) == Point { x: 530 * cm, y: 100 * cm }
}

test "the boat moves the way that it points" {
  expect facing_east.moved(50 * cm).mast() == Point { x: 550 * cm, y: 200 * cm }
  expect facing_east.turned(-30 * degree).moved(100 * cm).mast() == Point { x: 586_600, y: 150_000 }
}

test "a turn and its opposite cancel" (angle: i16) {
  expect facing_east.turned(angle).turned(-Int(angle)) == facing_east
}

test "starboard is on the right, looking forward" {
  south = Point { x: 500 * cm, y: 260 * cm }
  expect facing_east.offset_of(south) == 60 * cm
  expect facing_east.turned(180 * degree).offset_of(south) == -60 * cm
}

test "at every angle, the rules and the picture put a cell within 2 mm of each other" {
  for angle in 0..360 * degree {
    pose = facing_east.turned(angle)
    drawn = Placement.of(pose)
    expect (drawn.angle.to_degrees() - F64(angle) / 4.0).abs() < 1e-9
    for cell in design.gunwale {
      gap = Vector.of(pose.place(cell)) - drawn.spot(F64(cell.ahead), F64(cell.across))
      expect gap.length() < 0.2
    }
  }
}
