// The houses on Shipwright Lane. A house's number settles its basement, so it's the same for
// everyone, and the basements get harder up to number 12.
import ./geometry { cm }

pub const last_house = 999
pub const hardest_house = 12

pub type House = Int where 1 <= it <= last_house, "The houses go from 1 to 999."

pub table turn_count(house: House) -> Int {
  1      => 2
  2      => 3
  3..=4  => 4
  5..=6  => 5
  7..=8  => 6
  9..=10 => 7
  else   => 8
}

// The room to spare on each side of the boat, when it goes through the middle of a doorway.
pub fn clearance(house: House) -> Int { (38 - 2 * min(house, hardest_house)) * cm }
