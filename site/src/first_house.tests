// The presses that take the boat through house 1. Its rings are 660 cm east of the start, and then
// 640 cm north of that.

// A time to push, and then a time to hold the button.
pub type Turn = (Duration, Duration)

pub const right_angle = 2100ms
pub const first_turn: Turn = (5500ms, right_angle)
pub const second_turn: Turn = (5300ms, right_angle)

// Either turn, from where a dry run starts or a boat backs up to.
pub const turn_from_run_up: Turn = (3s, right_angle)

// The boat comes out unscratched.
pub const clean_haul: List<Turn> = [first_turn, second_turn]

// The second turn is 0.4 s early, which leaves 90.2% of the hull and four leaks.
pub const leaky_haul: List<Turn> = [first_turn, (4900ms, right_angle)]

// What's left of these turns once the helpers have already pushed for a while.
pub fn after_pushing(time: Duration, take turns: List<Turn>) -> List<Turn> {
  turns[0].0 -= time
  turns
}

pub fn at_half_pace(turns: [Turn]) -> List<Turn> {
  turns.map(((push, hold)) => (push * 2, hold * 2))
}
