// People, seen from above.
import browser
import ../rules/vector { Placement }
import ./pen { Pen, at, disc, line, oval }

pub table Person | shirt: Str | skin: Str | hair: Str {
  builder        | "#2f6f9f"  | "#f0c29a" | "#e9e6df"
  neighbor       | "#e9a23b"  | "#9a6540" | "#2a1c18"
  niece          | "#4fa37a"  | "#f3cba8" | "#b4512a"
}

// `gait` goes up as they walk, and `reach` is how far in front of them their hands are.
pub fn paint_person(pen: Pen, person: Person, place: Placement, gait: F64, reach: F64) {
  at(pen, place, () => {
    oval(pen, "rgb(10 8 20 / 0.25)", 2.0, 4.0, 17.0, 25.0)
    for side in [-1.0, 1.0] {
      oval(pen, "#2b2226", 13.0 * side * gait.sin() - 2.0, 9.0 * side, 10.0, 5.5)
      line(pen, person.shirt, 8.5, 0.0, 17.0 * side, reach - 4.0, 14.0 * side)
      disc(pen, person.skin, reach, 13.5 * side, 4.8)
    }

    oval(pen, person.shirt, 0.0, 0.0, 12.0, 21.0)
    disc(pen, person.skin, 13.0, 0.0, 2.8)
    disc(pen, person.skin, 3.0, 0.0, 10.5)
    disc(pen, person.hair, 0.5, 0.0, 10.5)
    if person == :builder { disc(pen, person.skin, 3.5, 0.0, 7.0) }
    if person == :niece { oval(pen, person.hair, -13.0, 2.0 * gait.sin(), 7.0, 4.0) }
  })
}
