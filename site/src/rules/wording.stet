// What the page says about a haul, a hull and a voyage.
import ./carry { Button }
import ./haul { Haul, stepped }
import ./hull { Hull }
import ./plan { Plan }
import ./pond { marks }
import ./voyage { Voyage, veer_of }

pub fn percent_text(thousandths: Int) -> Text {
  if thousandths == 1000 { "100%" } else { "{thousandths / 10}.{thousandths % 10}%" }
}

// The prompt: what's happening, and what to do next.
pub fn hauling_words(haul: Haul) -> (Text, Text) {
  if haul.is_out { return ("Out!", "Daylight at last") }
  if haul.carry.swing is not none { return ("Pivoting", "Let go to push") }
  (if haul.is_jammed { "Stuck" } else { "Pushing" }, "Hold to pivot")
}

// After any tick in the basement, the prompt tells the truth about whether the boat moved.
pub proof fn prompt_is_true(haul: Haul, button: Button, plan: Plan) {
  spec next = stepped(haul, button, plan)
  spec says = hauling_words(next).0
  spec has_moved = next.carry.pose.mast() != haul.carry.pose.mast()
  spec is_pushed = button == :up and not next.is_out
  spec unhindered = haul.carry.next(button, plan.route.guide, haul.strain > 0)

  // A boat that's called stuck is just where it was.
  claim if says == "Stuck" { next.carry.pose == haul.carry.pose }

  // A push goes where it's aimed, or is turned aside, or doesn't move the mast at all.
  claim (says == "Pushing") == (is_pushed and has_moved and next.carry.pose == unhindered.pose)
  claim (says == "Sliding") == (is_pushed and has_moved and next.carry.pose != unhindered.pose)
  claim (says == "Stuck") == (is_pushed and not has_moved)
}

pub fn inspection_title(hull: Hull) -> Text {
  if hull.is_unscratched() { return "Not a scratch" }
  match hull.leaks().size {
    0 => "Only the paintwork"
    1..=3 => "Out, more or less"
    else => if hull.thousandths_left() >= 500 { "Most of it is out" } else { "Some of it is out" }
  }
}

pub fn leak_report(hull: Hull) -> Text {
  names = hull.leaks().map(leak => leak.compartment.name())
  if names.is_empty() { "All ten compartments are sound." } else { "Breached: {names.join(", ")}." }
}

// A slight veer is lost in the wandering that any scrape causes.
pub fn course_report(hull: Hull) -> Text {
  if hull.is_unscratched() { return "True" }
  veer = veer_of(hull)
  if veer.abs() < 15 { "Wanders" } else if veer < 0 { "Veers left" } else { "Veers right" }
}

// A title, and a line to go under it.
pub fn verdict(voyage: Voyage) -> (Text, Text) {
  if voyage.outcome == :sunk {
    short_of = if voyage.marks_reached == marks.size - 1 {
      "the jetty"
    } else {
      "buoy {voyage.marks_reached + 1}"
    }

    return (
      "Gone to the bottom",
      "She sank short of {short_of}. The next boat will be built in the garage.",
    )
  }

  if voyage.hull.is_unscratched() { return ("Worth every year", "Even the ducks are impressed.") }
  if voyage.leaks.is_empty() { return ("Home and dry", "The scrapes give her character.") }
  if voyage.percent_full() == 0 { return ("Home and damp", "The bucket kept up, just.") }
  ("Home and damp", "She came in {voyage.percent_full()}% full of pond, but she came in.")
}
