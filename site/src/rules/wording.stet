// What the page says about a haul, a dry run, a hull and a voyage. Fixed labels stay in the views.
import ./basement { Basement }
import ./carry { Pace }
import ./dry_run { DryRun }
import ./haul { Haul }
import ./hull { Hull }
import ./logbook { Score }
import ./pond { marks }
import ./ring { Mark }
import ./voyage { Voyage, veer_of }

// A heading, and a line to go under it.
pub data Words { heading: Text, line: Text }

fn Words.new(take heading: Text, take line: Text) -> Words { Words { heading, line } }

pub fn percent_text(thousandths: Int) -> Text {
  if thousandths == 1000 { "100%" } else { "{thousandths / 10}.{thousandths % 10}%" }
}

// This and the next three are the prompt, which says what's happening and what to do next.
pub fn hauling_words(haul: Haul) -> Words {
  if haul.is_out { return Words("Out!", "Daylight at last") }
  if haul.carry.swing is not none { return Words("Pivoting", "Let go to push") }
  doing = match haul.headway {
    :free => "Pushing"
    :sliding => "Sliding"
    :stuck => "Stuck"
  }

  Words(doing, "Hold to pivot")
}

pub fn dry_run_words(run: DryRun, haul: Haul) -> Words {
  if not run.is_over { return hauling_words(haul) }
  Words(if haul.headway == :stuck { "Stuck" } else { "Through!" }, "End of the dry run")
}

pub fn watching_words(haul: Haul) -> Words {
  if haul.is_out { return Words("It does fit!", "Now it’s your turn") }
  Words(if haul.carry.swing is none { "Button up" } else { "Button down" }, "The recorded route")
}

pub fn sailing_words(voyage: Voyage) -> Words {
  is_leaking = not voyage.leaks.is_empty()
  match voyage.outcome {
    :home => Words("Home!", "Put the kettle on")
    :sunk => Words("Sunk", "It’s only waist deep")
    :afloat if voyage.helm is none =>
      Words(if is_leaking { "Bailing" } else { "Sailing" }, "Hold to steer")
    :afloat => Words("Steering", if is_leaking { "Let go to bail" } else { "Let go to sail on" })
  }
}

pub fn next_mark_text(voyage: Voyage) -> Text {
  if voyage.marks_reached < marks.size - 1 {
    "Make for buoy {voyage.marks_reached + 1} of {marks.size - 1}"
  } else {
    "Make for the jetty"
  }
}

pub fn inspection_title(hull: Hull) -> Text {
  if hull.is_unscratched() { return "Not a scratch" }
  match hull.leaks().size {
    0 => "Only the paintwork"
    1..=3 => "Out, more or less"
    else => if hull.thousandths_left() >= 500 { "Most of it is out" } else { "Some of it is out" }
  }
}

pub fn leak_report(hull: Hull) -> Text {
  names = hull.leaks().map(leak => leak.compartment.name())
  if names.is_empty() { "All ten compartments are sound." } else { "Breached: {names.join(", ")}." }
}

// A slight veer is lost in the wandering that any scrape causes.
pub fn course_report(hull: Hull) -> Text {
  if hull.is_unscratched() { return "True" }
  veer = veer_of(hull)
  if veer.abs() < 15 { "Wanders" } else if veer < 0 { "Veers left" } else { "Veers right" }
}

pub fn turn_name(basement: Basement, turn: Int) -> Text {
  "Turn {turn}, {basement.room_of(turn).kind.label}"
}

pub fn dry_run_title(haul: Haul) -> Text {
  claim (result == "Stuck") == (haul.headway == :stuck)
  claim (result == "Scraped") == (haul.headway != :stuck and not haul.hull.lost.is_empty())
  claim (result == "Clean") == (haul.headway != :stuck and haul.hull.lost.is_empty())

  if haul.headway == :stuck { return "Stuck" }
  if haul.hull.is_unscratched() { "Clean" } else { "Scraped" }
}

pub fn mark_text(mark: Mark?) -> Text {
  Mark { cm_late, degrees_too_far } = mark else return "missed"
  timing = if cm_late == 0 {
    "on time"
  } else {
    "{cm_late.abs()} cm {if cm_late < 0 { "early" } else { "late" }}"
  }

  line = if degrees_too_far == 0 {
    "on line"
  } else {
    "{degrees_too_far.abs()}° {if degrees_too_far < 0 { "short" } else { "too far" }}"
  }

  "{timing}, {line}"
}

pub fn verdict(voyage: Voyage) -> Words {
  if voyage.outcome == :sunk {
    short_of = if voyage.marks_reached == marks.size - 1 {
      "the jetty"
    } else {
      "buoy {voyage.marks_reached + 1}"
    }

    return Words(
      "Gone to the bottom",
      "She sank short of {short_of}. The next boat will be built in the garage.",
    )
  }

  if voyage.hull.is_unscratched() {
    return Words("Worth every year", "Even the ducks are impressed.")
  }

  if voyage.leaks.is_empty() {
    return Words("Home and dry", "The scrapes give her character.")
  }

  if voyage.percent_full() == 0 { return Words("Home and damp", "The bucket kept up, just.") }
  Words("Home and damp", "She came in {voyage.percent_full()}% full of pond, but she came in.")
}

pub fn pace_remark(voyage: Voyage, hauled_at: Pace) -> Text? {
  // It's said just when the pace is all that stood between the boat and its third star.
  claim (result is not none)
    == (hauled_at == :half and voyage.outcome == :home and voyage.hull.lost.is_empty())

  if Score.of(voyage, hauled_at) == Score.of(voyage, :full) { return none }
  "Half pace earns two stars at most."
}
