import ./geometry { Rect }
import ./samples { hull_without, rect_in_cm, sailed_well }

test percent_text {
  1000 => "100%"
  999  => "99.9%"
  905  => "90.5%"
  7    => "0.7%"
}

test mark_text {
  none                                       => "missed"
  Mark { cm_late: 0, degrees_too_far: 0 }    => "on time, on line"
  Mark { cm_late: 24, degrees_too_far: -1 }  => "24 cm late, 1° short"
  Mark { cm_late: -1, degrees_too_far: 180 } => "1 cm early, 180° too far"
}

fn report_on(hull: Hull) -> List<Text> {
  [inspection_title(hull), leak_report(hull), course_report(hull)]
}

test "the inspection says what the damage is, and what it will do" {
  expect report_on(Hull()) == ["Not a scratch", "All ten compartments are sound.", "True"]
  expect report_on(hull_without([rect_in_cm(-16, 52, -12, 90)]))
    == ["Only the paintwork", "All ten compartments are sound.", "Wanders"]
  expect report_on(hull_without([rect_in_cm(-40, -90, -24, -30)]))
    == ["Out, more or less", "Breached: port aft, port midships.", "Veers left"]
  expect inspection_title(hull_without([rect_in_cm(-200, 20, 200, 90)])) == "Most of it is out"
  expect inspection_title(hull_without([rect_in_cm(-200, -20, 200, 90)])) == "Some of it is out"
  expect course_report(hull_without([rect_in_cm(-200, 20, 200, 90)])) == "Veers right"
}

fn verdict_without(bite: Rect) -> Words { verdict(sailed_well(hull_without([bite]))) }

test "the verdict says how the voyage ended" {
  expect verdict(sailed_well(Hull())).heading == "Worth every year"
  expect verdict_without(rect_in_cm(-16, 52, -12, 90)).heading == "Home and dry"
  expect verdict_without(rect_in_cm(-16, 40, -12, 90))
    == Words("Home and damp", "The bucket kept up, just.")
  expect verdict_without(rect_in_cm(-40, 40, 40, 90)).line.contains("% full of pond")
  expect verdict_without(rect_in_cm(-200, -40, 200, 90)).line
    .starts_with("She sank short of buoy 1.")
}

test "the verdict mentions half pace only if that cost a star" {
  whole = sailed_well(Hull())
  expect pace_remark(whole, :half) == "Half pace earns two stars at most."
  expect pace_remark(whole, :full) is none
  expect pace_remark(sailed_well(hull_without([rect_in_cm(-16, 52, -12, 90)])), :half) is none
}
