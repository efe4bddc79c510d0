// The figures about a hull, as the page shows them.
import ./hull { Hull }

pub fn percent_text(thousandths: Int) -> Text {
  if thousandths == 1000 { "100%" } else { "{thousandths / 10}.{thousandths % 10}%" }
}

pub fn leak_list(hull: Hull) -> Text {
  hull.leaks().map(leak => leak.compartment.name()).join(", ")
}

test percent_text {
  1000 => "100%"
  999  => "99.9%"
  905  => "90.5%"
  7    => "0.7%"
}
