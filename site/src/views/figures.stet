// The two figures that the gauges and the cards give for a hull. They go in a
// `<dl class="figures">`.
import ../rules/hull { Hull }
import ../rules/wording { percent_text }

pub view HullFigures(hull: Hull) {
  <div><dt>"Hull"</dt><dd>{percent_text(hull.thousandths_left())}</dd></div>
  <div><dt>"Leaks"</dt><dd>{hull.leaks().size}</dd></div>
}
