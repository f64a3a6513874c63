import ../../share/walk { Totals }
import ./wording

pub view TotalsView(totals: Totals) {
  <dl class="stats totals">
    <div><dt>"Distance"</dt><dd>{wording.distance(totals.distance)}</dd></div>
    <div><dt>"Climb"</dt><dd>{wording.height(totals.climb)}</dd></div>
    <div><dt>"Descent"</dt><dd>{wording.height(totals.descent)}</dd></div>
    <div><dt>"Time, with no stops"</dt><dd>{wording.minutes(totals.minutes())}</dd></div>
  </dl>
}
