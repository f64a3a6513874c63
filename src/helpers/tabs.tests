// Steps in a tab, and readings of it, that suit several screens.
import test_tabs { BrowserTab, css }
import server/scenarios { wait }

// Reloads the screen, or else looks at another and comes back.
pub fn interrupt(tab: BrowserTab, is_reload: Bool) {
  if is_reload { return tab.reload() }
  tab.click("Network")
  tab.back()
}

pub fn pick_segment(tab: BrowserTab, id: Str) {
  tab.fire_event(css(".trail[data-segment={id}]"), "click")
}

// Clicks a quarter of the way across the sketch map, and three quarters of the way down.
pub fn pick_spot(tab: BrowserTab) {
  box = tab.bounding_box(css(".spot-picker"))
  tab.point_at(css(".spot-picker"), box.width / 4.0, box.height * 3.0 / 4.0)
  tab.pointer_down()
  tab.pointer_up()
}

// Each route's name and then its spans, with this year left out of their days.
pub fn forecast_in(tab: BrowserTab) -> List<Text> {
  wait(3s)  // A page asks an editor's queries for changes every 2 seconds.
  rows = tab.texts(css(".forecast h4, .forecast .span"))
  expect tab.is_visible("No walk changes, on any day from today on.") == rows.is_empty()
  expect tab.screen().contains("wouldn't change are left out.") == not rows.is_empty()
  rows.map(row => row.replace(", 2027", ""))
}
