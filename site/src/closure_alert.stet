// Tells a walker what's closed on their route, and what that means for them.
import locale
import ../../src/guides { Guide }
import ../../src/itinerary { DetourNote }
import ./standing_badge { tone }
import ./wording

pub view ClosureAlert(guide: Guide) {
  live on_route =
    guide.closures.filter(notice => guide.usual.any(leg => leg.segment == notice.closure.segment))

  <div class="alert closure-alert {tone(guide.standing)}" role="status">
    <div class="stack">
      <h2>"{headline(guide)} on {locale.date(guide.day, :full)}"</h2>
      for notice in @on_route {
        <p>
          <strong>"{notice.segment_name} is closed {wording.days(notice.closure)}. "</strong>
          {notice.closure.reason}
        </p>
      }
      if guide.itinerary is some(itinerary) {
        for i, detour in itinerary.detours key i { <p>{advice(detour)}</p> }
        if not itinerary.missed_sight_names.is_empty() {
          <p>
            <span class="missed-sights">
              "You'll miss {wording.sights(itinerary.missed_sight_names)}."
            </span>
          </p>
        }
        if not itinerary.missed.is_empty() {
          <p>"You won't get to {locale.list(itinerary.missed)}."</p>
        }
      } else {
        <p>
          "There's no open way round that's within this route's grade. Try another day, or another route."
        </p>
      }
    </div>
  </div>
}

fn headline(guide: Guide) -> Str {
  match guide.standing {
    :open => "Open"
    :detoured => "Follow the detour"
    :cut_short => "This route is cut short"
    :closed => "This route is closed"
  }
}

fn advice(detour: DetourNote) -> Text {
  change = if detour.added > 0 {
    "That adds {wording.distance(detour.added)}."
  } else if detour.added < 0 {
    "That's {wording.distance(-detour.added)} shorter."
  } else {
    "That's the same distance."
  }

  if detour.via.is_empty() {
    return "Leave out the part from {detour.from} and back. {change}"
  }

  "From {detour.from}, take {locale.list(detour.via)} to rejoin the route at {detour.to}. {change}"
}
