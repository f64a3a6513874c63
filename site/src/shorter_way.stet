// Lets a party that's short of daylight give up some sights for a shorter walk.
import ../../share/route { Preference }
import ../../src/guides { ShorterWay }
import ./wording

// The choice outlasts a day with no shorter way, and the outlook shows it, so it can be undone
// there too.
pub view ShorterWayChoice(shorter_way: ShorterWay?, edit prefer: Preference) {
  if shorter_way is none and @prefer is :sights { return }

  <div class="card shorter-way" class.screen-only={shorter_way is none}>
    <p role="status">
      if shorter_way is some(way) {
        <strong>
          if way.is_taken { "This is the shorter way. " } else { "Short of daylight? " }
        </strong>
        if way.is_taken { "It's " } else { "There's a shorter way. It's " }
        "{wording.distance(way.totals.distance)}, takes {wording.minutes(way.totals.minutes())}, and misses {wording.sights(way.missed_sight_names)}."
      } else {
        "There's no shorter way on this day. You'll see it on days that have one."
      }
    </p>
    <button class="screen-only" on.click={@prefer = @prefer.other()}>
      if @prefer is :shorter { "Back to the full walk" } else { "Take the shorter way" }
    </button>
  </div>
}
