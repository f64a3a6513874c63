// A route's label on each of the next 14 days.
part of guides

pub data Outlook { key day: Date, standing: Standing }

const outlook_days = 14

// Most days have the same closures as the one before, and so needn't be planned again.
fn outlook(ground: Ground, route: Route, prefer: Preference, today: Date) -> List<Outlook> {
  claim every it in result { it.is_right(route, prefer, ground) }

  var days = List<Outlook>()
  for day in today.through(calendar.days_after(today, outlook_days - 1)) {
    invariant every it in days { it.is_right(route, prefer, ground) }

    standing = if days.last() is some(last)
        and ground.closed_on(last.day) == ground.closed_on(day) {
      last.standing
    } else {
      standing_on(day, route, prefer, ground)
    }

    days.push(Outlook { day, standing })
  }

  days
}

fn standing_on(day: Date, route: Route, prefer: Preference, ground: Ground) -> Standing {
  walk.standing(ground.offer(route, :forward, day, prefer: prefer))
}

spec fn Outlook.is_right(self, route: Route, prefer: Preference, ground: Ground) -> Bool {
  standing_on(@day, route, prefer, ground) returns _
    and @standing == standing_on(@day, route, prefer, ground)
}
