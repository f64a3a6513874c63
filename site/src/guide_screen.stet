// One route's guide. The direction, the day and any choice of the shorter way are in the address,
// so a link shows the same walk.
import icons { Icon }
import locale
import time { Date }
import ../../share/route { Direction, Preference }
import ../../src/account
import ../../src/guides { Guide, Heading }
import ./closure_alert { ClosureAlert }
import ./day_picker { DayPicker, PastDayWarning }
import ./directions { Directions }
import ./grades { GradeBadge }
import ./height_chart { HeightChart }
import ./layout { Shell }
import ./not_arrived { NotArrived }
import ./outlook_strip { OutlookStrip }
import ./shorter_way { ShorterWayChoice }
import ./totals_view { TotalsView }
import ./trail_map { Marks, TrailMap }

view GuideScreen(
  id: Text,
  edit direction: Direction = :forward,
  edit date: Date? = none,
  edit prefer: Preference = :sights,
) at "/routes/{id}" in Shell {
  live viewer = await Server.account.viewer()
  live guide = await Server.guides.guide(id, @direction, @date, prefer: @prefer)
  live heading = @guide.heading

  <title>{@heading.name}</title>
  <main class="flow">
    <header>
      <hgroup>
        <div class="row"><h1>{@heading.name}</h1><GradeBadge grade={@heading.grade}/></div>
        <p>{@heading.summary}</p>
      </hgroup>
      if @viewer.is_editor {
        <a class="button ghost screen-only" href="/routes/{id}/edit">
          <Icon name={icons.pencil}/>"Edit"
        </a>
      }
      <button class="ghost screen-only wide-only" on.click={Window.print()}>
        <Icon name={icons.printer}/>"Print"
      </button>
    </header>
    <div class="controls screen-only">
      <DirectionPicker guide={@guide} direction={edit @direction}/>
      <DayPicker date={edit @date} day={@guide.day} today={@guide.today}/>
    </div>
    <p class="paper-only">
      "For {locale.date(@guide.day, :full)}, as things stood on {locale.date(@guide.today, :long)}."
    </p>
    <OutlookStrip
      days={@guide.outlook}
      chosen={@guide.day}
      on.choose={@date = if value == @guide.today { none } else { value }}
    />
    <StillShowing
      guide={@guide}
      day={@date else @guide.today}
      direction={@direction}
      prefer={@prefer}
    />
    <PastDayWarning day={@guide.day} today={@guide.today}/>
    if @guide.standing is not :open { <ClosureAlert guide={@guide}/> }
    <ShorterWayChoice shorter_way={@guide.shorter_way} prefer={edit @prefer}/>
    <Walk guide={@guide}/>
    <p class="muted screen-only">
      "Found a path blocked? " <a href="/reports/new">"Report a closure"</a>
    </p>
  </main>
}

view DirectionPicker(guide: Guide, edit direction: Direction) {
  <div class="segmented" role="group" aria-label="Direction">
    for choice in Direction.all key choice {
      <button aria-pressed={choice == @direction} on.click={@direction = choice}>
        {name_of(choice, guide.heading).label}
      </button>
    }
  </div>
}

// What a direction is called on its button, and in the middle of a sentence.
data DirectionName { label: Text, phrase: Text }

fn name_of(direction: Direction, heading: Heading) -> DirectionName {
  if heading.start != heading.finish {
    start = if direction is :forward { heading.start } else { heading.finish }
    return DirectionName { label: "From {start}", phrase: "from {start}" }
  }

  match direction {
    :forward => DirectionName { label: "Usual way", phrase: "the usual way" }
    :reverse => DirectionName { label: "In reverse", phrase: "in reverse" }
  }
}

// On a day with no shorter way, either choice gives the same walk.
view StillShowing(guide: Guide, day: Date, direction: Direction, prefer: Preference) {
  is_other_way = guide.shorter_way is some(way) and way.is_taken != (prefer is :shorter)

  if day == guide.day and direction == guide.direction and not is_other_way { return }

  chosen = way_words(prefer is :shorter)
  shown = if guide.itinerary is none {
    "guide"
  } else {
    way_words(guide.shorter_way?.is_taken == true)
  }

  <NotArrived
    missing="The {chosen} for {locale.date(day, :long)}, {name_of(direction, guide.heading).phrase}, hasn't arrived."
    showing="This is still the {shown} for {locale.date(guide.day, :long)}, {name_of(guide.direction, guide.heading).phrase}."
  />
}

fn way_words(is_shorter: Bool) -> Str {
  if is_shorter { "shorter way" } else { "full walk" }
}

view Walk(guide: Guide) {
  if guide.itinerary is none { <div class="lone-map"><GuideMap guide={guide}/></div> }

  itinerary = guide.itinerary else return

  <TotalsView totals={itinerary.totals}/>
  <div class="beside">
    <div class="drawings">
      <GuideMap guide={guide}/>
      <figure class="card">
        <HeightChart points={itinerary.profile}/>
        <figcaption>"Heights are measured at the junctions, and sketched in between."</figcaption>
      </figure>
    </div>
    <div class="stack"><h2>"Directions"</h2><Directions itinerary={itinerary}/></div>
  </div>
}

view GuideMap(guide: Guide) {
  live walk = (guide.itinerary?.steps else []).map(step => step.leg)
  live marks = Marks {
    walk: @walk,
    skipped: guide.usual
      .map(leg => Text(leg.segment))
      .filter(id => not @walk.any(leg => leg.segment == id)),
    closed: guide.closures.map(notice => Text(notice.closure.segment)),
    sights: guide.sights,
  }

  <TrailMap atlas={guide.atlas} marks={@marks} is_close_up/>
}
