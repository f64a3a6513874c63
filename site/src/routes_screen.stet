// The first screen: every route, as it can be walked on one day.
import icons { Icon }
import locale
import time { Date }
import ../../share/trail { Grade }
import ../../src/account
import ../../src/guides { Card }
import ../../src/network
import ../../src/sample
import ./day_picker { DayPicker, PastDayWarning }
import ./grades { GradeBadge }
import ./height_chart { Skyline, shared_span }
import ./layout { Shell }
import ./not_arrived { NotArrived }
import ./standing_badge { StandingBadge }
import ./wording

view RoutesScreen(edit date: Date? = none, edit up_to: Grade = :severe) at "/" in Shell {
  live viewer = await Server.account.viewer()
  live listing = await Server.guides.list(@date)
  live chosen_day = @date else @listing.today
  live shown = @listing.cards.filter(card => card.heading.grade.is_within(@up_to))
  live span = shared_span(@listing.cards.map(card => card.profile))

  <title>"Trail Guides"</title>
  <main class="flow">
    <header>
      <hgroup>
        <h1>"Where shall we walk?"</h1>
        <p>
          "The club's routes on {locale.date(@listing.day, :full)}, with a way round any closure."
        </p>
      </hgroup>
      if @viewer.is_editor {
        <a class="button primary" href="/new-route"><Icon name={icons.plus}/>"Add a route"</a>
      }
    </header>
    if @listing.cards.is_empty() {
      <NoRoutes is_editor={@viewer.is_editor}/>
    } else {
      <div class="controls">
        <DayPicker date={edit @date} day={@listing.day} today={@listing.today}/>
        <label>
          "No harder than"
          <select value={edit @up_to}>
            for grade in Grade.all key grade { <option value={grade.name}>{grade.label}</option> }
          </select>
        </label>
      </div>
      if @chosen_day != @listing.day {
        <NotArrived
          missing="The routes for {locale.date(@chosen_day, :long)} haven't arrived."
          showing="These are still for {locale.date(@listing.day, :long)}."
        />
      }
      <PastDayWarning day={@listing.day} today={@listing.today}/>
      if @shown.is_empty() { <p class="empty">"None of the routes is that easy."</p> }
      <ul class="route-cards">
        for card in @shown key card.heading.id {
          <RouteCard card={card} date={@date} span={@span}/>
        }
      </ul>
    }
  </main>
}

view RouteCard(card: Card, date: Date?, span: Int) {
  live heading = card.heading

  <li class="card route-card">
    <div class="words">
      <h2>
        <a
          href={
            if date is some(day) {
              "/routes/{@heading.id}?date={day}"
            } else {
              "/routes/{@heading.id}"
            }
          }
        >
          {@heading.name}
        </a>
      </h2>
      <p class="muted">{wording.ends(@heading.start, @heading.finish)}</p>
      if not @heading.sight_names.is_empty() {
        <p class="sights">
          <Icon name={icons.star}/>
          "{if @heading.sight_names.size == 1 { "Sight" } else { "Sights" }}: {locale.list(@heading.sight_names)}"
        </p>
      }
      <div class="row">
        <GradeBadge grade={@heading.grade}/><StandingBadge standing={card.standing}/>
      </div>
      if not card.missed_sight_names.is_empty() {
        <small class="missed-sights">"Misses {wording.sights(card.missed_sight_names)}"</small>
      }
      if not card.missed.is_empty() {
        <small class="missed">
          "{if card.missed_sight_names.is_empty() { "Misses" } else { "Also misses" }} {locale.list(card.missed)}"
        </small>
      }
    </div>
    if card.totals is some(totals) {
      <p class="figures">
        <span><Icon name={icons.footprints}/>{wording.distance(totals.distance)}</span>
        <span><Icon name={icons.trending_up}/>"{wording.height(totals.climb)} up"</span>
        <span><Icon name={icons.clock}/>{wording.minutes(totals.minutes())}</span>
      </p>
      <Skyline points={card.profile} span={span}/>
    } else {
      <p class="no-way">"There's no suitable way round a closure on this day."</p>
    }
  </li>
}

view NoRoutes(is_editor: Bool) {
  live atlas = Server.network.atlas()

  <div class="empty">
    <Icon name={icons.signpost}/>
    <p>"There are no routes yet."</p>
    if is_editor {
      <p>
        "Begin by "
        <a href="/network">"entering junctions and segments"</a>
        ", and then chain them into a route."
      </p>
      if @atlas is some(loaded) and loaded.junctions.is_empty() {
        <button on.click={await Server.sample.load()}>"Load a sample dale"</button>
      }
    }
  </div>
}
