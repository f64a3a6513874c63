// The next two weeks at a glance, for choosing a day.
import locale
import time { Date }
import ../../src/guides { Outlook }
import ./standing_badge { StandingIcon }

pub view OutlookStrip(days: List<Outlook>, chosen: Date, on.choose: Date) {
  <div class="outlook" role="group" aria-label="The next two weeks">
    for outlook in days {
      label = "{locale.date(outlook.day, :month_and_day)}: {outlook.standing.label}"
      <button
        class="plain is-{outlook.standing.name}"
        aria-label={label}
        title={label}
        aria-pressed={outlook.day == chosen}
        on.click={on.choose(outlook.day)}
      >
        <small>{locale.date(outlook.day, :short_weekday)}</small>
        <b>"{outlook.day.day}"</b>
        <StandingIcon standing={outlook.standing}/>
      </button>
    }
  </div>
}
