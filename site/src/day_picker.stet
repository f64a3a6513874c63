import locale
import time { Date }

// `date` is none for today, so that a page that's bookmarked doesn't stay on the day that it was.
pub view DayPicker(edit date: Date?, day: Date, today: Date) {
  <div class="day-picker">
    <label>
      "Walking on"
      <input
        type="date"
        value={@date else today}
        on.change={@date = if value == today { none } else { value }}
      />
    </label>
    if day != today {
      <button class="link" on.click={@date = none}>"Back to today"</button>
    }
  </div>
}

pub view PastDayWarning(day: Date, today: Date) {
  if day < today {
    <p class="alert warning">
      "{locale.date(day, :long)} has already passed. Choose the day that you'll be walking."
    </p>
  }
}
