// The small pieces that show a container, its day and the reason for that, on every screen.
import locale
import time { Date }

// As in "Thu, Mar 4". The year is added if it isn't this one.
pub fn day_text(day: Date, today: Date) -> Text {
  "{locale.date(day, :short_weekday)}, {date_text(day, today)}"
}

pub fn date_text(day: Date, today: Date) -> Text {
  locale.date(day, if day.year == today.year { :month_and_day } else { :medium })
}

// The colors are those of the day stickers that kitchens already put on their tubs.
pub view DayDot(day: Date) {
  <span class="day-dot weekday-{day.weekday()}">{locale.date(day, :short_weekday)}</span>
}

pub view Day(day: Date, today: Date) {
  <span class="day"><DayDot day={day}/>" {date_text(day, today)}"</span>
}

pub view ContainerLink(name: Str, number: Int) {
  <a class="container-link" href="/containers/{number}">
    {name} " " <span class="tag">"#{number}"</span>
  </a>
}
