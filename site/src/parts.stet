// The small pieces that show a container and its day, on every screen.
import locale
import time { Date }
import ../../share/weights { weight_text }
import ../../src/summaries { Summary }

// As in "Thu, Mar 4". The year is added if it isn't this one.
pub fn day_text(day: Date, today: Date) -> Text {
  "{locale.date(day, :short_weekday)}, {date_text(day, today)}"
}

pub fn date_text(day: Date, today: Date) -> Text {
  locale.date(day, if day.year == today.year { :month_and_day } else { :medium })
}

pub fn days_text(days: Int) -> Text { days.with_noun("day", "days") }

// The colors are those of the day stickers that kitchens already put on their tubs.
pub view DayDot(day: Date) {
  <span class="day-dot weekday-{day.weekday()}">{locale.date(day, :short_weekday)}</span>
}

pub view Day(day: Date, today: Date) {
  <span class="day"><DayDot day={day}/>" {date_text(day, today)}"</span>
}

pub fn holds_text(container: Summary) -> Text { "It holds {weight_text(container.grams_left)}." }

pub fn totals_text(containers: [Summary]) -> Text {
  weight = weight_text(containers.sum(container => container.grams_left))
  "{containers.size.with_noun("container", "containers")}, {weight}"
}

pub view WhatAndWhere(container: Summary) {
  <div class="what">
    <ContainerLink name={container.name} number={container.number}/>
    <FrozenBadge container={container}/>
    " "
    <small>{stock_text(container)}</small>
  </div>
}

fn stock_text(container: Summary) -> Text {
  if container.grams_left == 0 { return "Empty" }
  weight = weight_text(container.grams_left)
  if container.place.is_empty() { weight } else { "{weight} · {container.place}" }
}

pub view ContainerLink(name: Str, number: Int) {
  <a class="container-link" href="/containers/{number}">
    {name} " " <span class="tag">"#{number}"</span>
  </a>
}

pub view FrozenBadge(container: Summary) {
  if container.condition is :frozen { " " <span class="badge frozen">"Frozen"</span> }
}

// What a label says besides its food and its date. This never changes, so no label lacks it.
pub fn label_warning(container: Summary) -> Literal? {
  match container.condition {
    :fresh => none
    :frozen => "Frozen"
    :thawed => "Don't refreeze"
  }
}

// A badge for a container that's out of time, or nearly.
pub view Urgency(container: Summary, today: Date) {
  days_left = container.last_day.day_number() - today.day_number()

  if container.grams_left == 0 or days_left > 1 { return }
  " "
  match days_left {
    0 => <span class="badge warning">"Today"</span>
    1 => <span class="badge">"Tomorrow"</span>
    else => <span class="badge danger">"Discard"</span>
  }
}
