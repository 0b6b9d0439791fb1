// The small pieces that show a container, its day and the reason for that, on every screen.
import locale
import time { Date }
import ../../share/weights { weight_text }
import ../../src/summaries { Cause, ColdSpell, Summary }

// As in "Thu, Mar 4". The year is added if it isn't this one.
pub fn day_text(day: Date, today: Date) -> Text {
  "{locale.date(day, :short_weekday)}, {date_text(day, today)}"
}

pub fn date_text(day: Date, today: Date) -> Text {
  locale.date(day, if day.year == today.year { :month_and_day } else { :medium })
}

// The colors are those of the day stickers that kitchens already put on their tubs.
pub view DayDot(day: Date) {
  <span class="day-dot weekday-{day.weekday()}">{locale.date(day, :short_weekday)}</span>
}

pub view Day(day: Date, today: Date) {
  <span class="day"><DayDot day={day}/>" {date_text(day, today)}"</span>
}

pub fn holds_text(container: Summary) -> Text { "It holds {weight_text(container.grams_left)}." }

pub fn totals_text(containers: [Summary]) -> Text {
  weight = weight_text(containers.sum(container => container.grams_left))
  "{containers.size.with_noun("container", "containers")}, {weight}"
}

pub view WhatAndWhere(container: Summary) {
  <div class="what">
    <ContainerLink name={container.name} number={container.number}/>
    <FrozenBadge container={container}/>
    " "
    <small>{stock_text(container)}</small>
  </div>
}

fn stock_text(container: Summary) -> Text {
  if container.grams_left == 0 { return "Empty" }
  weight = weight_text(container.grams_left)
  if container.place.is_empty() { weight } else { "{weight} · {container.place}" }
}

pub view ContainerLink(name: Str, number: Int) {
  <a class="container-link" href="/containers/{number}">
    {name} " " <span class="tag">"#{number}"</span>
  </a>
}

pub view FrozenBadge(container: Summary) {
  if container.condition is :frozen { " " <span class="badge frozen">"Frozen"</span> }
}

// What a label says besides its food and its date. This never changes, so no label lacks it.
pub fn label_warning(container: Summary) -> Literal? {
  match container.condition {
    :fresh => none
    :frozen => "Frozen"
    :thawed => "Don't refreeze"
  }
}

// A badge for a container that's out of time, or nearly.
pub view Urgency(container: Summary, today: Date) {
  days_left = container.last_day.day_number() - today.day_number()

  if container.grams_left == 0 or days_left > 1 { return }
  " "
  match days_left {
    0 => <span class="badge warning">"Today"</span>
    1 => <span class="badge">"Tomorrow"</span>
    else => <span class="badge danger">"Discard"</span>
  }
}

// A container isn't named as its own cause, so the dates that come from elsewhere stand out.
pub view Reason(container: Summary, today: Date) {
  if container.cause.number == container.number {
    <span class="muted">{capitalized(basis_text(container.cause, today))}</span>
  } else {
    <CauseText cause={container.cause} today={today}/>
  }
}

fn capitalized(text: Str) -> Text { text[..1].upper_ascii() + text[1..] }

pub view CauseText(cause: Cause, today: Date) {
  <span class="cause">
    <ContainerLink name={cause.name} number={cause.number}/>
    " "
    <small>{basis_text(cause, today)}</small>
  </span>
}

pub fn basis_text(cause: Cause, today: Date) -> Text {
  cold = cause.cold else return unfrozen_text(cause, today)
  text = cold_text(cause, cold, today)
  if cold.is_by_cleared_days { "{text}, by the days that were cleared" } else { text }
}

fn cold_text(cause: Cause, cold: ColdSpell, today: Date) -> Text {
  frozen: Text = match cold.freezing.frozen_on {
    :arrival => "arrived frozen {date_text(cause.since, today)}"
    :day(day) | :backdated(day) => "frozen {date_text(day, today)}"
  }

  thawed = cold.freezing.thawed_on.map(day => Text(", thawed {date_text(day, today)}")) else ""
  match cold.rule {
    :days_frozen(days) => "{frozen}, keeps {days_text(days)} frozen"
    :days_left(days) => "{frozen} with {days_text(days)} left{thawed}"
    :days_thawed(days) => "{frozen}{thawed}, keeps {days_text(days)} thawed"
    :pack => "{frozen}{thawed}, use-by on the pack"
    :cannot_be_frozen => "{unfrozen_text(cause, today)}; {frozen}{thawed}, but has no days frozen"
    :frozen_too_late => "{unfrozen_text(cause, today)}; past its date when {frozen}{thawed}"
    :thawed_too_late(days) => "{frozen}, keeps {days_text(days)} frozen{thawed} when past that date"
  }
}

fn unfrozen_text(cause: Cause, today: Date) -> Text {
  keeps = keeps_text(cause.keeps_days)
  match cause.basis {
    :delivered => "delivered {date_text(cause.since, today)}, {keeps}"
    :mixed => "mixed {date_text(cause.since, today)}, {keeps}"
    :printed => "use-by on the pack"
  }
}

pub fn keeps_text(days: Int) -> Text {
  if days == 0 { "same day only" } else { "keeps {days_text(days)}" }
}

fn days_text(days: Int) -> Text { days.with_noun("day", "days") }
