// The wording of the reason for a date, as in "Dill #2 delivered Mar 1, keeps 3 days".
import time { Date }
import ../../src/summaries { Cause, ColdSpell, Summary }
import ./parts { ContainerLink, date_text, days_text }

// A container isn't named as its own cause, so the dates that come from elsewhere stand out.
pub view Reason(container: Summary, today: Date) {
  if container.cause.number == container.number {
    <span class="muted">{capitalized(basis_text(container.cause, today))}</span>
  } else {
    <CauseText cause={container.cause} today={today}/>
  }
}

fn capitalized(text: Str) -> Text { text[..1].upper_ascii() + text[1..] }

pub view CauseText(cause: Cause, today: Date) {
  <span class="cause">
    <ContainerLink name={cause.name} number={cause.number}/>
    " "
    <small>{basis_text(cause, today)}</small>
  </span>
}

pub fn basis_text(cause: Cause, today: Date) -> Text {
  cold = cause.cold else return unfrozen_text(cause, today)
  text = cold_text(cause, cold, today)
  if cold.is_by_cleared_days { "{text}, by the days that were cleared" } else { text }
}

fn cold_text(cause: Cause, cold: ColdSpell, today: Date) -> Text {
  frozen: Text = match cold.freezing.frozen_on {
    :arrival => "arrived frozen {date_text(cause.since, today)}"
    :day(day) | :backdated(day) => "frozen {date_text(day, today)}"
  }

  thawed = cold.freezing.thawed_on.map(day => Text(", thawed {date_text(day, today)}")) else ""
  match cold.rule {
    :days_frozen(days) => "{frozen}, keeps {days_text(days)} frozen"
    :days_left(days) => "{frozen} with {days_text(days)} left{thawed}"
    :days_thawed(days) => "{frozen}{thawed}, keeps {days_text(days)} thawed"
    :pack => "{frozen}{thawed}, use-by on the pack"
    :cannot_be_frozen => "{unfrozen_text(cause, today)}; {frozen}{thawed}, but has no days frozen"
    :frozen_too_late => "{unfrozen_text(cause, today)}; past its date when {frozen}{thawed}"
    :thawed_too_late(days) => "{frozen}, keeps {days_text(days)} frozen{thawed} when past that date"
  }
}

fn unfrozen_text(cause: Cause, today: Date) -> Text {
  keeps = keeps_text(cause.keeps_days)
  match cause.basis {
    :delivered => "delivered {date_text(cause.since, today)}, {keeps}"
    :mixed => "mixed {date_text(cause.since, today)}, {keeps}"
    :printed => "use-by on the pack"
  }
}

pub fn keeps_text(days: Int) -> Text {
  if days == 0 { "same day only" } else { "keeps {days_text(days)}" }
}
