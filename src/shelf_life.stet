// The last good day of one ingredient, whether it's fresh, frozen or thawed.
import time { Date }
import ./records { Food, FreezerDays, Freezing }

// What a delivery or a listed mixture is dated by. `since` is its day of delivery or of mixing.
pub data ShelfLife { food: Food, since: Date, printed_date: Date? = none }

// The last good day of an ingredient that has been frozen, and the rule that gave it.
pub data ColdLimit { day: Date, rule: ColdRule, is_by_cleared_days: Bool = false }

// Each number is the days that were counted.
pub type ColdRule =
  | days_frozen(Int)
  | days_left(Int)
  | days_thawed(Int)
  | pack
  | cannot_be_frozen
  | frozen_too_late
  | thawed_too_late(Int)

pub fn ShelfLife.last_day(self, freezing: Freezing?) -> Date {
  if freezing is some(cold) { @cold_limit(cold).day } else { @unfrozen_limit() }
}

// A date on the pack can shorten the chef's shelf life, and never lengthens it.
pub fn ShelfLife.unfrozen_limit(self) -> Date {
  spec by_shelf_life = keeps_until(@since, @food)
  claim result <= by_shelf_life and result <= (@printed_date else by_shelf_life)
  claim result == by_shelf_life or result == @printed_date

  last_day = keeps_until(@since, @food)
  if @printed_date is some(printed) and printed < last_day { printed } else { last_day }
}

pub fn ShelfLife.cold_limit(self, freezing: Freezing) -> ColdLimit {
  claim result.day.day_number() == by_the_rules(self, freezing)

  // Freezing buys no time out of the freezer, even if it arrived frozen or its day was chosen.
  claim if freezing.frozen_on is :arrival | :backdated(_) and freezing.thawed_on is some(thawed) {
    result.day.day_number() - max(@since, thawed).day_number() <= @food.keeps_days
  }

  // The pack of a delivery that came fresh only says how long it keeps unfrozen.
  if freezing.frozen_on is :day(day) {
    return after_freezing(@food, @unfrozen_limit(), day, day, freezing.thawed_on)
  }

  // A chosen day may be before the food's first, and the days between were never its to keep.
  if freezing.frozen_on is :backdated(day) {
    return after_freezing(@food, @unfrozen_limit(), max(day, @since), day, freezing.thawed_on)
  }

  limit = after_freezing(@food, keeps_until(@since, @food), @since, @since, freezing.thawed_on)
  if @printed_date is some(printed) and printed < limit.day {
    return ColdLimit { day: printed, rule: :pack }
  }

  limit
}

// `unfrozen` is the last good day that the food had when it was frozen. Its days left are those
// after `aged_until`.
fn after_freezing(
  food: Food,
  unfrozen: Date,
  aged_until: Date,
  frozen_on: Date,
  thawed_on: Date?,
) -> ColdLimit {
  days_left = unfrozen.day_number() - aged_until.day_number()
  if days_left < 0 { return ColdLimit { day: unfrozen, rule: :frozen_too_late } }
  if food.freezer_days is some(days) { return limit_by(days, days_left, frozen_on, thawed_on) }
  if food.cleared_days is some(days) {
    limit = limit_by(days, days_left, frozen_on, thawed_on)
    if limit.day < unfrozen { return ColdLimit { ..limit, is_by_cleared_days: true } }
  }

  ColdLimit { day: unfrozen, rule: :cannot_be_frozen }
}

fn limit_by(days: FreezerDays, days_left: Size, frozen_on: Date, thawed_on: Date?) -> ColdLimit {
  frozen = days_after(frozen_on, days.frozen)
  thawed = thawed_on else return ColdLimit { day: frozen, rule: :days_frozen(days.frozen) }
  if frozen < thawed {
    return ColdLimit { day: frozen, rule: :thawed_too_late(days.frozen) }
  }

  if days_left < days.thawed {
    ColdLimit { day: days_after(thawed, days_left), rule: :days_left(days_left) }
  } else {
    ColdLimit { day: days_after(thawed, days.thawed), rule: :days_thawed(days.thawed) }
  }
}

spec fn by_the_rules(life: ShelfLife, freezing: Freezing) -> Int {
  unfrozen = life.unfrozen_limit().day_number()
  match (life.food.freezer_days, life.food.cleared_days) {
    (some(days), _) => by_the_days(life, days, freezing)
    (none, some(cleared)) => min(unfrozen, by_the_days(life, cleared, freezing))
    (none, none) => unfrozen
  }
}

spec fn by_the_days(life: ShelfLife, days: FreezerDays, freezing: Freezing) -> Int {
  unfrozen = life.unfrozen_limit().day_number()
  (frozen_on, good_through, cap) = match freezing.frozen_on {
    :day(day) | :backdated(day) => (day.day_number(), unfrozen, last_date.day_number())
    :arrival => (
      life.since.day_number(),
      keeps_until(life.since, life.food).day_number(),
      (life.printed_date else last_date).day_number(),
    )
  }

  days_left = if freezing.frozen_on is :backdated(_) {
    min(good_through - frozen_on, good_through - life.since.day_number())
  } else {
    good_through - frozen_on
  }

  if days_left < 0 { return unfrozen }
  frozen = min(frozen_on + days.frozen, cap)
  thawed_on = freezing.thawed_on else return frozen
  if frozen < thawed_on.day_number() { return frozen }
  min(thawed_on.day_number() + min(days_left, days.thawed), cap)
}

pub fn keeps_until(start: Date, food: Food) -> Date {
  claim result.day_number() == min(start.day_number() + food.keeps_days, last_date.day_number())

  days_after(start, food.keeps_days)
}

fn days_after(start: Date, days: Size) -> Date {
  claim result.day_number() == min(start.day_number() + days, last_date.day_number())

  start.plus_days(days) else last_date
}

const last_date = Date { year: 9999, month: 12, day: 31 }
