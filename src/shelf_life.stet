// The last good day of one ingredient, whether it's fresh, frozen or thawed.
import time { Date }
import ./records { Food, FreezerDays, Freezing }

// What a delivery or a listed mixture is dated by. `since` is its day of delivery or of mixing.
pub data ShelfLife { food: Food, since: Date, printed_date: Date? = none }

// A last good day after a freezing, and the rule that gave it.
pub data ColdLimit { day: Date, rule: ColdRule, is_by_cleared_days: Bool = false }

// Each number is the days that were counted.
pub type ColdRule =
  | days_frozen(Int)      // It's still frozen.
  | days_left(Int)        // It's thawed, and had fewer days left than its days thawed.
  | days_thawed(Int)      // It's thawed, and had at least that many left.
  | pack                  // It arrived frozen, and the date on its pack is sooner.
  | cannot_be_frozen      // Its food has no days frozen, so it has its unfrozen date.
  | frozen_too_late       // It was past its date when frozen, and keeps that date.
  | thawed_too_late(Int)  // It was past its frozen date when thawed, and keeps that date.

pub fn ShelfLife.last_day(self, freezing: Freezing?) -> Date {
  if freezing is some(cold) { @cold_limit(cold).day } else { @unfrozen_limit() }
}

// A date on the pack can shorten the chef's shelf life, and never lengthens it.
pub fn ShelfLife.unfrozen_limit(self) -> Date {
  spec by_shelf_life = keeps_until(@since, @food)
  claim result <= by_shelf_life and result <= (@printed_date else by_shelf_life)
  claim result == by_shelf_life or result == @printed_date

  last_day = keeps_until(@since, @food)
  if @printed_date is some(printed) and printed < last_day { printed } else { last_day }
}

// The last good day of an ingredient that has been frozen, whether or not it has been thawed since.
pub fn ShelfLife.cold_limit(self, freezing: Freezing) -> ColdLimit {
  claim result.day.day_number() == last_cold_day(self, freezing)

  // Freezing buys no time out of the freezer, even if it arrived frozen or its day was chosen.
  claim if freezing.frozen_on is :arrival | :backdated(_) and freezing.thawed_on is some(thawed) {
    result.day.day_number() - max(@since, thawed).day_number() <= @food.keeps_days
  }

  stay = @freezer_stay(freezing)
  if stay.days_left < 0 {
    return ColdLimit { day: stay.good_through, rule: :frozen_too_late }
  }

  // A food's days frozen replace the date that it had. Cleared days can only shorten that date, and
  // the pack can only shorten either.
  unfrozen = ColdLimit { day: stay.good_through, rule: :cannot_be_frozen }
  by_food = if @food.freezer_days is some(days) {
    stay.limit_by(days)
  } else {
    unfrozen.capped_by(@food.cleared_days.map(days => stay.limit_by(days).as_cleared()))
  }

  by_food.capped_by(stay.pack_date.map(day => ColdLimit { day, rule: :pack }))
}

// On a tie, it keeps its own reason.
fn ColdLimit.capped_by(self, cap: ColdLimit?) -> ColdLimit {
  if cap is some(sooner) and sooner.day < @day { sooner } else { self }
}

fn ColdLimit.as_cleared(self) -> ColdLimit { ColdLimit { ..self, is_by_cleared_days: true } }

// An ingredient's time in the freezer, and how it stood when it went in.
data FreezerStay {
  frozen_on: Date,
  thawed_on: Date?,
  good_through: Date,  // its last good day until then
  days_left: Int,  // the most that it has once thawed, which is negative if it was past its date
  pack_date: Date? = none,  // a date that still holds, frozen or thawed
}

// This is the only place where the three ways of being frozen differ.
fn ShelfLife.freezer_stay(self, freezing: Freezing) -> FreezerStay {
  thawed_on = freezing.thawed_on
  match freezing.frozen_on {
    // It has all of its ordinary days left, since the date on its pack is for frozen food.
    :arrival => {
      good_through = keeps_until(@since, @food)
      days_left = days_between(@since, good_through)
      FreezerStay {
        frozen_on: @since,
        thawed_on,
        good_through,
        days_left,
        pack_date: @printed_date,
      }
    }

    // It came fresh, so its pack limits the days that it has left, and counts for nothing after.
    // Those days start at the freezing, even if a new time zone has put that before `since`.
    :day(frozen_on) => {
      good_through = @unfrozen_limit()
      days_left = days_between(frozen_on, good_through)
      FreezerStay { frozen_on, thawed_on, good_through, days_left }
    }

    // The same, but a cook chose the day, and it may be before `since`: a mixture can be entered
    // late too, and a delivery corrected to a later day. The days between were never the food's to
    // keep, so counting them would let an earlier day buy time out of the freezer.
    :backdated(frozen_on) => {
      good_through = @unfrozen_limit()
      days_left = days_between(max(frozen_on, @since), good_through)
      FreezerStay { frozen_on, thawed_on, good_through, days_left }
    }
  }
}

// The date that a food's days frozen and thawed give it, if it was in date when it was frozen.
fn FreezerStay.limit_by(self, days: FreezerDays) -> ColdLimit {
  require @days_left >= 0

  frozen_limit = days_after(@frozen_on, days.frozen)
  thawed_on = @thawed_on
    else return ColdLimit { day: frozen_limit, rule: :days_frozen(days.frozen) }
  if frozen_limit < thawed_on {
    return ColdLimit { day: frozen_limit, rule: :thawed_too_late(days.frozen) }
  }

  if @days_left < days.thawed {
    ColdLimit { day: days_after(thawed_on, @days_left), rule: :days_left(@days_left) }
  } else {
    ColdLimit { day: days_after(thawed_on, days.thawed), rule: :days_thawed(days.thawed) }
  }
}

pub fn keeps_until(start: Date, food: Food) -> Date {
  claim result.day_number() == min(start.day_number() + food.keeps_days, last_date.day_number())

  days_after(start, food.keeps_days)
}

fn days_after(start: Date, days: Size) -> Date {
  claim result.day_number() == min(start.day_number() + days, last_date.day_number())

  start.plus_days(days) else last_date
}

fn days_between(start: Date, end: Date) -> Int { end.day_number() - start.day_number() }

const last_date = Date { year: 9999, month: 12, day: 31 }

// ## The terms of the claims above
// These restate NOTES.md's rules in day numbers, apart from the code that they check.

// The last good day of an ingredient that has been frozen, by whichever days its food has now.
spec fn last_cold_day(life: ShelfLife, freezing: Freezing) -> Int {
  unfrozen = life.unfrozen_limit().day_number()
  match (life.food.freezer_days, life.food.cleared_days) {
    (some(days), _) => last_day_if_given(life, days, freezing)
    (none, some(cleared)) => min(unfrozen, last_day_if_given(life, cleared, freezing))
    (none, none) => unfrozen
  }
}

// What that day would be if its food had `days` as its days frozen and thawed.
spec fn last_day_if_given(life: ShelfLife, days: FreezerDays, freezing: Freezing) -> Int {
  unfrozen = life.unfrozen_limit().day_number()
  (frozen_on, good_through, cap) = match freezing.frozen_on {
    :day(day) | :backdated(day) => (day.day_number(), unfrozen, last_date.day_number())
    :arrival => (
      life.since.day_number(),
      keeps_until(life.since, life.food).day_number(),
      (life.printed_date else last_date).day_number(),
    )
  }

  days_left = if freezing.frozen_on is :backdated(_) {
    min(good_through - frozen_on, good_through - life.since.day_number())
  } else {
    good_through - frozen_on
  }

  if days_left < 0 { return unfrozen }
  frozen = min(frozen_on + days.frozen, cap)
  thawed_on = freezing.thawed_on else return frozen
  if frozen < thawed_on.day_number() { return frozen }
  min(thawed_on.day_number() + min(days_left, days.thawed), cap)
}
