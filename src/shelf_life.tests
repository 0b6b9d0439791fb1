import ./helpers { march }
import ./records { FreezerDays }

// It keeps 3 days, 10 frozen and 2 thawed, and came on March 1.
fn salmon(printed: Int? = none) -> ShelfLife {
  freezer_days = FreezerDays { frozen: 10, thawed: 2 }
  food = Food { name: "Salmon", keeps_days: 3, freezer_days }
  ShelfLife { food, since: march(1), printed_date: printed.map(march) }
}

fn frozen(day: Int, thawed: Int? = none) -> Freezing {
  Freezing { frozen_on: :day(march(day)), thawed_on: thawed.map(march) }
}

fn backdated(day: Int, thawed: Int? = none) -> Freezing {
  Freezing { ..frozen(day, thawed), frozen_on: :backdated(march(day)) }
}

fn arrived_frozen(thawed: Int? = none) -> Freezing {
  Freezing { frozen_on: :arrival, thawed_on: thawed.map(march) }
}

fn ends(day: Int, rule: ColdRule) -> ColdLimit { ColdLimit { day: march(day), rule } }

test "frozen food keeps its days frozen, if it was in date" {
  expect salmon().cold_limit(frozen(4)) == ends(14, :days_frozen(10))
  expect salmon(printed: 2).cold_limit(frozen(2)) == ends(12, :days_frozen(10))
  expect salmon().cold_limit(frozen(5, each(none, some(6)))) == ends(4, :frozen_too_late)
  expect salmon(printed: 2).cold_limit(frozen(3)) == ends(2, :frozen_too_late)
}

test "thawed food has the days that it had left, up to its days thawed" {
  expect salmon().cold_limit(frozen(1, 8)) == ends(10, :days_thawed(2))
  expect salmon().cold_limit(frozen(3, 8)) == ends(9, :days_left(1))
  expect salmon().cold_limit(frozen(4, 8)) == ends(8, :days_left(0))
  expect salmon(printed: 2).cold_limit(frozen(1, 8)) == ends(9, :days_left(1))
}

test "food can be thawed on its last frozen day, and after that keeps its frozen date" {
  expect salmon().cold_limit(frozen(1, 11)) == ends(13, :days_thawed(2))
  expect salmon().cold_limit(frozen(1, 12)) == ends(11, :thawed_too_late(10))
}

test "a freezing that's entered later counts as if it had been entered on its day" {
  (life, day) = (salmon(printed: each(none, some(2))), each(1..=5))
  thawed = each(none, some(8), some(14))
  expect life.cold_limit(backdated(day, thawed)) == life.cold_limit(frozen(day, thawed))
}

test "a chosen day that's before the food's first gives it no more days" {
  var life = salmon()
  (life.since, life.food.keeps_days) = (march(4), 1)
  expect life.cold_limit(backdated(2)) == ends(12, :days_frozen(10))
  expect life.cold_limit(backdated(2, 8)) == ends(9, :days_left(1))

  // Only a new time zone puts a freezing there with no choice of day, and that counts as it did.
  expect life.cold_limit(frozen(3, 8)) == ends(10, :days_thawed(2))
}

test "a pack caps what arrived frozen, and doesn't use up its days" {
  expect salmon().cold_limit(arrived_frozen()) == ends(11, :days_frozen(10))
  expect salmon(printed: 9).cold_limit(arrived_frozen()) == ends(9, :pack)
  expect salmon(printed: 9).cold_limit(arrived_frozen(6)) == ends(8, :days_thawed(2))
  expect salmon(printed: 9).cold_limit(arrived_frozen(each(8, 10, 12))) == ends(9, :pack)
}

test "a food that has no days frozen keeps its unfrozen date" {
  var life = salmon(printed: each(none, some(2)))
  life.food.freezer_days = none
  freezing = each(frozen(2), frozen(2, 9), arrived_frozen(), arrived_frozen(9))
  expect life.last_day(freezing) == life.last_day(none)
}

test "cleared days count only where they end before the unfrozen date" {
  var life = salmon()
  life.food = Food { name: "Salmon", keeps_days: 12, cleared_days: life.food.freezer_days }
  (freezing, day, rule) = each<(Freezing, Int, ColdRule)>(
    (frozen(2), 12, :days_frozen(10)),
    (arrived_frozen(), 11, :days_frozen(10)),
    (backdated(2, 5), 7, :days_thawed(2)),
    (frozen(1, 12), 11, :thawed_too_late(10)),
  )
  expect life.cold_limit(freezing) == ColdLimit { ..ends(day, rule), is_by_cleared_days: true }
  expect life.cold_limit(each(frozen(3), frozen(4), frozen(2, 12))) == ends(13, :cannot_be_frozen)

  life.printed_date = march(6)
  expect life.cold_limit(arrived_frozen()) == ends(6, :pack)
}

test "a pack is the reason for a date only where it's sooner than the food's own" {
  expect salmon(printed: 11).cold_limit(arrived_frozen()) == ends(11, :days_frozen(10))

  (printed, limit) = each((4, ends(4, :cannot_be_frozen)), (3, ends(3, :pack)))
  var life = salmon(printed)
  life.food.freezer_days = none
  expect life.cold_limit(arrived_frozen()) == limit
}

test "days are counted across a leap day and a new year" {
  (start, expected) = each(("2028-02-27", "2028-03-01"), ("2027-12-30", "2028-01-02"))
  dill = Food { name: "Dill", keeps_days: 3 }
  expect "{keeps_until(Date.parse(start) else never, dill)}" == expected
}
