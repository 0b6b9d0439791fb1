import ./helpers { fresh, march }
import ./records { Delivery, Food, Freezing, FreezerDays, Mixture, Origin, Stamp }

fn add(edit db: State, origin: Origin, numbers: List<Int>) {
  made = Stamp { user_id: "ann", at: Moment.epoch() }
  db.containers.insert(db.containers.size() + 1, Container {
    origin,
    sources: fresh(numbers),
    made,
    made_on: march(10),
  })
}

fn delivered(food_id: Str, day: Int, printed_date: Date? = none) -> Origin {
  :delivery(Delivery { food_id, grams: 500, delivered_on: march(day), printed_date })
}

fn with_foods() -> State {
  var db = State {}
  db.foods.insert("cream", Food { name: "Cream", keeps_days: 5 })
  db.foods.insert("dill", Food { name: "Dill", keeps_days: 3 })
  db.foods.insert("dip", Food { name: "Dip", keeps_days: 2 })
  db
}

test "a printed date counts only if it's sooner than the shelf life's" {
  (printed, expected) = each((12, 12), (14, 14), (30, 14))
  var db = with_foods()
  add(edit db, delivered("cream", 9, march(printed)), [1])
  expect earliest(db, fresh([1]))?.day == march(expected)
}

test "a mixture's own days count only if they end before every ingredient's" {
  (dill_day, expected, number) = each((8, 11, 2), (9, 12, 2), (10, 12, 3))
  var db = with_foods()
  add(edit db, delivered("cream", 9), [1])
  add(edit db, delivered("dill", dill_day), [2])
  add(edit db, :mixture(Mixture { name: "Dip", food_id: "dip" }), [1, 2, 3])
  expect earliest(db, fresh(each([1, 2, 3], [3, 2, 1])))
    == Deadline { day: march(expected), source: Source { number } }
}

test "a mixture that isn't listed sets no limit" {
  var db = with_foods()
  add(edit db, delivered("cream", 9), [1])
  add(edit db, :mixture(Mixture { name: "Special", food_id: none }), [1, 2])
  expect earliest(db, fresh([1, 2])) == Deadline { day: march(14), source: Source { number: 1 } }
}

test "of one delivery that's in a mixture both fresh and thawed, the earlier date counts" {
  (thawed_on, expected) = each((10, 12), (13, 14))
  var db = with_foods()
  _ = db.foods.update("cream", it => { it.freezer_days = FreezerDays { frozen: 30, thawed: 2 } })
  add(edit db, delivered("cream", 9), [1])
  freezing = Freezing { frozen_on: :day(march(10)), thawed_on: march(thawed_on) }
  (unfrozen, thawed) = (Source { number: 1 }, Source { number: 1, freezing })
  expect earliest(db, each([unfrozen, thawed], [thawed, unfrozen]))?.day == march(expected)
}
