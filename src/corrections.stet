// Correcting a delivery. Only its own row changes, since every other date is worked out from that.
import calls { Edit }
import time { Date }
import zone
import server/backend { Tx, User }
import ../share/weights { weight_text }
import ./access
import ./dates
import ./deliveries { DeliveryDetails, is_saved_as }
import ./ledger
import ./records { Container, Correction, Delivery, Food, Freezing, Source }
import ./shelf_life { ShelfLife }
import ./state { State }

// This is none unless the container is a delivery that can be corrected.
export query details(user: User, db: State, number: Int) -> DeliveryDetails? {
  deliveries.details_of(try correctable(access.container(db, user, number)))
}

export mutation correct(
  user: User,
  edit db: State,
  edit tx: Tx,
  number: Int,
  change: Edit<DeliveryDetails>,
) -> DeliveryDetails {
  spec entered = typed_over(old db, number, change)

  // What was typed is saved, and nothing that counts this delivery outlasts the corrected date.
  claim if succeeds {
    entered is some(typed) and is_saved_as(db, number, typed) and limits_all(db, number, typed)
  }

  // Nothing else changes.
  claim if (old db).containers.row(number) is some(before) {
    db.containers.row(number) is some(after) and keeps_the_rest(before, after)
  }

  claim db.containers.differs_only_at((old db).containers, number)
  claim identical(db, State { ..old db, containers: db.containers })

  // A correction is accepted just when it's fair.
  claim succeeds == (entered is some(typed) and is_fair(old db, number, typed))

  container = access.container(db, user, number)
  was = correctable(container)
    else fail calls.invalid("#{number} isn't a delivery, or has been taken back.")
  now = deliveries.read_details(db, change.over(deliveries.details_of(was)))
  check_possible(container, now)
  if now.food_id != was.food_id { deliveries.check_in_use(db, now.food_id) }

  if now != was {
    corrections = container.corrections + [Correction { was, now, made: ledger.stamp(tx) }]
    db.containers.put(number, Container { ..container, origin: :delivery(now), corrections })
  }

  deliveries.details_of(now)
}

fn correctable(container: Container) -> Delivery? {
  if container.taken_back is none { container.delivery() } else { none }
}

fn check_possible(container: Container, corrected: Delivery) {
  if corrected.delivered_on > container.made_on {
    day = zone.format("%b %-d", container.made_on.start_of_day())
    fail calls.invalid(
      "It was recorded on {day}, so it can't have come later.",
      field: "delivered_on",
    )
  }

  if corrected.grams < container.taken {
    fail calls.invalid(
      "{weight_text(container.taken)} has already been taken from it.",
      field: "weight",
    )
  }
}

// ## The terms of the claims above

// What the cook typed. It's none if there's no such delivery, or it has changed since they saw it.
spec fn typed_over(db: State, number: Int, change: Edit<DeliveryDetails>) -> DeliveryDetails? {
  :delivery(saved) = (try db.containers.row(number)).origin else return none
  some(change.over(deliveries.details_of(saved))) catch _ { none }
}

// `State.rules` keeps the other fields from being rewritten.
spec fn keeps_the_rest(before: Container, after: Container) -> Bool {
  (after.taken, after.poured_in, after.place, after.taken_back)
    == (before.taken, before.poured_in, before.place, before.taken_back)
}

spec fn is_fair(db: State, number: Int, typed: DeliveryDetails) -> Bool {
  db.containers.row(number) is some(container)
    and container.taken_back is none
    and typed.delivered_on <= container.made_on
    and typed.weight.units >= container.taken
    and db.foods.row(typed.food_id else "") is some(food)
    and (not food.is_retired or container.delivery()?.food_id == (typed.food_id else ""))
}

spec fn limits_all(db: State, number: Int, typed: DeliveryDetails) -> Bool {
  db.foods.row(typed.food_id else "") is some(food) and every other: Int {
    every freezing: Freezing? {
      if db.containers.row(other) is some(made) and made.sources.has(Source { number, freezing }) {
        dates.earliest(db, made.sources) is some(found)
          and is_within(found.day, food, typed, freezing)
      }
    }
  }
}

spec fn is_within(day: Date, food: Food, typed: DeliveryDetails, freezing: Freezing?) -> Bool {
  if freezing is some(cold) {
    life = ShelfLife { food, since: typed.delivered_on, printed_date: typed.printed_date }
    day <= life.cold_limit(cold).day
  } else {
    day.day_number() <= typed.delivered_on.day_number() + food.keeps_days
      and day <= (typed.printed_date else day)
  }
}
