// Recording what comes in at the door.
import calls
import fields
import time { Date }
import extra/data_table { Query, ServerPage }
import server/backend { Tx, User }
import ../share/values { ShortText }
import ../share/weights { Kilograms }
import ./facts { grams_in }
import ./kitchen
import ./ledger
import ./records { Delivery, Source }
import ./search
import ./state { State }
import ./summaries { Summary }

// A delivery as its form has it.
pub data DeliveryDetails {
  food_id: Text?,
  weight: Kilograms,
  delivered_on: Date,
  printed_date: Date? = none,
  supplier: ShortText = "",
}

pub data ListedDelivery { container: Summary, grams: Int, delivered_on: Date, supplier: Text }

pub ListedDelivery is fields.Fields

// Returns the new container, for its label. `arrived_frozen` isn't one of the details, since it
// can't be corrected.
export mutation record(
  _user: User,
  edit db: State,
  edit tx: Tx,
  details: DeliveryDetails,
  place: ShortText,
  arrived_frozen: Bool = false,
) -> Summary {
  // What was typed is saved in a new container, and no other container changes.
  claim if succeeds {
    (old db).containers.row(result.number) is none
      and is_saved_as(db, result.number, details)
      and grams_in(db, result.number) == details.weight.units
      and db.containers.differs_only_at((old db).containers, result.number)
  }

  // The cook is told its true date, and that's what its label is taken to say.
  claim if succeeds {
    summaries.is_accurate(db, result)
      and result.labeled_day == result.last_day
      and not result.is_mislabeled
  }

  // It counts itself, and nothing else.
  claim if succeeds {
    db.containers.row(result.number)?.sources == [Source.itself(result.number, arrived_frozen)]
  }

  // It's accepted just when its food is in use and can be frozen if it was, and its day has come.
  claim succeeds
    == ((old db).foods.row(details.food_id else "") is some(listed)
      and not listed.is_retired
      and (not arrived_frozen or listed.freezer_days is not none)
      and details.delivered_on <= kitchen.today(old db, tx.now))

  delivery = read_details(db, details)
  check_in_use(db, delivery.food_id)
  if delivery.delivered_on > kitchen.today(db, tx.now) {
    fail calls.invalid("A delivery can't be dated later than today.", field: "delivered_on")
  }

  food = db.food(delivery.food_id)
  if arrived_frozen and food.freezer_days is none {
    fail calls.invalid(
      "{food.name} can't be frozen, since the chef has given it no days frozen.",
      field: "arrived_frozen",
    )
  }

  number = ledger.add_container(edit db, tx, :delivery(delivery), [], place, arrived_frozen)
  summaries.summarize(db, number, db.container(number))
}

// Whether container `number` is a delivery that says what was typed.
pub spec fn is_saved_as(db: State, number: Int, typed: DeliveryDetails) -> Bool {
  db.containers.row(number) is some(container)
    and container.origin is :delivery(saved)
    and saved.food_id == (typed.food_id else "")
    and saved.grams == typed.weight.units
    and saved.delivered_on == typed.delivered_on
    and saved.printed_date == typed.printed_date
    and saved.supplier == values.trimmed(typed.supplier)
}

pub fn details_of(delivery: Delivery) -> DeliveryDetails {
  // A correction starts from this, so a slip here would be saved along with it.
  claim result.food_id == delivery.food_id and result.weight.units == delivery.grams
  claim result.delivered_on == delivery.delivered_on and result.supplier == delivery.supplier
  claim result.printed_date == delivery.printed_date

  Delivery { food_id, grams, delivered_on, printed_date, supplier } = delivery
  DeliveryDetails {
    food_id,
    weight: weights.kilograms(grams),
    delivered_on,
    printed_date,
    supplier,
  }
}

pub fn read_details(db: State, details: DeliveryDetails) -> Delivery {
  food_id = details.food_id else ""
  if not db.foods.has(food_id) {
    fail calls.invalid("Choose a listed food.", field: "food_id")
  }

  Delivery {
    food_id,
    grams: details.weight.units,
    delivered_on: details.delivered_on,
    printed_date: details.printed_date,
    supplier: values.trimmed(details.supplier),
  }
}

pub fn check_in_use(db: State, food_id: Str) {
  food = db.food(food_id)
  if food.is_retired {
    fail calls.invalid(
      "{food.name} has been retired. Ask the chef to bring it back.",
      field: "food_id",
    )
  }
}

// The newest entries come first.
export query list(_user: User, db: State, query: Query) -> ServerPage<ListedDelivery> {
  numbers = db.containers.all_by(it => it.delivered).reversed().keys()
  search.page_of(db, numbers, query, number => listed(db, number))
}

fn listed(db: State, number: Int) -> ListedDelivery {
  container = db.container(number)
  Delivery { grams, delivered_on, supplier, .. } =
    container.delivery() else panic("only a delivery is indexed as delivered")
  ListedDelivery {
    container: summaries.summarize(db, number, container),
    grams,
    delivered_on,
    supplier,
  }
}
