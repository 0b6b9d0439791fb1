// A container as the lists show it, with its last good day and the reason for that.
import fields
import time { Date }
import ../share/values { ShortText }
import ./dates
import ./facts { food_in, has_true_label }
import ./records { Condition, Container, Food, Freezing, Label, Source }
import ./shelf_life { ColdLimit, ColdRule, keeps_until }
import ./state { State }

pub data Summary {
  key number: Int,
  name: Text,
  title: Text,  // such as "Cream #12"
  food_id: Text?,
  grams_left: Int,
  place: ShortText,
  last_day: Date,
  cause: Cause,
  condition: Condition,
  is_mislabeled: Bool,
  labeled_day: Date,
  labeled_food: Text?,  // the food that its label names, if that's another
  is_taken_back: Bool,
}

// The delivery or mixture that's responsible for a date. `cold` is none unless it has been frozen,
// and the rest is how it's dated unfrozen.
pub data Cause {
  number: Int,
  name: Text,
  basis: Basis,
  since: Date,
  keeps_days: Int,
  cold: ColdSpell?,
}

pub data ColdSpell { freezing: Freezing, rule: ColdRule, is_by_cleared_days: Bool }

pub spec fn Cause.source(self) -> Source { Source { number: @number, freezing: @cold?.freezing } }

// A date is counted from the day of a delivery or a mixing, unless it's the one on the pack.
pub type Basis = delivered | mixed | printed

pub Summary is fields.Fields

pub fn summarize(db: State, number: Int, container: Container) -> Summary {
  // What's shown is the limit of the ingredient that's named, and nothing in there ends sooner.
  claim container.sources.has(result.cause.source())
  claim dates.own_limit(db, result.cause.source()) == result.last_day
  claim every source in container.sources {
    if dates.own_limit(db, source) is some(limit) { result.last_day <= limit }
  }

  claim names_its_food(db, result.cause)
  claim result.number == number and result.grams_left == container.grams_left()
  claim result.condition == container.condition()
  claim if identical(db.containers.row(number), some(container)) { is_accurate(db, result) }

  deadline = dates.deadline(db, container.sources)
  (name, food_id) = (name_of(db, container), db.food_id_of(container))
  label = db.labels.get(number) else panic("each container is labeled as it's made")
  Summary {
    number,
    name,
    title: "{name} #{number}",
    food_id,
    grams_left: container.grams_left(),
    place: container.place,
    last_day: deadline.day,
    cause: cause_of(db, deadline.source),
    condition: container.condition(),
    is_mislabeled: label != Label { food_id, day: deadline.day },
    labeled_day: label.day,
    labeled_food: if label.food_id is some(id) and label.food_id != food_id {
      db.food(id).name
    } else {
      none
    },
    is_taken_back: container.taken_back is not none,
  }
}

pub fn name_of(db: State, container: Container) -> Text {
  whole = if container.origin.part_of() is some(number) { db.container(number) } else { container }
  match whole.origin {
    :delivery(delivery) => db.food(delivery.food_id).name
    :mixture(mixture) => if mixture.food_id is some(id) { db.food(id).name } else { mixture.name }
    :portion(_) | :frozen(_) | :thawed(_) => panic("a whole is a delivery or a mixture")
  }
}

pub fn cause_of(db: State, source: Source) -> Cause {
  claim result.source() == source and names_its_food(db, result)

  life = dates.shelf_life_of(db, source.number)
    else panic("only a delivery or a listed mixture sets a date")
  basis: Basis = if life.unfrozen_limit() < keeps_until(life.since, life.food) {
    :printed
  } else if db.container(source.number).origin is :mixture(_) {
    :mixed
  } else {
    :delivered
  }

  Cause {
    number: source.number,
    name: life.food.name,
    basis,
    since: life.since,
    keeps_days: life.food.keeps_days,
    cold: source.freezing.map(freezing => {
      ColdLimit { rule, is_by_cleared_days, .. } = life.cold_limit(freezing)
      ColdSpell { freezing, rule, is_by_cleared_days }
    }),
  }
}

// Whether a summary has its container's weight, food and condition, and the earliest limit of all
// that it counts, and asks for a new label just when the old one is wrong.
pub spec fn is_accurate(db: State, shown: Summary) -> Bool {
  db.containers.row(shown.number) is some(container)
    and shown.grams_left == container.grams_left()
    and dates.earliest(db, container.sources) is some(deadline)
    and shown.last_day == deadline.day
    and shown.cause.source() == deadline.source
    and names_its_food(db, shown.cause)
    and shown.condition == container.condition()
    and shown.food_id == food_in(db, shown.number)
    and shown.is_mislabeled != has_true_label(db, shown.number)
}

// Whether a cause has the name and the days of the food that its delivery or mixture is.
spec fn names_its_food(db: State, cause: Cause) -> Bool {
  db.containers.row(cause.number)?.food_id() is some(id)
    and db.foods.row(id) is some(food)
    and cause.name == food.name
    and cause.keeps_days == food.keeps_days
}
