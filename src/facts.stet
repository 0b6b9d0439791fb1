// The terms that the claims about the containers are written in. None of this runs.
import ./dates
import ./kitchen
import ./records { Destination, Source }
import ./state { State }

pub spec fn grams_in(db: State, number: Int) -> Int {
  if db.containers.row(number) is some(container) { container.grams_left() } else { 0 }
}

// Whether the date of container `number` takes account of the delivery or mixture `source`.
pub spec fn counts(db: State, number: Int, source: Source) -> Bool {
  db.containers.row(number) is some(container) and container.sources.has(source)
}

// The number of the delivery or mixture that a container is, or is a part of.
pub spec fn whole_of(db: State, number: Int) -> Int? {
  match (try db.containers.row(number)).origin {
    :delivery(_) | :mixture(_) => number
    :portion(whole) | :frozen(whole) | :thawed(whole) => whole
  }
}

// The listed food of that delivery or mixture.
pub spec fn food_in(db: State, number: Int) -> Text? {
  match (try db.containers.row(try whole_of(db, number))).origin {
    :delivery(delivery) => delivery.food_id
    :mixture(mixture) => mixture.food_id
    :portion(_) | :frozen(_) | :thawed(_) => none
  }
}

// Whether a container's label names the food that it is now, and its last good day.
pub spec fn has_true_label(db: State, number: Int) -> Bool {
  db.containers.row(number) is some(container)
    and db.labels.row(number) is some(label)
    and label.food_id == food_in(db, number)
    and label.day == dates.earliest(db, container.sources)?.day
}

pub spec fn is_untouched(before: State, after: State, number: Int) -> Bool {
  identical(after.containers.row(number), before.containers.row(number))
}

// Whether every container keeps its sources, and how it came by them.
pub spec fn keeps_sources(before: State, after: State) -> Bool {
  every number: Int {
    if before.containers.row(number) is some(was) {
      after.containers.row(number) is some(now)
        and identical(now.sources, was.sources)
        and identical(now.origin, was.origin)
        and now.made_on == was.made_on
    }
  }
}

// Whether container `number` has gained `grams`, or lost them if that's negative, and no other
// container has changed.
pub spec fn changes_only(before: State, after: State, number: Int, grams: Int) -> Bool {
  grams_in(after, number) == grams_in(before, number) + grams
    and every other: Int { other == number or is_untouched(before, after, other) }
}

// Whether a container holds that much, and isn't past its date.
pub spec fn can_supply(db: State, number: Int, grams: Int, now: Moment) -> Bool {
  grams <= grams_in(db, number) and dates.is_good_on(db, number, kitchen.today(db, now))
}

pub spec fn is_frozen(db: State, number: Int) -> Bool {
  db.containers.row(number) is some(container) and container.condition() is :frozen
}

// Whether the history has a new entry for food that left a container.
pub spec fn records_draw(
  before: State,
  after: State,
  from: Int,
  grams: Int,
  to: Destination,
) -> Bool {
  any id: Text {
    before.draws.row(id) is none
      and after.draws.row(id) is some(added)
      and added.from == from
      and added.grams == grams
      and added.to == to
  }
}

// Whether all that a container counts, apart from itself, came with food that was poured into it.
pub spec fn is_traced(db: State, number: Int) -> Bool {
  every source: Source {
    if counts(db, number, source) {
      source.number == number or came_with_a_pour(db, number, source)
    }
  }
}

// It may have been frozen or thawed on the way, if that's how the container was made.
pub spec fn came_with_a_pour(db: State, number: Int, source: Source) -> Bool {
  db.containers.row(number) is some(made) and any poured: Source {
    was_in_a_pour(db, number, poured) and made.receive(poured) == source
  }
}

// The pour may have been taken back since.
pub spec fn was_in_a_pour(db: State, number: Int, source: Source) -> Bool {
  any id: Text {
    db.draws.row(id) is some(pour) and pour.into() == number and counts(db, pour.from, source)
  }
}

// A pour that was taken back counts, since the container that it filled keeps its sources.
pub spec fn was_ever_poured(db: State, from: Int, into: Int) -> Bool {
  any id: Text {
    db.draws.row(id) is some(pour) and pour.from == from and pour.into() == into
  }
}

pub spec fn was_poured_and_not_taken_back(db: State, from: Int, into: Int) -> Bool {
  any id: Text {
    db.draws.row(id) is some(pour)
      and pour.from == from
      and pour.into() == into
      and pour.taken_back is none
  }
}
