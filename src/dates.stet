// Works out last good days. None is saved, so a corrected delivery or a new shelf life reaches
// everything that was made from it, with nothing to bring up to date.
import time { Date }
import ./facts { came_with_a_pour, counts, is_traced, was_ever_poured, was_in_a_pour }
import ./records { Container, Draw, Source }
import ./shelf_life { ShelfLife }
import ./state { State }

// A last good day, and the delivery or mixture that's responsible for it.
pub data Deadline { day: Date, source: Source }

// The earliest limit among `sources`. Of several on one day it names the oldest entry, so that an
// ingredient is named before the mixture that it went into.
pub fn earliest(db: State, sources: [Source]) -> Deadline? {
  claim every source in sources {
    if own_limit(db, source) is some(limit) { result is some(found) and found.day <= limit }
  }

  claim if result is some(found) {
    sources.has(found.source) and own_limit(db, found.source) == found.day
  }

  claim every source in sources {
    if result is some(found) and own_limit(db, source) == found.day {
      found.source.number <= source.number
    }
  }

  var first: Deadline? = none
  for source in sources {
    day = own_limit(db, source) else continue
    if first is some(so_far) and (so_far.day, so_far.source.number) <= (day, source.number) {
      continue
    }

    first = Deadline { day, source }
  }

  first
}

pub fn deadline(db: State, sources: [Source]) -> Deadline {
  earliest(db, sources) else panic("all food comes from a delivery")
}

// The limit that a delivery or a mixture sets by itself, whatever it was made from.
pub fn own_limit(db: State, source: Source) -> Date? {
  claim if shelf_life_of(db, source.number) is some(life) {
    result
      == if source.freezing is some(cold) {
        life.cold_limit(cold).day
      } else {
        life.unfrozen_limit()
      }
  } else {
    result is none
  }

  shelf_life_of(db, source.number)?.last_day(source.freezing)
}

// This is none for a mixture that isn't a listed food.
pub fn shelf_life_of(db: State, number: Int) -> ShelfLife? {
  claim if db.containers.get(number) is some(saved)
      and saved.origin is :delivery(delivery)
      and db.foods.get(delivery.food_id) is some(food) {
    result == ShelfLife { food, since: delivery.delivered_on, printed_date: delivery.printed_date }
  }

  claim if db.containers.get(number) is some(saved) and saved.origin is :mixture(mixture) {
    if mixture.food_id is some(id) and db.foods.get(id) is some(food) {
      result == ShelfLife { food, since: saved.made_on }
    } else {
      result is none
    }
  }

  // This runs for each source of each container, and `get` would copy all of that one's sources.
  (origin, made_on) = try db.containers.read(number, it => (it.origin, it.made_on))
  match origin {
    :delivery(delivery) => ShelfLife {
      food: try db.foods.get(delivery.food_id),
      since: delivery.delivered_on,
      printed_date: delivery.printed_date,
    }
    :mixture(mixture) => ShelfLife { food: try db.foods.get(try mixture.food_id), since: made_on }
    :portion(_) | :frozen(_) | :thawed(_) => none
  }
}

pub fn is_good_on(db: State, number: Int, day: Date) -> Bool {
  db.containers.get(number) is some(container)
    and earliest(db, container.sources) is some(found)
    and day <= found.day
}

pub fn inherits(db: State, from: Int, into: Int) -> Bool {
  db.containers.get(from) is some(ingredient)
    and db.containers.get(into) is some(made)
    and receives_all(ingredient, made)
}

// Whether `into` has all the sources of `from`, frozen or thawed if that's how it was made.
pub fn receives_all(from: Container, into: Container) -> Bool {
  from.sources.all(source => into.sources.has(into.receive(source)))
}

pub fn carries_sources(db: State, draw: Draw) -> Bool {
  if draw.to is :container(into) { inherits(db, draw.from, into) } else { true }
}

// Whether each of a container's sources is itself, or came with food that was poured into it.
pub fn counts_only_its_own(db: State, number: Int) -> Bool {
  claim result == is_traced(db, number)

  container = db.containers.get(number) else return true
  pours =
    db.draws.all_with_key(it => it.container, number).values().filter(it => it.into() == number)
  poured = pours.flat_map(pour => db.containers.get(pour.from)?.sources else [])
  inherited = Set.of(poured.map(source => container.receive(source)))

  // `poured` has just what came with a pour. Without these steps, the proof takes a long search.
  prove every pour in pours { was_ever_poured(db, pour.from, number) }
  prove every source in poured {
    any pour in pours { counts(db, pour.from, source) }
  }

  prove every source in poured { was_in_a_pour(db, number, source) }
  prove every id: Text {
    if db.draws.row(id) is some(pour) and pour.into() == number { pours.has(pour) }
  }

  prove every pour in pours {
    every source: Source {
      if counts(db, pour.from, source) { poured.has(source) }
    }
  }

  prove every source: Source {
    if was_in_a_pour(db, number, source) { poured.has(source) }
  }

  prove every source: Source {
    inherited.has(source) == came_with_a_pour(db, number, source)
  }

  container.sources.all(source => source.number == number or inherited.has(source))
}

// This holds in any State, and so whatever has been corrected since the two were mixed.
pub proof fn never_outlasts_an_ingredient(db: State, from: Int, into: Int) {
  require inherits(db, from, into),
    db.containers.get(into)?.origin is some(:mixture(_) | :portion(_))
  claim if db.containers.get(from) is some(ingredient)
      and earliest(db, ingredient.sources) is some(limit) {
    db.containers.get(into) is some(mixture)
      and earliest(db, mixture.sources) is some(found)
      and found.day <= limit.day
  }
}
