// What must never come of freezing and thawing. Each holds in any State, and so whatever has been
// corrected since. `State.rules` shows that every pour meets these conditions. None of this runs.
import ./dates { earliest, receives_all }
import ./records { Container, Freezing, Source }
import ./state { State }

pub proof fn freezing_buys_no_time(
  db: State,
  fresh: Container,
  frozen: Container,
  portion: Container,
  thawed: Container,
  made: Container,
) {
  require was_frozen(fresh, frozen), has_all(frozen, portion)
  require was_thawed(portion, thawed), has_all(thawed, made)

  // A new time zone can put a thawing on the day before its freezing.
  spec taken_out = max(frozen.filled_on().day_number(), thawed.filled_on().day_number())
  claim if last_day(db, fresh) is some(unfrozen) {
    last_day(db, made) is some(day)
      and day - taken_out <= unfrozen - frozen.filled_on().day_number()
  }

  if earliest(db, fresh.sources) is some(first) {
    (cause, freezing) = (first.source, Freezing.on(frozen.filled_on(), frozen.made_on))
    prove cause.freezing is none
    prove portion.sources.has(Source { ..cause, freezing })
    limits(db, made, cause.number, Freezing { ..freezing, thawed_on: thawed.filled_on() })
  }
}

pub proof fn freezing_revives_nothing(
  db: State,
  fresh: Container,
  frozen: Container,
  portion: Container,
  thawed: Container,
  made: Container,
) {
  require was_frozen(fresh, frozen), has_all(frozen, portion)

  claim if last_day(db, fresh) is some(ended) and ended < frozen.filled_on().day_number() {
    ends_by(db, portion, ended)
      and if was_thawed(portion, thawed) and has_all(thawed, made) { ends_by(db, made, ended) }
  }

  if earliest(db, fresh.sources) is some(first) {
    (cause, freezing) = (first.source, Freezing.on(frozen.filled_on(), frozen.made_on))
    prove cause.freezing is none
    limits(db, portion, cause.number, freezing)
    if was_thawed(portion, thawed) and has_all(thawed, made) {
      limits(db, made, cause.number, Freezing { ..freezing, thawed_on: thawed.filled_on() })
    }
  }
}

pub proof fn thawing_revives_nothing(
  db: State,
  frozen: Container,
  thawed: Container,
  made: Container,
) {
  require was_thawed(frozen, thawed), has_all(thawed, made)

  claim if last_day(db, frozen) is some(ended) and ended < thawed.filled_on().day_number() {
    ends_by(db, made, ended)
  }

  if earliest(db, frozen.sources) is some(first) {
    cause = thawed.receive(first.source)
    limits(db, made, cause.number, cause.freezing)
  }
}

// Only fresh food is frozen, so none of these ever is.
pub proof fn thawed_food_stays_thawed(from: Container, into: Container) {
  require receives_all(from, into)

  claim if from.condition() is :thawed { into.condition() is :thawed }
  claim if from.condition() is :frozen and into.origin is :thawed(_) { into.condition() is :thawed }
}

proof fn limits(db: State, container: Container, number: Int, freezing: Freezing?) {
  require container.sources.has(Source { number, freezing })
  claim if dates.shelf_life_of(db, number) is some(life) {
    ends_by(db, container, life.last_day(freezing).day_number())
  }
}

spec fn was_frozen(from: Container, into: Container) -> Bool {
  from.condition() is :fresh and into.origin is :frozen(_) and receives_all(from, into)
}

spec fn was_thawed(from: Container, into: Container) -> Bool {
  from.condition() is :frozen and into.origin is :thawed(_) and receives_all(from, into)
}

// This is true of the container itself, and of all that's split or mixed from it in any number of
// steps.
spec fn has_all(from: Container, into: Container) -> Bool {
  every source in from.sources { into.sources.has(source) }
}

spec fn last_day(db: State, container: Container) -> Int? {
  Int((try earliest(db, container.sources)).day.day_number())
}

spec fn ends_by(db: State, container: Container, day: Int) -> Bool {
  last_day(db, container) is some(last) and last <= day
}
