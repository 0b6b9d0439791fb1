// The terms that the claims about the containers are written in. None of this runs.
import ./state { State }

pub spec fn grams_in(db: State, number: Int) -> Int {
  if db.containers.row(number) is some(container) { container.grams_left() } else { 0 }
}

// Whether the date of container `number` takes account of the delivery or mixture `source`.
pub spec fn counts(db: State, number: Int, source: Int) -> Bool {
  db.containers.row(number) is some(container) and container.sources.has(source)
}

pub spec fn is_untouched(before: State, after: State, number: Int) -> Bool {
  identical(after.containers.row(number), before.containers.row(number))
}

pub spec fn keeps_sources(before: State, after: State) -> Bool {
  every number: Int {
    if before.containers.row(number) is some(was) {
      after.containers.row(number) is some(now) and identical(now.sources, was.sources)
    }
  }
}
