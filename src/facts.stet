// The terms that the claims about the containers are written in. None of this runs.
import ./dates
import ./state { State }

pub spec fn grams_in(db: State, number: Int) -> Int {
  if db.containers.row(number) is some(container) { container.grams_left() } else { 0 }
}

pub spec fn is_untouched(before: State, after: State, number: Int) -> Bool {
  identical(after.containers.row(number), before.containers.row(number))
}

pub spec fn keeps_sources(before: State, after: State) -> Bool {
  every number: Int {
    if before.containers.row(number) is some(was) {
      after.containers.row(number) is some(now) and identical(now.sources, was.sources)
    }
  }
}

pub spec fn new_draws_carry_sources(before: State, after: State) -> Bool {
  every id: Text {
    if before.draws.row(id) is none and after.draws.row(id) is some(added) {
      dates.carries_sources(after, added)
    }
  }
}
