// What went into a container, and what has been made from it.
import time { Date }
import server/backend { User }
import ./access
import ./dates
import ./records { Source }
import ./state { State }
import ./summaries { Cause, Summary, summarize }

pub data Limit { cause: Cause, last_day: Date }

// All that limits a container's life. The first is the one that sets its date. An ingredient that's
// in there twice, as when some of it was thawed, is listed once, with the earlier date.
export query limits(user: User, db: State, number: Int) -> List<Limit> {
  soonest_first = access.container(db, user, number).sources
    .filter_map(source => limit_of(db, source))
    .sorted_by(limit => (limit.last_day, limit.cause.number))

  var listed = Map<Int, Limit>()
  for limit in soonest_first {
    if not listed.has(limit.cause.number) { listed[limit.cause.number] = limit }
  }

  listed.values()
}

fn limit_of(db: State, source: Source) -> Limit? {
  day = try dates.own_limit(db, source)
  Limit { cause: summaries.cause_of(db, source), last_day: day }
}

// Every container that has had some of this one's food, however many steps away. If a supplier
// recalls a delivery, these are the ones to pull.
export query made_from(user: User, db: State, number: Int) -> List<Summary> {
  _ = access.container(db, user, number)
  var found = Set<Int>(), to_visit: List<Int> = [number]
  while to_visit.pop() is some(next) {
    for into in poured_into(db, next) {
      if not found.has(into) { to_visit.push(into) }
      found.add(into)
    }
  }

  found.into_list().sorted().map(it => summarize(db, it, db.container(it)))
}

fn poured_into(db: State, from: Int) -> List<Int> {
  db.draws
    .all_with_key(it => it.container, from)
    .values()
    .filter(draw => draw.from == from and draw.taken_back is none)
    .filter_map(draw => draw.into())
}
