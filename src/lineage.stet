// What went into a container, and what has been made from it.
import time { Date }
import extra/data_table { Query, ServerPage }
import server/backend { User }
import ./access
import ./dates
import ./facts { grams_in, was_poured_and_not_taken_back }
import ./records { Source }
import ./state { State }
import ./stock { includes }
import ./summaries { Cause, Summary, summarize }

pub data Limit { cause: Cause, last_day: Date }

// All that limits a container's life. The first is the one that sets its date. An ingredient that's
// in there twice, as when some of it was thawed, is listed once, with the earlier date.
export query limits(user: User, db: State, number: Int) -> List<Limit> {
  soonest_first = access.container(db, user, number).sources
    .filter_map(source => limit_of(db, source))
    .sorted_by(limit => (limit.last_day, limit.cause.number))

  var listed = Map<Int, Limit>()
  for limit in soonest_first {
    if not listed.has(limit.cause.number) { listed[limit.cause.number] = limit }
  }

  listed.values()
}

fn limit_of(db: State, source: Source) -> Limit? {
  day = try dates.own_limit(db, source)
  Limit { cause: summaries.cause_of(db, source), last_day: day }
}

// `holding` has all that still hold food, by number. `empty` has one page of the rest, with the
// highest number first, since a year's work can leave tens of thousands.
pub data Offspring { holding: List<Summary>, empty: ServerPage<Summary> }

// The containers that have had some of this one's food, however many steps away. If a supplier
// recalls a delivery, these are the ones to pull.
export query made_from(user: User, db: State, number: Int, page: Int = 1) -> Offspring {
  claim succeeds == (db.containers.row(number) is not none)

  // A container that holds food is listed if any chain of pours leads to it from this one.
  claim if succeeds {
    every chain: List<Int> {
      if is_chain_from(db, number, chain)
          and chain.last() is some(last)
          and grams_in(db, last) > 0 {
        includes(result.holding, last)
      }
    }
  }

  _ = access.container(db, user, number)
  found = descendants(db, number)
  prove every chain: List<Int> {
    if is_chain_from(db, number, chain) and chain.last() is some(last) { found.has(last) }
  } by {
    stays_within(db, number, found, chain)
  }

  numbers = found.into_list().sorted()
  emptied = numbers.filter(it => not holds_food(db, it)).reversed()
  ServerPage { rows, total, query } = Query { page: max(page, 1), page_size: 25 }.page_of(emptied)
  Offspring {
    holding: summarize_each(db, numbers.filter(it => holds_food(db, it))),
    empty: ServerPage { rows: summarize_each(db, rows), total, query },
  }
}

fn summarize_each(db: State, numbers: [Int]) -> List<Summary> {
  claim every number in numbers { includes(result, number) }

  numbers.map(number => summarize(db, number, db.container(number)))
}

// `get` would copy all of the container's sources.
fn holds_food(db: State, number: Int) -> Bool {
  claim result == (grams_in(db, number) > 0)

  db.containers.read(number, it => it.grams_left() > 0) == true
}

fn descendants(db: State, number: Int) -> Set<Int> {
  claim follows_pours(db, number, result, [])

  var found = Set<Int>(), to_visit: List<Int> = [number]
  while to_visit.pop() is some(next) {
    invariant follows_pours(db, number, found, to_visit)

    filled = poured_into(db, next)
    for done, into in filled {
      invariant follows_pours(db, number, found, to_visit + [next])
      invariant every earlier in filled[..done] { found.has(earlier) }

      if not found.has(into) { to_visit.push(into) }
      found.add(into)
    }
  }

  found
}

fn poured_into(db: State, from: Int) -> List<Int> {
  claim every into: Int {
    if was_poured_and_not_taken_back(db, from, into) { result.has(into) }
  }

  db.draws
    .all_with_key(it => it.container, from)
    .values()
    .filter(draw => draw.from == from and draw.taken_back is none)
    .filter_map(draw => draw.into())
}

// ## The terms of the claims above

// Whether food went from container `first` into the chain's first, and from each into the next.
spec fn is_chain_from(db: State, first: Int, chain: [Int]) -> Bool {
  every i, into in chain {
    was_poured_and_not_taken_back(db, if i == 0 { first } else { chain[i - 1] }, into)
  }
}

// Whether `found` has all that `first` and its own containers went into, apart from those
// `waiting`.
spec fn follows_pours(db: State, first: Int, found: Set<Int>, waiting: [Int]) -> Bool {
  every from: Int {
    every into: Int {
      if (from == first or found.has(from)) and was_poured_and_not_taken_back(db, from, into) {
        found.has(into) or waiting.has(from)
      }
    }
  }
}

proof fn stays_within(db: State, first: Int, found: Set<Int>, chain: [Int]) {
  require follows_pours(db, first, found, [])
  claim if is_chain_from(db, first, chain) and chain.last() is some(last) { found.has(last) }

  if chain.size > 1 { stays_within(db, first, found, chain[..chain.size - 1]) }
}
