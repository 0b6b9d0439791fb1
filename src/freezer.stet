// Freezing and thawing. Each moves food into a new container, where its ingredients have new dates.
import calls { Seen }
import time { Date }
import server/backend { Now, Tx, User }
import ../share/values { ShortText }
import ../share/weights { Grams }
import ./access
import ./dates { Deadline }
import ./facts { can_supply, grams_in, has_true_label, is_untouched, keeps_sources, was_poured }
import ./kitchen
import ./ledger
import ./records { Container, Freezing, Origin, Source }
import ./refusals
import ./rule_lemmas { keeps_the_rules, only_adds_traced_containers }
import ./state { State }
import ./summaries { Cause, Summary, summarize }

pub type Process = freeze | thaw

// The last good day that the new container would have, or else why there can't be one.
pub type Outlook = good_through(day: Date, cause: Cause) | refused(Text)

// What a cook confirms. `last_day` is the new date that they were shown.
pub data Plan { number: Int, process: Process, last_day: Date }

export query outlook(user: User, now: Now, db: State, number: Int, process: Process) -> Outlook {
  // The cook is shown a date just when it can be done, and it's the date that it would give.
  spec day_of_asking = kitchen.today(db, now)
  claim if succeeds {
    if result is :good_through(day, _) {
      is_possible(db, number, process, day_of_asking)
        and new_day(db, number, process, day_of_asking) == day
    } else {
      not is_possible(db, number, process, day_of_asking)
    }
  }

  (container, today) = (access.container(db, user, number), kitchen.today(db, now))
  check_possible(db, summarize(db, number, container), process, today) catch refusal {
    return :refused(refusal.message)
  }

  origin = process.origin(container.origin.whole() else number)
  deadline = dates.deadline(db, received(origin, container, today))
  :good_through(deadline.day, summaries.cause_of(db, deadline.source))
}

// Returns the new container's number. What stays behind keeps its date.
export mutation carry_out(
  user: User,
  edit db: State,
  edit tx: Tx,
  seen: Seen<Plan>,
  grams: Grams,
  place: ShortText,
) -> Int {
  spec plan = seen.value
  spec day = kitchen.today(old db, old tx.now)

  // It's accepted just when it can be done, the food is there, and the cook saw the new date.
  claim succeeds
    == (is_possible(old db, plan.number, plan.process, day)
      and grams <= grams_in(old db, plan.number)
      and new_day(old db, plan.number, plan.process, day) == plan.last_day)

  // The grams move into a new container, what stays keeps its sources, and no other changes.
  claim if succeeds {
    (old db).containers.row(result) is none
      and grams_in(db, result) == grams
      and grams_in(db, plan.number) == grams_in(old db, plan.number) - grams
      and keeps_sources(old db, db)
      and every other: Int {
        other == plan.number or other == result or is_untouched(old db, db, other)
      }
  }

  // It's a part of the same delivery or mixture, and each ingredient is frozen or thawed today.
  claim if succeeds {
    (old db).containers.row(plan.number) is some(parent)
      and db.containers.row(result) is some(added)
      and added.origin.whole() == (parent.origin.whole() else plan.number)
      and (added.origin is :frozen(_)) == (plan.process is :freeze)
      and (added.origin is :thawed(_)) == (plan.process is :thaw)
      and added.sources.size == parent.sources.size
      and every i, source in parent.sources {
        added.sources[i] == processed(source, plan.process, day)
      }
  }

  // These are for the proofs of `State.rules`.
  claim if succeeds { keeps_the_rules(old db, db, day) }
  claim if succeeds { only_adds_traced_containers(old db, db) }

  Plan { number, process, .. } = seen.value
  (container, today) = (access.container(db, user, number), kitchen.today(db, tx.now))
  summary = summarize(db, number, container)
  refusals.check_holds(summary, grams)
  check_possible(db, summary, process, today)

  origin = process.origin(container.origin.whole() else number)
  sources = received(origin, container, today)
  prove sources == container.sources.map(source => processed(source, process, today))
  last_day = dates.deadline(db, sources).day
  prove new_day(db, number, process, today) == last_day
  seen.check_unchanged(Plan { number, process, last_day })

  made = ledger.add_container(edit db, tx, origin, sources, place)
  prove made != number and grams_in(db, made) == 0 and keeps_sources(old db, db)
  _ = ledger.draw(edit db, edit tx, number, grams, :container(made))
  prove keeps_sources(old db, db)
  proof is_traced_to(db, number, made)
  proof rule_lemmas.rules_follow(old db, db, today)
  made
}

proof fn is_traced_to(db: State, from: Int, into: Int) {
  require was_poured(db, from, into)
  require db.containers.row(from) is some(parent)
    and db.containers.row(into) is some(added)
    and added.sources == parent.sources.map(source => added.origin.receive(source, added.made_on))
  claim facts.is_traced(db, into)

  prove every source: Source {
    if facts.counts(db, from, source) { facts.was_in_a_pour(db, into, source) }
  }
}

fn Process.origin(self, whole: Int) -> Origin {
  if self is :freeze { :frozen(whole) } else { :thawed(whole) }
}

fn received(origin: Origin, from: Container, today: Date) -> List<Source> {
  from.sources.map(source => origin.receive(source, today))
}

fn check_possible(db: State, container: Summary, process: Process, today: Date) {
  proved require summaries.is_accurate(db, container)
  claim succeeds == is_possible(db, container.number, process, today)

  title = container.title
  match (process, container.condition) {
    (:freeze, :frozen) => fail calls.invalid("{title} is already frozen.")
    (:freeze, :thawed) =>
      fail calls.invalid("{title} has thawed food in it, so it can't be frozen again.")
    (:thaw, :fresh | :thawed) => fail calls.invalid("{title} isn't frozen.")
    (:freeze, :fresh) | (:thaw, :frozen) => {}
  }

  refusals.check_in_date(container, today)
  if process is :thaw { return }

  unfit = unfit_to_freeze(db, db.container(container.number).sources)
  if not unfit.is_empty() {
    names = Set.of(unfit).into_list().join(" or ")
    fail calls.invalid(
      "{title} can't be frozen, since the chef has given no days frozen for {names}."
    )
  }
}

// The name of each ingredient that has no days frozen.
fn unfit_to_freeze(db: State, sources: [Source]) -> List<Text> {
  claim result.is_empty() == every source in sources { can_be_frozen(db, source) }

  sources.filter_map(source => {
    food = (try dates.shelf_life_of(db, source.number)).food
    if food.freezer_days is none { some(Text(food.name)) } else { none }
  })
}

// ## The terms of the claims above

spec fn is_possible(db: State, number: Int, process: Process, today: Date) -> Bool {
  db.containers.row(number) is some(container)
    and dates.is_good_on(db, number, today)
    and if process is :freeze {
      every source in container.sources { source.freezing is none and can_be_frozen(db, source) }
    } else {
      container.condition() is :frozen
    }
}

// A mixture that isn't a listed food isn't an ingredient.
spec fn can_be_frozen(db: State, source: Source) -> Bool {
  if dates.shelf_life_of(db, source.number) is some(life) { life.food.freezer_days is not none }
}

spec fn processed(source: Source, process: Process, today: Date) -> Source {
  freezing = if process is :freeze {
    some(Freezing { frozen_on: :day(today) })
  } else {
    source.freezing.map(it => Freezing { ..it, thawed_on: today })
  }

  Source { number: source.number, freezing }
}

spec fn new_day(db: State, number: Int, process: Process, today: Date) -> Date? {
  sources = (try db.containers.row(number)).sources
  dates.earliest(db, sources.map(source => processed(source, process, today)))?.day
}
