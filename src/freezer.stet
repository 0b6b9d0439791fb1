// Freezing and thawing. Each moves food into a new container, where its ingredients have new dates.
//
// `today` is the day of entry, which is saved as `made_on`. `day` is when the food was really
// frozen or thawed, which may be earlier.
import calls { CallError, Seen }
import time { Date }
import zone
import server/backend { Now, Tx, User }
import ../share/values { ShortText }
import ../share/weights { Grams }
import ./access
import ./dates { Deadline }
import ./facts { grams_in, is_untouched, keeps_sources, was_ever_poured, whole_of }
import ./kitchen
import ./ledger
import ./records { Container, Freezing, Origin, Source, max_days_back }
import ./refusals
import ./rule_lemmas { keeps_the_rules, only_adds_traced_containers }
import ./state { State }
import ./summaries { Cause, Summary, summarize }

pub type Process = freeze | thaw

// The last good day that the new container would have, or else why there can't be one. It's
// `refused` if no other day would do either.
pub type Outlook = good_through(day: Date, cause: Cause) | wrong_day(Text) | refused(Text)

// What a cook confirms. `last_day` is the new date that they were shown. `chosen_day` is none if
// they left the day alone, and it's then the day of entry.
pub data Plan { number: Int, process: Process, last_day: Date, chosen_day: Date? = none }

export query outlook(
  user: User,
  now: Now,
  db: State,
  number: Int,
  process: Process,
  chosen_day: Date? = none,
) -> Outlook {
  // The cook is shown a date just when it can be done, and it's the date that it would give.
  spec today = kitchen.today(db, now)
  spec day = chosen_day else today
  spec can_be_done = is_possible(db, number, process, today)
  spec is_day_fair = is_fair_day(db, number, day, today)
  claim if succeeds {
    match result {
      :good_through(shown, _) =>
        can_be_done and is_day_fair and new_day(db, number, process, day, today) == shown
      :wrong_day(_) => can_be_done and not is_day_fair
      :refused(_) => not can_be_done
    }
  }

  container = access.container(db, user, number)
  match assess(db, container, summarize(db, number, container), process, chosen_day, now) {
    :allowed(new) => :good_through(new.deadline.day, summaries.cause_of(db, new.deadline.source))
    :wrong_day(refusal) => :wrong_day(refusal.message)
    :refused(refusal) => :refused(refusal.message)
  }
}

// Returns the new container's number. What stays behind keeps its date.
export mutation carry_out(
  user: User,
  edit db: State,
  edit tx: Tx,
  seen: Seen<Plan>,
  grams: Grams,
  place: ShortText,
) -> Int {
  spec plan = seen.value
  spec today = kitchen.today(old db, old tx.now)
  spec day = plan.chosen_day else today

  // It's accepted just when it can be done, the day is fair, the food is there, and the cook saw
  // the new date.
  claim succeeds
    == (is_possible(old db, plan.number, plan.process, today)
      and is_fair_day(old db, plan.number, day, today)
      and grams <= grams_in(old db, plan.number)
      and new_day(old db, plan.number, plan.process, day, today) == plan.last_day)

  // The grams move into a new container, what stays keeps its sources, and no other changes.
  claim if succeeds {
    (old db).containers.row(result) is none
      and grams_in(db, result) == grams
      and grams_in(db, plan.number) == grams_in(old db, plan.number) - grams
      and keeps_sources(old db, db)
      and every other: Int {
        other == plan.number or other == result or is_untouched(old db, db, other)
      }
  }

  // It's a part of the same delivery or mixture, and each ingredient is frozen or thawed that day.
  claim if succeeds {
    (old db).containers.row(plan.number) is some(parent)
      and db.containers.row(result) is some(added)
      and added.origin.part_of() == whole_of(old db, plan.number)
      and (added.origin is :frozen(_)) == (plan.process is :freeze)
      and (added.origin is :thawed(_)) == (plan.process is :thaw)
      and added.sources.size == parent.sources.size
      and every i, source in parent.sources {
        added.sources[i] == processed(source, plan.process, day, today)
      }
  }

  // It has the date that the cook was shown.
  claim if succeeds {
    db.containers.row(result) is some(added)
      and dates.earliest(db, added.sources)?.day == plan.last_day
  }

  // It has the chosen day, and the real day of entry. `State.rules` sees to its signature.
  claim if succeeds {
    db.containers.row(result) is some(added) and added.filled_on() == day and added.made_on == today
  }

  // These are for the proofs of `State.rules`.
  claim if succeeds { keeps_the_rules(old db, db, today) }
  claim if succeeds { only_adds_traced_containers(old db, db) }

  Plan { number, process, chosen_day, .. } = seen.value
  container = access.container(db, user, number)
  summary = summarize(db, number, container)
  refusals.check_holds(summary, grams)
  new = match assess(db, container, summary, process, chosen_day, tx.now) {
    :allowed(allowed) => allowed
    :wrong_day(refusal) | :refused(refusal) => fail refusal
  }

  prove new.origin.part_of() == whole_of(db, number)
  seen.check_unchanged(Plan { number, process, last_day: new.deadline.day, chosen_day })

  made = ledger.add_container(edit db, tx, new.origin, new.sources, place)
  prove made != number and grams_in(db, made) == 0 and keeps_sources(old db, db)
  proof is_filled_on(container, db.container(made), day)
  _ = ledger.draw(edit db, edit tx, number, grams, :container(made))
  prove keeps_sources(old db, db)
  prove db.containers.row(made) is some(added)
    and added.origin == new.origin
    and added.sources == new.sources
  proof keeps_its_date(old db, db, new.sources)
  proof is_traced_to(db, number, made)
  prove dates.inherits(db, number, made)
  proof rule_lemmas.rules_follow(old db, db, today)
  made
}

// The container that a freezing or a thawing would fill.
data NewContainer { origin: Origin, sources: List<Source>, deadline: Deadline }

type Assessment = allowed(NewContainer) | wrong_day(CallError) | refused(CallError)

// What a cook is shown and what's saved both come from here, so they can't differ.
fn assess(
  db: State,
  container: Container,
  summary: Summary,
  process: Process,
  chosen_day: Date?,
  now: Moment,
) -> Assessment {
  proved require summaries.is_accurate(db, summary)
  proved require identical(db.containers.row(summary.number), some(container))

  // Each ingredient is frozen or thawed that day, and the date is the earliest of theirs.
  claim if result is :allowed(new) {
    today = kitchen.today(db, now)
    day = chosen_day else today
    new.sources == container.sources.map(source => processed(source, process, day, today))
      and new_day(db, summary.number, process, day, today) == new.deadline.day
  }

  today = kitchen.today(db, now)
  day = chosen_day else today
  check_possible(db, summary, process, today) catch refusal { return :refused(refusal) }
  check_day(db, summary.number, process, day, today) catch refusal { return :wrong_day(refusal) }

  whole = container.whole(summary.number)
  origin: Origin = if process is :freeze { :frozen(whole) } else { :thawed(whole) }
  sources = container.sources.map(source => origin.receive(source, day, today))
  prove sources == container.sources.map(source => processed(source, process, day, today))
  :allowed(NewContainer { origin, sources, deadline: dates.deadline(db, sources) })
}

fn check_possible(db: State, container: Summary, process: Process, today: Date) {
  proved require summaries.is_accurate(db, container)
  claim succeeds == is_possible(db, container.number, process, today)

  title = container.title
  match (process, container.condition) {
    (:freeze, :frozen) => fail calls.invalid("{title} is already frozen.")
    (:freeze, :thawed) =>
      fail calls.invalid("{title} has thawed food in it, so it can't be frozen again.")
    (:thaw, :fresh | :thawed) => fail calls.invalid("{title} isn't frozen.")
    (:freeze, :fresh) | (:thaw, :frozen) => {}
  }

  refusals.check_in_date(container, today)
  if process is :thaw { return }

  unfit = unfit_to_freeze(db, db.container(container.number).sources)
  if not unfit.is_empty() {
    names = Set.of(unfit).into_list().join(" or ")
    fail calls.invalid(
      "{title} can't be frozen, since the chef has given no days frozen for {names}."
    )
  }
}

// The name of each ingredient that has no days frozen.
fn unfit_to_freeze(db: State, sources: [Source]) -> List<Text> {
  claim result.is_empty() == every source in sources { can_be_frozen(db, source) }

  sources.filter_map(source => {
    food = (try dates.shelf_life_of(db, source.number)).food
    if food.freezer_days is none { some(Text(food.name)) } else { none }
  })
}

fn check_day(db: State, number: Int, process: Process, day: Date, today: Date) {
  claim succeeds == is_fair_day(db, number, day, today)

  // This comes first, since a new time zone can put a delivery or a freezing after today.
  if day == today { return }
  entry = if process is :freeze { "A freezing" } else { "A thawing" }
  if day > today {
    fail calls.invalid("{entry} can't be dated later than today.")
  }

  if today.day_number() - day.day_number() > max_days_back {
    fail calls.invalid("{entry} can't be dated more than {max_days_back} days back.")
  }

  container = db.container(number)
  starts = container.sources.filter_map(source => earliest_start(db, source))
  if starts.max() is some(start) and day < start {
    event = if process is :freeze { "delivered" } else { "frozen" }
    when = zone.format("%b %-d", start.start_of_day())
    fail calls.invalid("{entry} can't be dated before {when}, when food in it was {event}.")
  }
}

// The day that a source was frozen, or else delivered. An unfrozen mixture has none, since it may
// have been entered late too.
fn earliest_start(db: State, source: Source) -> Date? {
  if source.freezing?.frozen_on is some(:day(day) | :backdated(day)) { return day }
  (try db.containers.read(source.number, it => it.delivery()))?.delivered_on
}

// ## The terms of the claims above

spec fn is_possible(db: State, number: Int, process: Process, today: Date) -> Bool {
  db.containers.row(number) is some(container)
    and dates.is_good_on(db, number, today)
    and if process is :freeze {
      every source in container.sources { source.freezing is none and can_be_frozen(db, source) }
    } else {
      container.condition() is :frozen
    }
}

// A mixture that isn't a listed food isn't an ingredient.
spec fn can_be_frozen(db: State, source: Source) -> Bool {
  if dates.shelf_life_of(db, source.number) is some(life) { life.food.freezer_days is not none }
}

spec fn is_fair_day(db: State, number: Int, day: Date, today: Date) -> Bool {
  day == today
    or (1 <= today.day_number() - day.day_number() <= 3
      and db.containers.row(number) is some(container)
      and every source in container.sources { was_there_by(db, source, day) })
}

spec fn was_there_by(db: State, source: Source, day: Date) -> Bool {
  if source.freezing?.frozen_on is some(:day(frozen) | :backdated(frozen)) {
    frozen <= day
  } else if db.containers.row(source.number)?.origin is some(:delivery(delivery)) {
    delivery.delivered_on <= day
  } else {
    true
  }
}

spec fn processed(source: Source, process: Process, day: Date, today: Date) -> Source {
  freezing = if process is :freeze {
    some(Freezing { frozen_on: if day == today { :day(day) } else { :backdated(day) } })
  } else {
    source.freezing.map(it => Freezing { ..it, thawed_on: day })
  }

  Source { number: source.number, freezing }
}

spec fn new_day(db: State, number: Int, process: Process, day: Date, today: Date) -> Date? {
  sources = (try db.containers.row(number)).sources
  dates.earliest(db, sources.map(source => processed(source, process, day, today)))?.day
}

// ## Steps in the proof of `carry_out`

// A container's day of freezing or thawing is only saved in its sources, and reads back from them.
proof fn is_filled_on(from: Container, into: Container, day: Date) {
  require into.sources == from.sources.map(source => into.origin.receive(source, day, into.made_on))
  require (into.origin is :frozen(_) and from.condition() is :fresh and not from.sources.is_empty())
    or (into.origin is :thawed(_) and from.condition() is :frozen)
  claim into.filled_on() == day
}

// The date that was worked out before the entry is still right after it, since the entry changes no
// food and adds no delivery or mixture.
proof fn keeps_its_date(before: State, after: State, sources: [Source]) {
  require identical(after.foods, before.foods), keeps_sources(before, after)
  require every number: Int {
    if before.containers.row(number) is none and after.containers.row(number) is some(added) {
      not added.origin.is_whole()
    }
  }

  claim dates.earliest(after, sources)?.day == dates.earliest(before, sources)?.day

  prove every number: Int {
    dates.shelf_life_of(after, number) == dates.shelf_life_of(before, number)
  }
}

// The new container counts nothing but what was poured into it, as `State.invariants` asks.
proof fn is_traced_to(db: State, from: Int, into: Int) {
  require was_ever_poured(db, from, into)
  require db.containers.row(from) is some(parent)
    and db.containers.row(into) is some(added)
    and added.sources == parent.sources.map(source => added.receive(source))
  claim facts.is_traced(db, into)
}
