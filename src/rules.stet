// What `State.rules` and `State.invariants` ask of the containers and the draws.
import time { Date }
import ./dates
import ./records { Container, Correction, Draw, Source, Stamp, max_days_back }
import ./state { State }

// ## Weights

pub fn taken_adds_up(before: State, after: State) -> Bool {
  after.draws.totals_match(
    before.draws,
    key: draw => draw.from,
    amount: draw => draw.counted_grams(),
    totals: after.containers,
    totals_before: before.containers,
    total: container => container.taken,
  )
}

pub fn poured_adds_up(before: State, after: State) -> Bool {
  after.draws.totals_match(
    before.draws,
    key: draw => draw.into() else 0,
    amount: draw => if draw.into() is none { 0 } else { draw.counted_grams() },
    totals: after.containers,
    totals_before: before.containers,
    total: container => container.poured_in,
  )
}

pub fn pours_only_into_new(before: State, after: State) -> Bool {
  after.draws.all_new_values(
    before.draws,
    draw => draw.into(),
    into => if into is some(number) { not before.containers.has(number) } else { true },
  )
}

// ## Labels

// One container with no label would keep both of the day's lists from being shown.
pub fn labels_each_container(before: State, after: State) -> Bool {
  after.labels.all_changes(before.labels, (_, _, label) => label is not none)
    and after.containers.all_changes(before.containers, (number, was, _) => {
      was is not none or after.labels.has(number)
    })
}

// So would one label whose food had no name.
pub fn lists_each_labeled_food(before: State, after: State) -> Bool {
  after.labels.all_new_values(
    before.labels,
    label => label.food_id,
    food_id => if food_id is some(id) { after.foods.has(id) } else { true },
  )
}

// ## Dates

// Only a new draw is tested, since other rules keep draws and sources from being rewritten.
pub fn passes_on_sources(before: State, after: State) -> Bool {
  after.draws.all_changes(before.draws, (_, was, now) => {
    was is not none or (now is some(draw) and dates.carries_sources(after, draw))
  })
}

// Without its own number, a delivery's or a mixture's own limit wouldn't count.
pub fn counts_itself(before: State, after: State) -> Bool {
  after.containers.all_changes(before.containers, (number, was, now) => {
    was is not none or (now is some(added) and has_itself(added, number))
  })
}

pub fn has_itself(container: Container, number: Int) -> Bool {
  not container.origin.is_whole()
    or container.sources.has(Source { number })
    or (container.origin is :delivery(_)
      and container.sources.has(Source.itself(number, arrived_frozen: true)))
}

// As in `passes_on_sources`, only what's new has to be tested.
pub fn counts_nothing_else(before: State, after: State) -> Bool {
  after.containers.all_changes(before.containers, (number, was, _) => {
    was is not none or dates.counts_only_its_own(after, number)
  })
}

// Otherwise a container would go on being dated by food that had gone back where it came from.
pub fn takes_back_whole_containers(before: State, after: State) -> Bool {
  after.draws.all_new_values(
    before.draws,
    draw => if draw.taken_back is none { none } else { draw.into() },
    into => if into is some(number) {
      after.containers.get(number)?.taken_back is not none
    } else {
      true
    },
  )
}

// An ingredient whose food wasn't listed would set no limit. Another rule keeps foods from being
// erased.
pub fn lists_each_food(before: State, after: State) -> Bool {
  after.containers.all_new_values(
    before.containers,
    container => container.food_id(),
    food_id => if food_id is some(id) { after.foods.has(id) } else { true },
  )
}

pub fn uses_only_good_food(before: State, after: State, today: Date) -> Bool {
  after.draws.all_new_values(
    before.draws,
    draw => (draw.from, draw.to),
    ((from, to)) => to is :lost(_) or dates.is_good_on(before, from, today),
  )
}

// Other rules keep a pour from being erased or rewritten, so only taking it back could undo it.
pub fn undoes_only_todays(before: State, after: State, today: Date) -> Bool {
  after.draws.all_new_values(
    before.draws,
    draw => if draw.taken_back is none { none } else { draw.into() },
    into => if into is some(number) and before.containers.get(number) is some(container) {
      not container.origin.changes_dates() or today <= container.made_on
    } else {
      true
    },
  )
}

pub fn pours_only_what_suits(before: State, after: State) -> Bool {
  after.draws.all_changes(before.draws, (_, was, now) => {
    was is not none or (now is some(draw) and suits(after, draw))
  })
}

// Whether a draw's food is in a condition to go where it went.
pub fn suits(db: State, draw: Draw) -> Bool {
  into = draw.into() else return true
  from = db.containers.get(draw.from) else return false
  match (db.containers.get(into) else return false).origin {
    :frozen(_) => from.condition() is :fresh
    :thawed(_) => from.condition() is :frozen
    :mixture(_) => from.condition() is not :frozen
    :portion(_) => true
    :delivery(_) => false
  }
}

// Another rule keeps the blame from being rewritten.
pub fn blames_new_losses(before: State, after: State) -> Bool {
  after.draws.all_new_values(
    before.draws,
    draw => if draw.to is :lost(:past_date) { some((draw.from, draw.blamed)) } else { none },
    loss => if loss is some((from, blamed)) {
      before.containers.get(from) is some(container)
        and dates.earliest(before, container.sources) is some(deadline)
        and blamed == deadline.source.number
    } else {
      true
    },
  )
}

pub fn dates_new_containers(before: State, after: State, today: Date) -> Bool {
  after.containers.all_new_values(before.containers, it => it.made_on, day => day == today)
}

// Other rules keep a container's sources, and so this day, from being rewritten.
pub fn fills_only_lately(before: State, after: State, today: Date) -> Bool {
  after.containers.all_changes(before.containers, (_, was, now) => {
    was is not none
      or (now is some(added)
        and 0 <= today.day_number() - added.filled_on().day_number() <= max_days_back)
  })
}

pub fn dates_new_draws(before: State, after: State, today: Date) -> Bool {
  after.draws.all_new_values(before.draws, it => it.made_on, day => day == today)
}

// ## The record
// `stamp` says who is making the change. `was` is none for a new row, and `now` is none for one
// that's being erased.

pub fn allows_container(was: Container?, now: Container?, stamp: Stamp, is_chef: Bool) -> Bool {
  after = now else return false
  before = was
    else return after.made == stamp and after.taken_back is none and after.corrections.is_empty()

  keeps_origin_on_record(before, after, stamp)
    and after.sources == before.sources
    and after.made == before.made
    and after.made_on == before.made_on
    and allows_taking_back(before.made, before.taken_back, after.taken_back, stamp, is_chef)
}

pub fn allows_draw(was: Draw?, now: Draw?, stamp: Stamp, is_chef: Bool) -> Bool {
  after = now else return false
  before = was else return after.made == stamp and after.taken_back is none

  after == Draw { ..before, taken_back: after.taken_back }
    and allows_taking_back(before.made, before.taken_back, after.taken_back, stamp, is_chef)
}

// Only a delivery can be corrected, and what it said before is kept.
fn keeps_origin_on_record(before: Container, after: Container, stamp: Stamp) -> Bool {
  if after.origin == before.origin { return after.corrections == before.corrections }

  before.origin is :delivery(was)
    and after.origin is :delivery(now)
    and after.corrections == before.corrections + [Correction { was, now, made: stamp }]
}

// An entry is taken back at most once, by its author or a chef.
fn allows_taking_back(made: Stamp, was: Stamp?, now: Stamp?, stamp: Stamp, is_chef: Bool) -> Bool {
  now == was or (was is none and now == stamp and (is_chef or made.user_id == stamp.user_id))
}
