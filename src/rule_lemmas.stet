// Carries the store's rules through the mutations that fill or take back containers: splitting,
// mixing, freezing, thawing and taking a container back. None of this runs.
import time { Date }
import ./dates
import ./facts { counts, is_traced }
import ./records { Stamp }
import ./rules
import ./state { State }

// The rules that each mutation which pours food proves for itself. The proofs of `State.rules` then
// needn't find their way through its steps and loops, which a change elsewhere can keep them from
// doing.
pub spec fn keeps_the_rules(before: State, after: State, today: Date) -> Bool {
  rules.taken_adds_up(before, after)
    and rules.poured_adds_up(before, after)
    and rules.passes_on_sources(before, after)
    and rules.uses_only_good_food(before, after, today)
    and rules.pours_only_what_suits(before, after)
}

// Those follow from these two, which carry over from one pour to the next.
pub spec fn only_adds_sound_draws(before: State, after: State, today: Date) -> Bool {
  every id: Text {
    if before.draws.row(id) is none and after.draws.row(id) is some(added) {
      dates.carries_sources(after, added)
        and rules.suits(after, added)
        and dates.is_good_on(before, added.from, today)
    } else {
      identical(after.draws.row(id), before.draws.row(id))
    }
  }
}

pub spec fn adds_up(before: State, after: State) -> Bool {
  taken_follows_draws(before, after) and poured_follows_draws(before, after)
}

// The prover only matches these sums with the rules' own if each is written out by itself.
spec fn taken_follows_draws(before: State, after: State) -> Bool {
  before.draws.has_same_origin(after.draws)
    and before.containers.has_same_origin(after.containers)
    and every number: Int {
      after.draws.sum_change(before.draws, it => if it.from == number {
        it.counted_grams()
      } else {
        0
      })
        == (after.containers.row(number)?.taken else 0)
          - (before.containers.row(number)?.taken else 0)
    }
}

spec fn poured_follows_draws(before: State, after: State) -> Bool {
  before.draws.has_same_origin(after.draws)
    and before.containers.has_same_origin(after.containers)
    and every number: Int {
      after.draws.sum_change(before.draws, it => if it.into() == number {
        it.counted_grams()
      } else {
        0
      })
        == (after.containers.row(number)?.poured_in else 0)
          - (before.containers.row(number)?.poured_in else 0)
    }
}

pub proof fn rules_follow(before: State, after: State, today: Date) {
  require only_adds_sound_draws(before, after, today), adds_up(before, after)
  claim keeps_the_rules(before, after, today)

  taken_rule_follows(before, after)
  poured_rule_follows(before, after)

  // These name the other rules that follow. `stet prove --prune` can do without them.
  prove rules.passes_on_sources(before, after)
  prove rules.uses_only_good_food(before, after, today)
  prove rules.pours_only_what_suits(before, after)
}

pub proof fn taken_rule_follows(before: State, after: State) {
  require taken_follows_draws(before, after)
  claim rules.taken_adds_up(before, after)
}

pub proof fn poured_rule_follows(before: State, after: State) {
  require poured_follows_draws(before, after)
  claim rules.poured_adds_up(before, after)
}

// This says what the two rules on a new container's sources ask.
pub spec fn only_adds_traced_containers(before: State, after: State) -> Bool {
  every number: Int {
    if before.containers.row(number) is none and after.containers.row(number) is some(added) {
      is_traced(after, number) and rules.has_itself(added, number)
    }
  }
}

pub spec fn adds_no_container(before: State, after: State) -> Bool {
  every number: Int {
    if before.containers.row(number) is none { after.containers.row(number) is none }
  }
}

// This says what the other rules ask of a split: it only adds portions and their pours, which are
// signed, dated and labeled, and changes nothing else but what has been taken.
pub spec fn only_adds_portions(before: State, after: State, made: Stamp, today: Date) -> Bool {
  identical(after.names, before.names)
    and identical(after.foods, before.foods)
    and after.time_zone == before.time_zone
    and every number: Int { keeps_or_adds_portion(before, after, number, made, today) }
    and every number: Int {
      if before.labels.row(number) is not none { after.labels.row(number) is not none }
    }
    and every id: Text {
      if before.draws.row(id) is none and after.draws.row(id) is some(added) {
        added.made == made
          and added.made_on == today
          and added.taken_back is none
          and added.to is :container(into)
          and before.containers.row(into) is none
      } else {
        identical(after.draws.row(id), before.draws.row(id))
      }
    }
}

spec fn keeps_or_adds_portion(
  before: State,
  after: State,
  number: Int,
  made: Stamp,
  today: Date,
) -> Bool {
  now = after.containers.row(number) else return before.containers.row(number) is none
  if before.containers.row(number) is some(was) {
    (now.origin, now.sources, now.corrections) == (was.origin, was.sources, was.corrections)
      and (now.made, now.made_on, now.taken_back) == (was.made, was.made_on, was.taken_back)
  } else {
    now.origin is :portion(_)
      and now.made == made
      and now.made_on == today
      and now.taken_back is none
      and now.corrections.is_empty()
      and after.labels.row(number) is not none
  }
}
