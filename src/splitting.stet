// Dividing a container's food among new ones.
import server/backend { Tx, User }
import ../share/values { ShortText }
import ../share/weights { Portions }
import ./access
import ./dates
import ./facts { can_supply, grams_in, is_untouched, keeps_sources, was_ever_poured, whole_of }
import ./kitchen
import ./ledger
import ./refusals
import ./rule_lemmas {
  adds_up, keeps_the_rules, only_adds_portions, only_adds_sound_draws, only_adds_traced_containers,
}
import ./state { State }
import ./summaries { summarize }

// Returns the new containers' numbers. Whatever isn't portioned out stays where it was.
export mutation split(
  user: User,
  edit db: State,
  edit tx: Tx,
  number: Int,
  portions: Portions,
  place: ShortText,
) -> List<Int> {
  spec today = kitchen.today(old db, old tx.now)
  spec asked_for = portions.sum(it => Int(it))

  // It's accepted just when the food is there, and in date.
  claim succeeds == can_supply(old db, number, asked_for, old tx.now)

  // Each portion is a new container that holds what was asked for.
  claim if succeeds {
    result.size == portions.size and every i in 0..result.size {
      (old db).containers.row(result[i]) is none and grams_in(db, result[i]) == portions[i]
    }
  }

  // The container is lighter by exactly their sum, and no other container changes.
  claim if succeeds { grams_in(db, number) == grams_in(old db, number) - asked_for }
  claim if succeeds {
    every other: Int {
      other == number or result.has(other) or is_untouched(old db, db, other)
    }
  }

  // Each portion has just the container's sources, and so has the same date.
  claim if succeeds {
    every it in result {
      db.containers.row(it)?.sources == db.containers.row(number)?.sources
    }
  }

  // Each portion is a part of the same delivery or mixture as the container, and takes its name.
  claim if succeeds {
    whole_of(old db, number) is some(part_of)
      and every it in result { db.containers.row(it)?.origin == :portion(part_of) }
  }

  // These are for the proofs of `State.rules`.
  claim if succeeds { keeps_the_rules(old db, db, today) }
  claim if succeeds { only_adds_traced_containers(old db, db) }
  claim if succeeds { only_adds_sound_draws(old db, db, today) }
  claim if succeeds { only_adds_portions(old db, db, ledger.stamp(old tx), today) }
  claim (tx.user_id, tx.role, tx.now) == (old tx.user_id, old tx.role, old tx.now)

  container = access.container(db, user, number)
  summary = summarize(db, number, container)
  refusals.check_holds(summary, portions.sum(it => Int(it)))
  refusals.check_in_date(summary, kitchen.today(db, tx.now))
  prove dates.is_good_on(db, number, today)

  whole = container.whole(number)
  var made = List<Int>()
  for done, grams in portions {
    invariant made.size == done
    invariant every i in 0..done { made[i] != number and grams_in(db, made[i]) == portions[i] }
    invariant grams_in(db, number) == grams_in(old db, number) - portions[..done].sum(it => Int(it))
    invariant every it in made { db.containers.row(it)?.sources == container.sources }
    invariant every it in made { (old db).containers.row(it) is none }
    invariant every other: Int {
      other == number or made.has(other) or is_untouched(old db, db, other)
    }

    invariant every it in made {
      was_ever_poured(db, number, it) and db.containers.row(it)?.origin == :portion(whole)
    }

    invariant adds_up(old db, db)
    invariant keeps_sources(old db, db)
    invariant only_adds_sound_draws(old db, db, today)
    invariant only_adds_portions(old db, db, ledger.stamp(old tx), today)

    portion = ledger.add_container(edit db, tx, :portion(whole), container.sources, place)
    prove (old db).containers.row(portion) is none and db.labels.row(portion) is not none
    prove only_adds_portions(old db, db, ledger.stamp(old tx), today)
    _ = ledger.draw(edit db, edit tx, number, grams, :container(portion))
    prove dates.inherits(db, number, portion)
    made.push(portion)
  }

  proof rule_lemmas.rules_follow(old db, db, today)
  made
}
