// Dividing a container's food among new ones.
import server/backend { Tx, User }
import ../share/values { ShortText }
import ../share/weights { Portions }
import ./access
import ./facts { grams_in, holds, keeps_sources, new_draws_carry_sources }
import ./kitchen
import ./ledger
import ./refusals
import ./state { State }
import ./summaries { summarize }

// Returns the new containers' numbers. Whatever isn't portioned out stays where it was.
export mutation split(
  user: User,
  edit db: State,
  edit tx: Tx,
  number: Int,
  portions: Portions,
  place: ShortText,
) -> List<Int> {
  source = access.container(db, user, number)
  summary = summarize(db, number, source)
  refusals.check_holds(summary, portions.sum(it => Int(it)))
  refusals.check_in_date(summary, kitchen.today(db, tx.now))

  whole = if source.origin is :portion(first) { first } else { number }
  var made = List<Int>()
  for done, grams in portions {
    invariant made.size == done
    invariant every i in 0..done { made[i] != number and grams_in(db, made[i]) == portions[i] }
    invariant grams_in(db, number) == grams_in(old db, number) - portions[..done].sum(it => Int(it))
    invariant every it in made { db.containers.row(it)?.sources == source.sources }
    invariant keeps_sources(old db, db)
    invariant new_draws_carry_sources(old db, db)

    portion = ledger.add_container(edit db, tx, :portion(whole), source.sources, place)
    _ = ledger.draw(edit db, edit tx, number, grams, :container(portion))
    made.push(portion)
  }

  // Each portion holds what was asked for, and the container is lighter by exactly their sum.
  holds(proof_only(made.size == portions.size))
  holds(proof_only(every i in 0..made.size { grams_in(db, made[i]) == portions[i] }))
  holds(proof_only(grams_in(db, number) == source.grams_left() - portions.sum(it => Int(it))))

  // Each has just the sources of the container that it came from, and so has the same date.
  holds(proof_only(every it in made { db.containers.row(it)?.sources == source.sources }))
  made
}
