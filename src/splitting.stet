// Dividing a container's food among new ones.
import server/backend { Tx, User }
import ../share/values { ShortText }
import ../share/weights { Portions }
import ./access
import ./kitchen
import ./ledger
import ./refusals
import ./state { State }
import ./summaries { summarize }

// Returns the new containers' numbers. Whatever isn't portioned out stays where it was.
export mutation split(
  user: User,
  edit db: State,
  edit tx: Tx,
  number: Int,
  portions: Portions,
  place: ShortText,
) -> List<Int> {
  source = access.container(db, user, number)
  summary = summarize(db, number, source)
  refusals.check_holds(summary, portions.sum(grams => Int(grams)))
  refusals.check_in_date(summary, kitchen.today(db, tx.now))

  whole = if source.origin is :portion(first) { first } else { number }
  var made = List<Int>()
  for grams in portions {
    portion = ledger.add_container(edit db, tx, :portion(whole), source.sources, place)
    _ = ledger.draw(edit db, edit tx, number, grams, :container(portion))
    made.push(portion)
  }

  made
}
