// The day's lists: what to throw out, and what to use first.
import time { Date }
import server/backend { Now, User }
import ./facts { grams_in }
import ./kitchen
import ./state { State }
import ./stock { includes, is_in_stock, is_soonest_first }
import ./summaries { Summary }

// Each list has the soonest date first.
pub data Board { today: Date, discard: List<Summary>, use_first: List<Summary> }

export query for_today(_user: User, now: Now, db: State) -> Board {
  claim succeeds and result.today == kitchen.today(db, now)

  // Every container that holds anything is on a list.
  claim succeeds and every number: Int {
    if grams_in(db, number) > 0 {
      includes(result.discard, number) or includes(result.use_first, number)
    }
  }

  // Each is on the list that its date calls for, and is shown as it is.
  claim succeeds
    and every it in result.discard { it.last_day < result.today and is_in_stock(db, it) }
  claim succeeds
    and every it in result.use_first { it.last_day >= result.today and is_in_stock(db, it) }
  claim succeeds and is_soonest_first(result.discard) and is_soonest_first(result.use_first)

  (containers, today) = (stock.by_date(db), kitchen.today(db, now))
  Board {
    today,
    discard: containers.filter(container => container.last_day < today),
    use_first: containers.filter(container => container.last_day >= today),
  }
}
