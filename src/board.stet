// The day's lists: what to throw out, and what to use first.
import time { Date }
import server/backend { Now, User }
import ./kitchen
import ./state { State }
import ./stock
import ./summaries { Summary }

// Each list has the soonest date first.
pub data Board { today: Date, discard: List<Summary>, use_first: List<Summary> }

export query for_today(_user: User, now: Now, db: State) -> Board {
  sort_out(stock.by_date(db), kitchen.today(db, now))
}

fn sort_out(containers: [Summary], today: Date) -> Board {
  // A cook is never told to use old food, or to throw out good food.
  claim every container in result.use_first { today <= container.last_day }
  claim every container in result.discard { container.last_day < today }

  // No container is forgotten.
  claim every container in containers {
    result.discard.has(container) or result.use_first.has(container)
  }

  Board {
    today,
    discard: containers.filter(container => container.last_day < today),
    use_first: containers.filter(container => container.last_day >= today),
  }
}
