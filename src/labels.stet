// The labels on the containers. A correction can't reach those, so the app remembers what each one
// says, and lists the ones that have become wrong.
import calls { Seen }
import time { Date }
import server/backend { User }
import ./access
import ./state { State }
import ./stock { is_listed }
import ./summaries { Summary, is_accurate, summarize }

export query to_print(user: User, db: State, numbers: List<Int>) -> List<Summary> {
  // Each container that's asked for gets a label, with its true date and ingredient.
  claim if succeeds {
    every number in numbers { is_listed(result, number) }
  }

  claim if succeeds {
    every it in result { numbers.has(it.number) and is_accurate(db, it) }
  }

  // None gets two, so no reply has more labels than there are containers.
  claim if succeeds { result.all_distinct(it => it.number) }

  wanted = Set.of(numbers).into_list()
  wanted.map(number => summarize(db, number, access.container(db, user, number)))
}

pub data NewLabel { number: Int, day: Date }

// This saves what the cook wrote. If the date has changed again since, the container stays listed.
export mutation relabel(user: User, edit db: State, seen: Seen<NewLabel>) {
  NewLabel { number, day } = seen.value
  _ = access.container(db, user, number)
  db.labels.put(number, day)
}
