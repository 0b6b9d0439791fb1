// The labels on the containers. A correction can't reach those, so the app remembers what each one
// says, and lists the ones that have become wrong.
import calls { Seen }
import time { Date }
import server/backend { User }
import server/rules
import ./access
import ./facts { food_in }
import ./records { Label }
import ./state { State, database }
import ./stock { includes }
import ./summaries { Summary, is_accurate, summarize }

export query to_print(user: User, db: State, numbers: List<Int>) -> List<Summary> {
  // Each container that's asked for gets a label, with its true date and ingredient.
  claim if succeeds {
    every number in numbers { includes(result, number) }
  }

  claim if succeeds {
    every it in result { numbers.has(it.number) and is_accurate(db, it) }
  }

  // None gets two, so no reply has more labels than there are containers.
  claim if succeeds { result.all_distinct(it => it.number) }

  wanted = Set.of(numbers).into_list()
  wanted.map(number => summarize(db, number, access.container(db, user, number)))
}

pub data NewLabel { number: Int, food_id: Text?, day: Date }

// This saves what the cook wrote. If the food or the date has changed again since, the container
// stays listed.
export mutation relabel(user: User, edit db: State, seen: Seen<NewLabel>) {
  spec written = seen.value

  claim if succeeds {
    db.labels.row(written.number) == Label { food_id: written.food_id, day: written.day }
  }

  claim db.labels.differs_only_at((old db).labels, written.number)

  // It's accepted just when it names a listed food, or neither it nor its container has one.
  claim succeeds
    == ((old db).containers.row(written.number) is not none
      and if written.food_id is some(id) {
        (old db).foods.row(id) is not none
      } else {
        food_in(old db, written.number) is none
      })

  NewLabel { number, food_id, day } = seen.value
  container = access.container(db, user, number)
  is_possible = if food_id is some(id) {
    db.foods.has(id)
  } else {
    db.food_id_of(container) is none
  }

  if not is_possible { fail calls.invalid("That label has to name a listed food.") }
  db.labels.put(number, Label { food_id, day })
}

// A label from before foods were saved on them is taken to name the food that its container is at
// the upgrade. This runs before any request, and the next start finishes it if it's cut short.
pub fn add_missing_foods() {
  for batch in lacking_their_food(database.state()).chunks(5000) {
    database.change(rules.no_caller(), (db, _) => {
      for number in batch {
        food_id = db.food_id_of(db.container(number))
        _ = db.labels.update(number, label => { label.food_id = food_id })
      }
    })
  }
}

fn lacking_their_food(db: State) -> List<Int> {
  db.labels.all().keys().filter(number => {
    db.labels.get(number)?.food_id is none and db.food_id_of(db.container(number)) is not none
  })
}
