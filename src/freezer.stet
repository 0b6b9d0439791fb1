// Freezing and thawing. Each moves food into a new container, where its ingredients have new dates.
import calls { Seen }
import time { Date }
import server/backend { Now, Tx, User }
import ../share/values { ShortText }
import ../share/weights { Grams }
import ./access
import ./dates { Deadline }
import ./kitchen
import ./ledger
import ./records { Container, Origin, Source }
import ./refusals
import ./state { State }
import ./summaries { Cause, Summary, summarize }

pub type Process = freeze | thaw

// The last good day that the new container would have, or else why there can't be one.
pub type Outlook = good_through(day: Date, cause: Cause) | refused(Text)

// What a cook confirms. `last_day` is the new date that they were shown.
pub data Plan { number: Int, process: Process, last_day: Date }

export query outlook(user: User, now: Now, db: State, number: Int, process: Process) -> Outlook {
  (container, today) = (access.container(db, user, number), kitchen.today(db, now))
  check_possible(db, summarize(db, number, container), process, today) catch refusal {
    return :refused(refusal.message)
  }

  origin = process.origin(container.origin.whole() else number)
  deadline = dates.deadline(db, received(origin, container, today))
  :good_through(deadline.day, summaries.cause_of(db, deadline.source))
}

// Returns the new container's number. What stays behind keeps its date.
export mutation carry_out(
  user: User,
  edit db: State,
  edit tx: Tx,
  seen: Seen<Plan>,
  grams: Grams,
  place: ShortText,
) -> Int {
  Plan { number, process, .. } = seen.value
  (container, today) = (access.container(db, user, number), kitchen.today(db, tx.now))
  summary = summarize(db, number, container)
  refusals.check_holds(summary, grams)
  check_possible(db, summary, process, today)

  origin = process.origin(container.origin.whole() else number)
  sources = received(origin, container, today)
  seen.check_unchanged(Plan { number, process, last_day: dates.deadline(db, sources).day })

  made = ledger.add_container(edit db, tx, origin, sources, place)
  _ = ledger.draw(edit db, edit tx, number, grams, :container(made))
  made
}

fn Process.origin(self, whole: Int) -> Origin {
  if self is :freeze { :frozen(whole) } else { :thawed(whole) }
}

fn received(origin: Origin, from: Container, today: Date) -> List<Source> {
  from.sources.map(source => origin.receive(source, today))
}

fn check_possible(db: State, container: Summary, process: Process, today: Date) {
  title = container.title
  match (process, container.condition) {
    (:freeze, :frozen) => fail calls.invalid("{title} is already frozen.")
    (:freeze, :thawed) =>
      fail calls.invalid("{title} has thawed food in it, so it can't be frozen again.")
    (:thaw, :fresh | :thawed) => fail calls.invalid("{title} isn't frozen.")
    (:freeze, :fresh) | (:thaw, :frozen) => {}
  }

  refusals.check_in_date(container, today)
  if process is :thaw { return }

  unfit = unfit_to_freeze(db, db.container(container.number).sources)
  if not unfit.is_empty() {
    names = Set.of(unfit).into_list().join(" or ")
    fail calls.invalid(
      "{title} can't be frozen, since the chef has given no days frozen for {names}."
    )
  }
}

// The name of each ingredient that has no days frozen.
fn unfit_to_freeze(db: State, sources: [Source]) -> List<Text> {
  sources.filter_map(source => {
    food = (try dates.shelf_life_of(db, source.number)).food
    if food.freezer_days is none { some(Text(food.name)) } else { none }
  })
}
