// What's on the shelves, and food that leaves them by being used or thrown out.
import calls { Edit, Seen }
import time { Date }
import extra/data_table { Query, ServerPage }
import server/backend { Tx, User }
import ../share/losses { Loss }
import ../share/values { ShortText }
import ../share/weights { Grams }
import ./access
import ./dates
import ./facts { can_supply, changes_only, grams_in, records_draw }
import ./kitchen
import ./ledger
import ./records { Container, Destination }
import ./refusals
import ./search
import ./state { State }
import ./summaries { Summary, summarize }

pub type Fate = used | lost(Loss)

// What a cook goes by in deciding that all of a container is gone.
pub data Contents { number: Int, grams_left: Int, last_day: Date }

// Refuses a decision if the container's weight or date has changed since the cook saw it.
pub fn check_as_seen(seen: Seen<Contents>, container: Summary) {
  seen.check_unchanged(Contents {
    ..seen.value,
    grams_left: container.grams_left,
    last_day: container.last_day,
  })
}

pub spec fn is_as_seen(db: State, shown: Contents) -> Bool {
  db.containers.row(shown.number) is some(container)
    and container.grams_left() == shown.grams_left
    and dates.earliest(db, container.sources)?.day == shown.last_day
}

// The containers that hold something, with the soonest date first.
pub fn by_date(db: State) -> List<Summary> {
  claim every number: Int {
    if grams_in(db, number) > 0 { includes(result, number) }
  }

  claim every it in result { is_in_stock(db, it) }
  claim is_soonest_first(result)

  in_stock(db)
    .map((number, container) => summarize(db, number, container))
    .sorted_by(container => (container.last_day, container.number))
}

fn in_stock(db: State) -> Map<Int, Container> {
  claim every number: Int {
    if grams_in(db, number) > 0 { result.has(number) }
  }

  claim every number, container in result {
    identical(db.containers.row(number), some(container)) and container.grams_left() > 0
  }

  db.containers.all_by(it => it.in_stock).to_map()
}

pub spec fn is_in_stock(db: State, shown: Summary) -> Bool {
  shown.grams_left > 0 and summaries.is_accurate(db, shown)
}

// Whether container `number` is one of these.
pub spec fn includes(containers: [Summary], number: Int) -> Bool {
  any it in containers { it.number == number }
}

// Those of one day are in the order of their numbers, so none comes twice.
pub spec fn is_soonest_first(containers: [Summary]) -> Bool {
  every i, later in containers {
    every earlier in containers[..i] {
      (earlier.last_day, earlier.number) < (later.last_day, later.number)
    }
  }
}

export query on_shelves(_user: User, db: State) -> List<Summary> { by_date(db) }

// The containers that are finished with, newest first.
export query emptied(_user: User, db: State, query: Query) -> ServerPage<Summary> {
  numbers = db.containers.all_by(it => it.emptied).reversed().keys()
  search.page_of(db, numbers, query, number => summarize(db, number, db.container(number)))
}

export query one(user: User, db: State, number: Int) -> Summary {
  claim if succeeds {
    result.number == number and summaries.is_accurate(db, result)
  }

  summarize(db, number, access.container(db, user, number))
}

// The places that are in use, for the forms to suggest.
export query places(_user: User, db: State) -> List<Text> {
  all = db.containers.all_by(it => it.in_stock).map(row => Text(row.value().place))
  Set.of(all.filter(place => not place.is_empty())).into_list().sorted()
}

// A weight means the same however old the cook's screen is, so these two only ask that it's there.
export mutation use_some(user: User, edit db: State, edit tx: Tx, number: Int, grams: Grams) {
  claim succeeds == can_supply(old db, number, grams, old tx.now)
  claim if succeeds {
    changes_only(old db, db, number, -grams) and records_draw(old db, db, number, grams, :used)
  }

  container = summarize(db, number, access.container(db, user, number))
  refusals.check_holds(container, grams)
  refusals.check_in_date(container, kitchen.today(db, tx.now))
  _ = ledger.draw(edit db, edit tx, number, grams, :used)
}

export mutation throw_out(
  user: User,
  edit db: State,
  edit tx: Tx,
  number: Int,
  grams: Grams,
  loss: Loss,
) {
  claim succeeds == (grams <= grams_in(old db, number))
  claim if succeeds {
    changes_only(old db, db, number, -grams)
      and records_draw(old db, db, number, grams, :lost(loss))
  }

  refusals.check_holds(summarize(db, number, access.container(db, user, number)), grams)
  _ = ledger.draw(edit db, edit tx, number, grams, :lost(loss))
}

// Takes all that's left, and returns the draw's id.
export mutation finish(
  user: User,
  edit db: State,
  edit tx: Tx,
  seen: Seen<Contents>,
  fate: Fate,
) -> Text {
  spec shown = seen.value

  // It's accepted just when it's as the cook saw it, and in date if it's to be used.
  claim succeeds
    == (is_as_seen(old db, shown)
      and 1 <= shown.grams_left <= 1_000_000
      and (fate is :lost(_) or can_supply(old db, shown.number, shown.grams_left, old tx.now)))

  // It's emptied only if it had the weight and the date that the cook saw.
  claim if succeeds {
    is_as_seen(old db, shown) and changes_only(old db, db, shown.number, -shown.grams_left)
  }

  claim if succeeds {
    to: Destination = if fate is :lost(loss) { :lost(loss) } else { :used }
    records_draw(old db, db, shown.number, shown.grams_left, to)
  }

  number = seen.value.number
  container = summarize(db, number, access.container(db, user, number))
  grams = Grams.of(container.grams_left) else fail refusals.already_empty(container)
  check_as_seen(seen, container)
  if fate is :used { refusals.check_in_date(container, kitchen.today(db, tx.now)) }
  ledger.draw(edit db, edit tx, number, grams, fate.destination())
}

fn Fate.destination(self) -> Destination {
  match self {
    :used => :used
    :lost(loss) => :lost(loss)
  }
}

export mutation move_to(
  user: User,
  edit db: State,
  number: Int,
  change: Edit<ShortText>,
) -> ShortText {
  saved = access.container(db, user, number)
  place = values.trimmed(change.over(saved.place))
  db.containers.put(number, Container { ..saved, place })
  place
}
