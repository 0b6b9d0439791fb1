// All that has happened to one container.
import time { Date }
import server/backend { User }
import ../share/losses { Loss }
import ./access
import ./account
import ./freezer { Process }
import ./records { Delivery, Draw, Stamp }
import ./state { State }
import ./summaries

// The other container of a pour. `process` is none unless the pour froze or thawed the food, and
// `earlier_day` is none unless that was before the day of entry.
pub data Link { number: Int, name: Text, process: Process?, earlier_day: Date? }

pub type Event =
  | delivered(supplier: Text, arrived_frozen: Bool)
  | came_from(Link)
  | went_into(Link)
  | used
  | lost(Loss)
  | corrected(Change)

pub data Change { was: Version, now: Version }
pub data Version { food: Text, grams: Int, delivered_on: Date, printed_date: Date?, supplier: Text }

pub data Signature { name: Text, at: Moment }

// `grams` is negative for food that left, and 0 for a correction.
pub data Entry {
  key id: Text,
  event: Event,
  grams: Int,
  by: Signature,
  taken_back: Signature? = none,
  may_take_back: Bool = false,
}

// Oldest first.
export query entries(user: User, db: State, number: Int) -> List<Entry> {
  container = access.container(db, user, number)
  var found = List<Entry>()
  if container.delivery() is some(delivery) {
    event = Event.delivered(delivery.supplier, container.condition() is :frozen)
    found.push(Entry {
      id: "delivery",
      event,
      grams: delivery.grams,
      by: sign(db, container.made),
      taken_back: container.taken_back.map(stamp => sign(db, stamp)),
    })
  }

  for row in db.draws.all_with_key(it => it.container, number) {
    found.push(describe(db, user, number, row.key(), row.value()))
  }

  for i, correction in container.corrections {
    change = Change { was: version(db, correction.was), now: version(db, correction.now) }
    by = sign(db, correction.made)
    found.push(Entry { id: "correction {i}", event: :corrected(change), grams: 0, by })
  }

  found.sorted_by(entry => entry.by.at)
}

fn version(db: State, delivery: Delivery) -> Version {
  Delivery { food_id, grams, delivered_on, printed_date, supplier } = delivery
  Version { food: db.food(food_id).name, grams, delivered_on, printed_date, supplier }
}

// Describes a draw from the side of container `number`.
fn describe(db: State, user: User, number: Int, id: Str, draw: Draw) -> Entry {
  is_leaving = draw.from == number
  event: Event = match draw.to {
    :container(into) if is_leaving => :went_into(link(db, into, into))
    :container(into) => :came_from(link(db, draw.from, into))
    :used => :used
    :lost(loss) => :lost(loss)
  }

  Entry {
    id,
    event,
    grams: if is_leaving { -draw.grams } else { draw.grams },
    by: sign(db, draw.made),
    taken_back: draw.taken_back.map(stamp => sign(db, stamp)),
    may_take_back: draw.into() is none
      and draw.taken_back is none
      and access.may_take_back(user.id, user.role, draw.made),
  }
}

fn link(db: State, number: Int, filled: Int) -> Link {
  container = db.container(filled)
  process: Process? = match container.origin {
    :frozen(_) => :freeze
    :thawed(_) => :thaw
    else => none
  }

  earlier_day = if container.is_backdated() { some(container.filled_on()) } else { none }
  Link { number, name: summaries.name_of(db, db.container(number)), process, earlier_day }
}

fn sign(db: State, stamp: Stamp) -> Signature {
  Signature { name: account.name_of(db, stamp.user_id), at: stamp.at }
}
