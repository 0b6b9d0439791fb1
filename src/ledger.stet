// The steps that every entry is built from. Each keeps the containers' totals in line with the
// draws.
import server/backend { Tx }
import ../share/values { ShortText }
import ../share/weights { Grams }
import ./access
import ./dates
import ./facts { grams_in, has_true_label, is_untouched, keeps_sources }
import ./kitchen
import ./records { Container, Destination, Draw, Label, Origin, Source, Stamp }
import ./rule_lemmas { adds_up }
import ./state { State }

pub fn stamp(tx: Tx) -> Stamp { Stamp { user_id: tx.user_id, at: tx.now } }

// Adds a container, and returns its number. `inherited` has the sources of all that will be poured
// into it, as it receives them.
pub fn add_container(
  edit db: State,
  tx: Tx,
  origin: Origin,
  inherited: [Source],
  place: ShortText,
  arrived_frozen: Bool = false,
) -> Int {
  claim (old db).containers.row(result) is none
  claim db.containers.differs_only_at((old db).containers, result)
  claim adds_up(old db, db)
  claim identical(db, State { ..old db, containers: db.containers, labels: db.labels })
  claim db.containers.row(result) is some(added)
    and identical(added.origin, origin)
    and added.sources
      == (if origin is :delivery(_) | :mixture(_) {
        inherited + [Source.itself(result, arrived_frozen)]
      } else {
        inherited
      })
    and added.made == stamp(tx)
    and added.made_on == kitchen.today(old db, tx.now)
    and added.poured_in == 0
    and added.taken == 0
    and added.corrections.is_empty()
    and added.taken_back is none

  // Its label is taken to say its food and its date, and no other changes.
  claim has_true_label(db, result) and db.labels.differs_only_at((old db).labels, result)

  number = db.containers.size() + 1  // None is ever erased, so this is new.
  var sources: List<Source> = inherited
  if origin.is_whole() { sources.push(Source.itself(number, arrived_frozen)) }

  made_on = kitchen.today(db, tx.now)
  db.containers.insert(number, Container {
    origin,
    sources,
    made: stamp(tx),
    made_on,
    place: values.trimmed(place),
  })

  saved = db.container(number)
  db.labels.put(number, Label {
    food_id: db.food_id_of(saved),
    day: dates.deadline(db, saved.sources).day,
  })

  number
}

// Takes food from a container, and returns the draw's id. The caller has checked that it's there.
pub fn draw(edit db: State, edit tx: Tx, from: Int, grams: Grams, to: Destination) -> Text {
  // The grams leave one container, and reach the one that they're poured into, if any.
  claim every number: Int {
    grams_in(db, number)
      == grams_in(old db, number)
        - (if number == from { Int(grams) } else { 0 })
        + (if to == :container(number) { Int(grams) } else { 0 })
  }

  claim every number: Int {
    number == from or to == :container(number) or is_untouched(old db, db, number)
  }

  claim keeps_sources(old db, db)
  claim adds_up(old db, db)
  claim (old db).draws.row(result) is none and db.draws.differs_only_at((old db).draws, result)
  claim db.draws.row(result) is some(added)
    and (added.from, added.to, added.grams) == (from, to, grams)

  drawn_from = db.container(from)
  blamed = if to is :lost(:past_date) {
    some(dates.deadline(db, drawn_from.sources).source.number)
  } else {
    none
  }

  db.containers.put(from, Container { ..drawn_from, taken: drawn_from.taken + grams })
  if to is :container(into) {
    filled = db.container(into)
    db.containers.put(into, Container { ..filled, poured_in: filled.poured_in + grams })
  }

  (id, made_on) = (tx.new_id(), kitchen.today(db, tx.now))
  db.draws.insert(id, Draw { from, to, grams, made: stamp(tx), made_on, blamed })
  id
}

// Puts a draw's food back where it came from, unless that has been done already.
pub fn take_back_draw(edit db: State, tx: Tx, id: Str) {
  claim db.draws.differs_only_at((old db).draws, id)
  claim if succeeds { db.draws.row(id)?.taken_back is not none }
  claim if succeeds { adds_up(old db, db) }

  saved = db.draws.get(id) else panic("no draw is erased")
  if saved.taken_back is not none { return }
  access.check_may_take_back(tx, saved.made)
  if saved.to is :container(into) {
    filled = db.container(into)
    db.containers.put(into, Container { ..filled, poured_in: filled.poured_in - saved.grams })
  }

  drawn_from = db.container(saved.from)
  db.containers.put(saved.from, Container { ..drawn_from, taken: drawn_from.taken - saved.grams })
  db.draws.put(id, Draw { ..saved, taken_back: stamp(tx) })
}
