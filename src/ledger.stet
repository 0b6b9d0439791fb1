// The steps that every entry is built from. Each keeps the containers' totals in line with the
// draws.
import server/backend { Tx }
import ../share/values { ShortText }
import ./kitchen
import ./records { Container, Origin, Stamp }
import ./state { State }

pub fn stamp(tx: Tx) -> Stamp { Stamp { user_id: tx.user_id, at: tx.now } }

// Adds a container, and returns its number. `inherited` has the sources of all that will be poured
// into it.
pub fn add_container(
  edit db: State,
  tx: Tx,
  origin: Origin,
  inherited: [Int],
  place: ShortText,
) -> Int {
  number = db.containers.size() + 1  // None is ever erased, so this is new.
  var sources: List<Int> = inherited
  if origin is not :portion(_) { sources.push(number) }

  made_on = kitchen.today(db, tx.now)
  db.containers.insert(number, Container {
    origin,
    sources,
    made: stamp(tx),
    made_on,
    place: values.trimmed(place),
  })

  number
}
