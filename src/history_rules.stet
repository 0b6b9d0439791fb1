// How an entry may change once it's saved, for `State.rules`. `was` is none for a new row, `now` is
// none for one that's being erased, and `stamp` says who is making the change.
import ./records { Container, Correction, Draw, Stamp }

pub fn allows_container(was: Container?, now: Container?, stamp: Stamp, is_chef: Bool) -> Bool {
  after = now else return false
  before = was else return after.made == stamp and after.taken_back is none

  keeps_origin_on_record(before, after, stamp)
    and after.sources == before.sources
    and after.made == before.made
    and after.made_on == before.made_on
    and allows_taking_back(before.made, before.taken_back, after.taken_back, stamp, is_chef)
}

pub fn allows_draw(was: Draw?, now: Draw?, stamp: Stamp, is_chef: Bool) -> Bool {
  after = now else return false
  before = was else return after.made == stamp and after.taken_back is none

  after == Draw { ..before, taken_back: after.taken_back }
    and allows_taking_back(before.made, before.taken_back, after.taken_back, stamp, is_chef)
}

// Only a delivery can be corrected, and what it said before is kept.
fn keeps_origin_on_record(before: Container, after: Container, stamp: Stamp) -> Bool {
  if after.origin == before.origin { return after.corrections == before.corrections }

  before.origin is :delivery(was)
    and after.origin is :delivery(now)
    and after.corrections == before.corrections + [Correction { was, now, made: stamp }]
}

// An entry is taken back at most once, by its author or a chef.
fn allows_taking_back(made: Stamp, was: Stamp?, now: Stamp?, stamp: Stamp, is_chef: Bool) -> Bool {
  now == was or (was is none and now == stamp and (is_chef or made.user_id == stamp.user_id))
}
