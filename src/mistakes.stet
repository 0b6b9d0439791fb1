// Taking back an entry that was made by mistake. It stays in the history, and stops counting.
import calls { Seen }
import server/backend { Now, Tx, User }
import ./access
import ./facts { changes_only }
import ./kitchen
import ./ledger
import ./records { Container, Stamp }
import ./roles { Role }
import ./rule_lemmas { adds_no_container, adds_up }
import ./rules
import ./state { State }
import ./stock { Contents }
import ./summaries { summarize }

// Takes back a use or a loss, which puts its weight back in the container.
export mutation take_back_draw(user: User, edit db: State, edit tx: Tx, id: Text) {
  // It's accepted just when it's a use or a loss, and theirs to take back or already taken back.
  claim succeeds
    == ((old db).draws.row(id) is some(saved)
      and saved.into() is none
      and (saved.taken_back is not none or is_author_or_chef(old tx, saved.made)))

  // A second press puts nothing more back.
  claim if succeeds {
    (old db).draws.row(id) is some(saved)
      and changes_only(
        old db,
        db,
        saved.from,
        if saved.taken_back is none { saved.grams } else { 0 },
      )
      and db.draws.row(id)?.taken_back is not none
  }

  draw = access.draw(db, user, id)
  if draw.into() is some(into) {
    fail calls.invalid("That went into #{into}, so take back that container instead.")
  }

  ledger.take_back_draw(edit db, tx, id)
}

export query may_take_back(user: User, now: Now, db: State, number: Int) -> Bool {
  container = access.container(db, user, number)
  access.may_take_back_container(user.id, user.role, container, kitchen.today(db, now))
    and obstacle(container) is none
}

// Takes back a container, however it was made. Whatever went into it goes back where it was.
export mutation take_back_container(user: User, edit db: State, edit tx: Tx, seen: Seen<Contents>) {
  // It's accepted just when it's fair.
  claim succeeds == is_fair(old db, old tx, seen.value)

  claim if succeeds {
    stock.is_as_seen(old db, seen.value)
      and db.containers.row(seen.value.number)?.taken_back is not none
  }

  // All that was poured into it is taken back, and no other entry is.
  claim if succeeds {
    every id: Text { is_returned(db, id, seen.value.number) }
  }

  claim if succeeds { changes_only_pours(old db, db, seen.value.number) }

  // These are for the proofs of `State.rules`.
  claim if succeeds { adds_no_container(old db, db) }
  claim if succeeds {
    rules.taken_adds_up(old db, db) and rules.poured_adds_up(old db, db)
  }

  number = seen.value.number
  container = access.container(db, user, number)
  access.check_may_take_back_container(tx, container, kitchen.today(db, tx.now))
  if obstacle(container) is some(reason) { fail calls.invalid(reason) }
  stock.check_as_seen(seen, summarize(db, number, container))

  ids = db.draws.all_with_key(it => it.container, number).keys()
  for done, id in ids {
    invariant db.containers.row(number)?.taken == 0
    invariant changes_only_pours(old db, db, number)
    invariant every earlier in ids[..done] { is_returned(db, earlier, number) }
    invariant every earlier in ids[..done] { may_return(old db, tx, earlier, number) }
    invariant every other: Text {
      ids[..done].has(other) or identical(db.draws.row(other), (old db).draws.row(other))
    }

    invariant adds_no_container(old db, db)
    invariant adds_up(old db, db)

    spec before = db
    ledger.take_back_draw(edit db, tx, id)
    prove changes_only_pours(before, db, number)
  }

  db.containers.put(number, Container { ..db.container(number), taken_back: ledger.stamp(tx) })
  proof rule_lemmas.taken_rule_follows(old db, db)
  proof rule_lemmas.poured_rule_follows(old db, db)
}

// Whoever made a container made its pours too. No one rule says so, which is why this asks of both.
spec fn is_fair(db: State, tx: Tx, shown: Contents) -> Bool {
  db.containers.row(shown.number) is some(saved)
    and saved.taken == 0
    and saved.taken_back is none
    and stock.is_as_seen(db, shown)
    and is_author_or_chef(tx, saved.made)
    and (saved.origin is :delivery(_) | :portion(_)
      or kitchen.today(db, tx.now) <= saved.made_on
      or tx.role >= Role.chef.rank())
    and every id: Text { may_return(db, tx, id, shown.number) }
}

// Whether a draw is theirs to take back, if it still counts for container `number`.
spec fn may_return(db: State, tx: Tx, id: Str, number: Int) -> Bool {
  if db.draws.row(id) is some(draw) and (draw.into() == number or draw.from == number) {
    draw.taken_back is not none or is_author_or_chef(tx, draw.made)
  }
}

spec fn is_author_or_chef(tx: Tx, made: Stamp) -> Bool {
  tx.user_id == made.user_id or tx.role >= Role.chef.rank()
}

// Whether a draw has been taken back, if it went into container `number`.
spec fn is_returned(db: State, id: Str, number: Int) -> Bool {
  if db.draws.row(id) is some(draw) and draw.into() == number { draw.taken_back is not none }
}

spec fn changes_only_pours(before: State, after: State, into: Int) -> Bool {
  every id: Text {
    (was, now) = (before.draws.row(id), after.draws.row(id))
    identical(now, was) or (was?.into() == into and now?.into() == into)
  }
}

fn obstacle(container: Container) -> Literal? {
  if container.taken_back is not none { return "That has already been taken back." }
  if container.taken > 0 {
    return "Food has been taken from it, so take those entries back first."
  }

  none
}
