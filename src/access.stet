// Who may do what. Only people who were invited have an account, and they all share the kitchen, so
// any `User` may look a row up. An export that's only for chefs takes `Staff`.
import calls
import time { Date }
import server/backend { Staff, Tx, User }
import server/members { Member }
import ./records { Container, Draw, Food, Stamp }
import ./roles { Role }
import ./state { State, unnamed_manager }

pub fn food_to_change(db: State, _chef: Staff, id: Str) -> Food {
  db.foods.get(id) else fail calls.not_found("That food isn't on the list.")
}

pub fn container(db: State, _user: User, number: Int) -> Container {
  db.containers.get(number) else fail calls.not_found("There's no container #{number}.")
}

pub fn draw(db: State, _user: User, id: Str) -> Draw {
  db.draws.get(id) else fail calls.not_found("There's no such entry.")
}

// This goes by the name and not the role, so a manager who has been demoted can still give theirs.
pub fn may_give_name(db: State, user_id: Str) -> Bool { db.names.get(user_id) == unnamed_manager }

// Whether someone could invite a person of this rank now.
pub fn may_invite(sender: Member, rank: Int) -> Bool {
  needed = if rank == Role.cook.rank() { Role.chef } else { Role.manager }
  not sender.disabled and sender.role >= needed.rank()
}

// The history asks this too, so the page offers only what the server would allow.
pub fn may_take_back(user_id: Str, rank: Int, made: Stamp) -> Bool {
  made.user_id == user_id or rank >= Role.chef.rank()
}

pub fn check_may_take_back(tx: Tx, made: Stamp) {
  if not may_take_back(tx.user_id, tx.role, made) {
    fail calls.forbidden("Only a chef can take back someone else's entry.")
  }
}

// Taking back a mixture, a freezing or a thawing gives food its former date again, so a cook has
// only the day of entry.
pub fn may_take_back_container(user_id: Str, rank: Int, saved: Container, today: Date) -> Bool {
  is_too_old = saved.origin.changes_dates() and saved.made_on < today
  may_take_back(user_id, rank, saved.made) and (rank >= Role.chef.rank() or not is_too_old)
}

pub fn check_may_take_back_container(tx: Tx, saved: Container, today: Date) {
  check_may_take_back(tx, saved.made)
  if not may_take_back_container(tx.user_id, tx.role, saved, today) {
    done = match saved.origin {
      _ if saved.is_backdated() => "entered"
      :frozen(_) => "frozen"
      :thawed(_) => "thawed"
      else => "mixed"
    }

    fail calls.forbidden("The day it was {done} is over, so ask a chef to take it back.")
  }
}
