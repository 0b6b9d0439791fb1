// Signing in, and a user's own account. Nobody joins by themselves: people.stet invites them.
import calls
import server/backend { Password, Session, Tx, User }
import ../share/names { key_of }
import ./access
import ./roles { Role }
import ./state { database, State, unnamed_manager }

pub type UserName = state.UserName

// A manager counts as a chef too.
pub data Me { name: Text, is_chef: Bool, is_manager: Bool, may_give_name: Bool }

pub fn name_of(db: State, user_id: Str) -> Text { db.names.get(user_id) else "" }

export query me(user: User, db: State) -> Me {
  Me {
    name: name_of(db, user.id),
    is_chef: user.role >= Role.chef.rank(),
    is_manager: user.role >= Role.manager.rank(),
    may_give_name: access.may_give_name(db, user.id),
  }
}

// Entries are signed with the account's id, so the earlier ones show this name too.
export mutation give_name(_user: User, edit db: State, edit tx: Tx, name: UserName) {
  spec id = old tx.user_id

  // It's accepted just when they're called "Manager" and the new name doesn't read that way.
  claim succeeds == ((old db).names.row(id) == "Manager" and key_of(name) != key_of("Manager"))

  // They have that name, and can't give another. Nobody else's changes.
  claim if succeeds {
    db.names.row(id) == name and not access.may_give_name(db, id)
  }

  claim db.names.differs_only_at((old db).names, id)

  if not access.may_give_name(db, tx.user_id) {
    fail calls.forbidden("Your account already has a name, which can't be changed.")
  }

  // With a stray space, they'd be "Manager" for good.
  if key_of(name) == key_of(unnamed_manager) {
    fail calls.invalid("Enter your own name.", field: "name")
  }

  db.names.put(tx.user_id, name)
}

export mutation sign_in(edit session: Session, email: Text, password: Password) by anyone {
  safe to repeat

  backend.sign_in(edit session, email, password, database)
}

export mutation change_password(
  edit session: Session,
  user: User,
  old_password: Password,
  new_password: Password,
) {
  backend.change_password(edit session, user, old_password, new_password, database, (_, _) => {})
}
