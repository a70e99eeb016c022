// Joining, signing in, and a user's own account. An account is just a name and a password, so that
// a friend who is sent a link can be playing a moment later.
import calls
import server/backend { Password, Session, User }
import ../share/names { PlayerName }
import ./state { database, State }

pub fn name_of(db: State, user_id: Str) -> Text {
  db.names.get(user_id) else panic("joining saves a name")
}

export query my_name(user: User, db: State) -> Text { name_of(db, user.id) }

// The function that's passed last runs in the transaction that adds the account.
export mutation join(edit session: Session, name: PlayerName, password: Password) by anyone {
  if names.is_reserved(name) {
    fail calls.invalid("The game uses that name itself.", field: "name")
  }

  backend.sign_up(edit session, name, password, database, (draft, user) => {
    draft.state.names.insert(user.id, name)
  })
}

export mutation sign_in(edit session: Session, name: Text, password: Password) by anyone {
  safe to repeat

  backend.sign_in(edit session, name.trim(), password, database)
}

export mutation change_password(
  edit session: Session,
  user: User,
  old_password: Password,
  new_password: Password,
) {
  backend.change_password(edit session, user, old_password, new_password, database, (_, _) => {})
}
