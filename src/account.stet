// Joining, signing in, and a user's own account. People sign in with the name that their friends
// see, so the app needs no email address and sends no mail.
import calls
import unicode
import server/backend { Password, Session, User }
import ../share/words { UserName }
import ./assistants
import ./state { database, State }

export query my_name(user: User, db: State) -> Text { db.name_of(user.id) }

// The function that's passed last runs in the transaction that adds the user.
export mutation join(edit session: Session, name: UserName, password: Password) by anyone {
  trimmed = unicode.trim(name)
  check_distinct(trimmed)
  backend.sign_up(edit session, trimmed, password, database, (draft, user) => {
    draft.state.names.insert(user.id, trimmed)
  })
}

// Signing up compares a name with the other accounts'. But a table also shows its assistants, calls
// its reader "You", and draws a run of spaces as one.
fn check_distinct(name: Str) {
  if (assistants.names() + ["You"]).any(used => unicode.name_key(used) == unicode.name_key(name)) {
    fail calls.invalid("The game uses that name itself. Try another.", field: "name")
  }

  if name.contains("  ") {
    fail calls.invalid("Put just one space between words.", field: "name")
  }
}

export mutation sign_in(edit session: Session, name: Text, password: Password) by anyone {
  safe to repeat

  backend.sign_in(edit session, unicode.trim(name), password, database)
}

export mutation change_password(
  edit session: Session,
  user: User,
  old_password: Password,
  new_password: Password,
) {
  backend.change_password(edit session, user, old_password, new_password, database, (_, _) => {})
}
