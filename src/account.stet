// Signing in, and a user's own account.
import calls { Edit }
import server/backend { Password, Session, User }
import ./names { reading_key }
import ./roles { Role }
import ./state { database, State }

pub type UserName = state.UserName

pub fn name_of(db: State, user_id: Str) -> Text { db.names.get(user_id) else "" }

fn own_name(db: State, user: User) -> UserName {
  db.names.get(user.id) else panic("every account is given a name")
}

// Invited and disabled members hold their names too. Two may already share one, from older data or
// as first admins, so anyone may keep the very name that they have.
pub fn give_name(edit db: State, user_id: Str, name: UserName) {
  if db.names.get(user_id) == name { return }
  name_key = reading_key(name)
  for (holder_id, held) in db.names.all().to_list() {
    if holder_id != user_id and reading_key(held) == name_key {
      fail calls.invalid("Someone on the team is already called {held}.", field: "name")
    }
  }

  db.names.put(user_id, name)
}

pub data Me { name: UserName, role: Role, is_coordinator: Bool }

fn Me.new(db: State, user: User) -> Me {
  Me {
    name: own_name(db, user),
    role: roles.with_rank(user.role),
    is_coordinator: user.role >= Role.coordinator.rank(),
  }
}

// This is for the screens that visitors see too, so it gives them none, where `profile` refuses.
export query me(user: User?, db: State) -> Me? by anyone { Me(db, try user) }

export query profile(user: User, db: State) -> Me { Me(db, user) }

// The team sees this name beside each call. The first admin's is "Admin" until they change it.
export mutation set_name(user: User, edit db: State, change: Edit<UserName>) -> UserName {
  name = change.over(own_name(db, user))
  give_name(edit db, user.id, name)
  name
}

// Every account is a volunteer's, and may change what visitors are told, so a coordinator has to
// invite each one. The page never calls this, and it tells anyone who does why they can't join.
// allow(unread): a request is still read by these names, so that it gets the same refusal as ever.
export mutation join(
  edit session: Session,
  name: UserName,
  email: Text,
  password: Password,
  code: Text?,
) by anyone {
  safe to repeat

  claim fails  // Nobody becomes a volunteer without an invitation.

  fail calls.forbidden("You need an invitation to join.")
}

export mutation sign_in(edit session: Session, email: Text, password: Password) by anyone {
  safe to repeat

  backend.sign_in(edit session, email, password, database)
}

export mutation change_password(
  edit session: Session,
  user: User,
  old_password: Password,
  new_password: Password,
) {
  backend.change_password(edit session, user, old_password, new_password, database, (_, _) => {})
}
