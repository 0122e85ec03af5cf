// Signing in, and a user's own account.
import calls { Edit }
import server/backend { Now, Password, Session, User }
import ../share/weeks { Span, Week }
import ./access
import ./roles { Role }
import ./state { database, State }

pub type UserName = state.UserName

pub fn name_of(db: State, user_id: Str) -> Text { db.names.get(user_id) else "" }

pub data Me { name: Text, role: Role, this_week: Week, visits: List<Span> }

export query me(user: User, now: Now, db: State) -> Me {
  Me {
    name: name_of(db, user.id),
    role: roles.with_rank(user.role),
    this_week: weeks.at(now),
    visits: access.own_weeks(db, user),
  }
}

export mutation rename(user: User, edit db: State, name: Edit<UserName>) -> UserName {
  renamed = name.over(db.names.get(user.id) else panic("every account has a name"))
  db.names.put(user.id, renamed)
  renamed
}

// Staff invite everyone, in people.stet. This answers a page that still has the form for joining.
export mutation join(name: Text, email: Text, password: Password, code: Text?) by anyone {
  _ = (name, email, password, code)  // That page sends them by these names.
  fail calls.forbidden("You need an invitation to join.")
}

export mutation sign_in(edit session: Session, email: Text, password: Password) by anyone {
  safe to repeat

  backend.sign_in(edit session, email, password, database)
}

export mutation change_password(
  edit session: Session,
  user: User,
  old_password: Password,
  new_password: Password,
) {
  backend.change_password(edit session, user, old_password, new_password, database, (_, _) => {})
}
