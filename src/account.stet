// Signing in, and a user's own account.
import calls { Edit }
import server/backend { Now, Password, Session, User }
import ../share/weeks { Span, Week }
import ./access
import ./names
import ./roles { Role }
import ./state { database, State }

pub type UserName = state.UserName

pub fn name_of(db: State, user_id: Str) -> Text { db.names.get(user_id) else "" }

pub data Me { name: Text, role: Role, this_week: Week, visits: List<Span> }

export query me(user: User, now: Now, db: State) -> Me {
  Me {
    name: name_of(db, user.id),
    role: roles.with_rank(user.role),
    this_week: weeks.at(now),
    visits: access.own_weeks(db, user),
  }
}

export mutation rename(user: User, edit db: State, name: Edit<UserName>) -> UserName {
  renamed = name.over(db.names.get(user.id) else panic("every account has a name"))
  set_name(edit db, user.id, renamed)
  renamed
}

// A name that's already this account's isn't refused, since older data can have namesakes.
pub fn set_name(edit db: State, id: Str, name: UserName) {
  spec is_taken = any (other_id, other) in (old db).names.entries() {
    other_id != id and names.are_same(other, name)
  }

  claim fails == (is_taken and (old db).names.row(id) != name)
  claim if succeeds { db.names.row(id) == name }
  claim db.names.differs_only_at((old db).names, id)
  claim identical(db.names, old db.names) or every (other_id, other) in db.names.entries() {
    other_id == id or not names.are_same(other, name)
  }

  if db.names.get(id) == name { return }
  if db.names.all()
      .to_list()
      .any(((other_id, other)) => other_id != id and names.are_same(other, name)) {
    fail calls.invalid("Someone else has that name. Try adding an initial.")
  }

  db.names.put(id, name)
}

// Staff invite everyone, in people.stet. This answers a page that still has the form for joining.
export mutation join(name: Text, email: Text, password: Password, code: Text?) by anyone {
  _ = (name, email, password, code)  // That page sends them by these names.
  fail calls.forbidden("You need an invitation to join.")
}

export mutation sign_in(edit session: Session, email: Text, password: Password) by anyone {
  safe to repeat

  backend.sign_in(edit session, email, password, database)
}

export mutation change_password(
  edit session: Session,
  user: User,
  old_password: Password,
  new_password: Password,
) {
  backend.change_password(edit session, user, old_password, new_password, database, (_, _) => {})
}
