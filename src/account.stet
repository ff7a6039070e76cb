// Joining, signing in, and a user's own account.
import calls { Edit }
import server/backend { Password, Session, Tx, User }
import ../share/names { Name, check_new_name }
import ./account_mail
import ./person { Person, Standing }
import ./state { database, State }

pub data Me { name: Name, standing: Standing }

export query me(user: User, db: State) -> Me {
  Person { name, standing, .. } = db.own_account(user)
  Me { name, standing }
}

export mutation rename(user: User, edit db: State, edit tx: Tx, name: Edit<Name>) -> Name {
  new_name = name.over(db.own_account(user).name)
  db.rename(tx, new_name)
  new_name
}

// The page calls this twice: the first call mails a code, and the second brings it. Without that, a
// stranger could take someone's address, and be let in by a host who goes by it.
export mutation join(
  edit session: Session,
  name: Name,
  email: Text,
  password: Password,
  is_adult: Bool,
  code: Text?,
) by anyone {
  safe to repeat

  if not is_adult {
    fail calls.invalid("The circle is only for adults.", field: "is_adult")
  }

  check_new_name(name)
  account_mail.check_can_send()
  backend.sign_up_with_code(edit session, email, password, code, database, (draft, user) => {
    draft.state.add_person(user.id, Person { name, standing: :waiting })
  })
}

export mutation sign_in(edit session: Session, email: Text, password: Password) by anyone {
  safe to repeat

  backend.sign_in(edit session, email, password, database)
}

export mutation change_password(
  edit session: Session,
  user: User,
  old_password: Password,
  new_password: Password,
) {
  backend.change_password(edit session, user, old_password, new_password, database, (_, _) => {})
}
