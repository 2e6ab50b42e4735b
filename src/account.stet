// Joining, signing in, and a user's own account.
import calls
import error
import server/backend { Password, Session, User }
import ../share/joining { anyone_may_join }
import ../share/names { look_of }
import ./access
import ./account_mail
import ./roles { Role }
import ./rows
import ./state { database, State }

pub type UserName = rows.UserName

pub fn name_of(db: State, user_id: Str) -> Text { db.names.get(user_id) else "" }

// Readers know people only by name. This fails with an Error, since that's all that a sign-up's
// transaction can pass on.
pub fn give_name(edit db: State, user_id: Str, name: UserName) {
  was = db.names.get(user_id)
  fault = names.fault_in(name, was, look => {
    // People who already share a name may each spell it another way.
    was.map(it => look_of(it)) != look and db.is_name_taken(name, user_id)
  })

  match fault {
    none => db.names.put(user_id, name)
    some(:not_plain) => fail name_error(names.not_plain)
    some(:taken) => fail name_error("Someone else has that name. Choose another.")
  }
}

fn name_error(why: error.Sentence) -> error.Error {
  error.with_field(error.bad_request(why), "name")
}

// Who is signed in, and which kinds of work the page should offer them.
pub data Me { name: Text, role: Role, may_evaluate: Bool, may_edit: Bool, is_admin: Bool }

export query me(user: User, db: State) -> Me {
  actor = access.reader(user)
  Me {
    name: name_of(db, user.id),
    role: roles.with_rank(user.role),
    may_evaluate: actor.is_at_least(:evaluator),
    may_edit: actor.is_at_least(:editor),
    is_admin: actor.is_at_least(:admin),
  }
}

// The page calls this twice: the first call mails a code, and the second brings it. Without that, a
// stranger could take someone's address, and be given their records by staff who go by it. The
// function that's passed last runs in the transaction that adds the user. It can refuse them or
// save rows.
export mutation join(
  edit session: Session,
  name: UserName,
  email: Text,
  password: Password,
  code: Text?,
) by anyone {
  safe to repeat

  if not anyone_may_join { fail calls.forbidden("You need an invitation to join.") }
  names.check_is_plain(name)  // so that they're told before a code is mailed
  account_mail.check_can_send()
  backend.sign_up_with_code(edit session, email, password, code, database, (draft, user) => {
    give_name(edit draft.state, user.id, name)
  })
}

export mutation sign_in(edit session: Session, email: Text, password: Password) by anyone {
  safe to repeat

  backend.sign_in(edit session, email, password, database)
}

export mutation change_password(
  edit session: Session,
  user: User,
  old_password: Password,
  new_password: Password,
) {
  backend.change_password(edit session, user, old_password, new_password, database, (_, _) => {})
}
