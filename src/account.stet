// Signing in, and a user's own account.
import calls
import error
import unicode
import server/backend { Password, Session, User }
import server/backend_password_reset
import ../share/roles
import ../share/roles { Role }
import ./slips
import ./state { database }

pub data Me { username: Text, role: Role }

export query me(user: User) -> Me {
  member = database.members().get(user.id) else fail calls.not_found()
  Me { username: member.name, role: roles.with_rank(user.role) }
}

// Lets the sign-in form explain itself on a server that was started without a teacher.
export query has_accounts() -> Bool by anyone {
  not database.members().list(limit: 1).items.is_empty()
}

export mutation sign_in(edit session: Session, username: Text, password: Password) by anyone {
  safe to repeat

  backend.sign_in(edit session, username.trim(), password, database)
}

// Sets a first password, or replaces a forgotten one, with the code on a sign-in slip. A code works
// once. A mistyped username leaves it unused, so that the person can try again.
export mutation use_slip(
  edit session: Session,
  username: Text,
  code: Text,
  password: Password,
) by anyone {
  backend_password_reset.finish(session, code, password, database, (draft, member) => {
    if slips.has_lost_its_maker(draft.state, draft.tx, member.id) {
      fail error.bad_request(code: "bad-link")
    }

    is_theirs = unicode.equals_no_case(member.name, username.trim())
    error.check(is_theirs, "That isn't the username on your slip.")
  }) catch failure {
    is_bad_code = match failure {
      calls.CallError(refusal) => refusal.code == "bad-link"
      error.Error(refusal) => refusal.client_code() == "bad-link"
    }

    if not is_bad_code { fail failure }
    fail calls.invalid(
      "That code is mistyped, used or out of date. Check it, or ask for a new slip.",
      field: "code",
    )
  }
}

export mutation change_password(
  edit session: Session,
  user: User,
  old_password: Password,
  new_password: Password,
) {
  backend.change_password(edit session, user, old_password, new_password, database, (_, _) => {})
}
