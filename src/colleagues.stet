// The adults' accounts. A teacher can remove any other adult but never themselves, so one is always
// left.
import calls
import server/backend { ShownOnce, Staff, Tx }
import server/members
import ../share/roles
import ../share/roles { Role }
import ./access
import ./slips
import ./state { database, State }

pub type Username = Text
  where 1 <= it.size <= 64 and not it.has(' '), "Enter a short username with no spaces."

pub data Colleague { key id: Text, username: Text, role: Role, has_password: Bool, is_me: Bool }

// If the role went to whoever came first, a stranger could take over a new server.
pub fn add_first_teacher() {
  members.add_admin_from_env("ADMIN_EMAIL", "ADMIN_PASSWORD", database, Role.teacher.rank)
}

export query list(staff: Staff) -> List<Colleague> {
  access.check_teacher(staff)
  adults = database.members().list().items.filter(member => member.role > Role.pupil.rank)
  adults.map(member => Colleague {
    id: member.id,
    username: member.name,
    role: roles.with_rank(member.role),
    has_password: not member.invited,
    is_me: member.id == staff.id,
  })
}

// Returns the code with which they choose a password.
export mutation invite(
  staff: Staff,
  edit db: State,
  edit tx: Tx,
  username: Username,
  role: Role,
) -> ShownOnce {
  claim if succeeds { staff.role >= Role.teacher.rank }

  access.check_teacher(staff)
  if role is :pupil { fail calls.invalid("Add pupils to the class list instead.") }

  // Inviting a pupil who has no password yet would otherwise make them staff.
  if tx.members.any_by_name(username) is not none {
    fail calls.invalid("Someone already has that username.", field: "username")
  }

  (id, code) = slips.make(staff, edit db, edit tx, username)
  members.set_role(edit tx, id, role.rank, members.as_staff(staff), database)
  code
}

export mutation remove(staff: Staff, edit db: State, edit tx: Tx, id: Text) {
  claim if succeeds { staff.role >= Role.teacher.rank }

  access.check_teacher(staff)
  member = tx.members.get(id) else return
  if member.role == Role.pupil.rank {
    fail calls.invalid("Remove pupils from the class list instead.")
  }

  if id == staff.id { fail calls.forbidden("You can't remove your own account.") }
  members.remove_account(edit tx, id, members.as_staff(staff), database)
  db.slip_makers.remove(id)
}
