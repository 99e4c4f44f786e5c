// Who may see and do what. Queries and mutations get their rows from these functions, and don't
// test the user themselves.
import calls
import server/backend { Staff }
import ../share/roles { Role }
import ./state { Pupil, State }

pub fn check_teacher(staff: Staff) {
  if staff.role < Role.teacher.rank { fail calls.forbidden("Only a teacher can do that.") }
}

pub fn pupils(db: State, _staff: Staff) -> List<(Text, Pupil)> { db.pupils.all().to_list() }
