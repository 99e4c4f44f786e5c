// Who may see and do what. Queries and mutations get their rows from these functions, and don't
// test the user themselves.
import calls
import extra/text_order
import server/backend { Staff }
import ../share/roles { Role }
import ./state { Pupil, State }

pub fn check_teacher(staff: Staff) {
  if staff.role < Role.teacher.rank { fail calls.forbidden("Only a teacher can do that.") }
}

pub fn pupils(db: State, _staff: Staff) -> List<(Text, Pupil)> {
  var pupils = db.pupils.all().to_list()
  text_order.sort_by(edit pupils, ((_, pupil)) => pupil.name)
  pupils
}

pub fn pupil_to_change(db: State, staff: Staff, id: Str) -> Pupil {
  check_teacher(staff)
  db.pupils.get(id) else fail calls.not_found("That pupil is no longer in the class.")
}
