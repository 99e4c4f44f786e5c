// Who may see and do what. Queries and mutations get their rows from these functions, and don't
// test the user themselves.
import calls
import extra/text_order
import server/backend { Staff }
import server/private_rows
import ../share/calendar { Week }
import ../share/hat { Draw }
import ../share/roles { Role }
import ../share/sheet { Sheet }
import ../share/weight { Marks }
import ./state { Pupil, State }

pub fn check_teacher(staff: Staff) {
  if staff.role < Role.teacher.rank { fail calls.forbidden("Only a teacher can do that.") }
}

pub fn pupils(db: State, _staff: Staff) -> List<(Text, Pupil)> {
  var pupils = db.pupils.all().to_list()
  text_order.sort_by(edit pupils, ((_, pupil)) => pupil.name)
  pupils
}

pub fn pupil_to_change(db: State, staff: Staff, id: Str) -> Pupil {
  check_teacher(staff)
  db.pupils.get(id) else fail no_such_pupil()
}

pub fn sheet(db: State, _staff: Staff, week: Week) -> Sheet {
  db.sheet(week, id => private_rows.read_as(id))
}

// A pupil's marks as they're saved, including those on closed days.
pub fn marks(db: State, _staff: Staff, week: Week, pupil_id: Str) -> Marks {
  pupil = db.pupils.get(pupil_id) else fail no_such_pupil()
  if week < pupil.first_week {
    fail calls.invalid("{pupil.name} wasn't in the class that week.")
  }

  state.opened(db.marks.get((week, pupil_id)), private_rows.read_as(pupil_id))
}

pub fn draw(db: State, _staff: Staff, week: Week) -> Draw? {
  stored = try db.draws.get(week)
  stored.read(private_rows.read_as(state.staff_room))
}

fn no_such_pupil() -> calls.CallError { calls.not_found("That pupil is no longer in the class.") }
