// Who may see and do what. Queries and mutations get their rows from these functions, and don't
// test the user themselves.
import server/backend { Staff }
import ./state { Pupil, State }

pub fn pupils(db: State, _staff: Staff) -> List<(Text, Pupil)> { db.pupils.all().to_list() }
