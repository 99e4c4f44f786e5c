// Sign-in slips. Whoever makes one has seen its code, so it lasts only while they're a teacher.
import server/backend { ShownOnce, Staff, Tx }
import server/members
import server/password_reset
import ../share/roles { Role }
import ./access
import ./state { database, State }

// Adds an account if there's none of that name. Returns its id, and the slip's code.
pub fn make(staff: Staff, edit db: State, edit tx: Tx, username: Str) -> (Text, ShownOnce) {
  claim if succeeds {
    staff.role >= Role.teacher.rank and db.slip_makers.row(result.0) == staff.id
  }

  access.check_teacher(staff)
  (member, code) =
    password_reset.invite_by_hand(edit tx, username, members.as_staff(staff), database)
  db.slip_makers.put(member.id, staff.id)
  (member.id, backend.show_once(code))
}

pub fn has_lost_its_maker(db: State, tx: Tx, holder_id: Str) -> Bool {
  // A slip from before makers were saved runs out within a week anyway.
  maker_id = db.slip_makers.get(holder_id) else return false
  maker = tx.members.get(maker_id) else return true
  maker.role < Role.teacher.rank
}
