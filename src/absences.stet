// What the Absences page lists.
import extra/text_order
import server/backend { Now, Staff }
import ./access
import ./notes { ShownNote }
import ./state { State }

pub data ListedNote { name: Text, note: ShownNote, has_ended: Bool }

// Those that haven't ended, earliest start first, and then the others, latest end first.
export query all_notes(staff: Staff, db: State, now: Now) -> List<ListedNote> {
  today = db.today(now)
  var listed = db.notes.all().keys().filter_map(((pupil_id, id)) => {
    note = try access.note(db, staff, pupil_id, id)
    pupil = db.pupils.get(pupil_id) else panic("a pupil's notes are removed with them")
    ListedNote { name: pupil.name, has_ended: note.last < today, note }
  })

  // Sorts are stable, so ties stay in order of name.
  text_order.sort_by(edit listed, it => it.name)
  listed.sort_by(it => {
    (
      it.has_ended,
      if it.has_ended { -it.note.last.day_number() } else { it.note.first.day_number() },
    )
  })

  listed
}
