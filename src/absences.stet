// What the Absences page lists.
import fields
import time
import extra/text_order
import server/backend { Now, Staff }
import ../share/calendar
import ../share/calendar { Day }
import ../share/roles { Role }
import ./access
import ./notes { ShownNote }
import ./state { State }

pub data ListedNote { name: Text, note: ShownNote, has_ended: Bool }

pub ListedNote is fields.Fields

// Those that haven't ended, earliest start first, and then the others, latest end first.
export query all_notes(staff: Staff, db: State, now: Now) -> List<ListedNote> {
  claim if succeeds and staff.role < Role.teacher.rank {
    every listed in result { listed.note.reason is none }
  }

  today = db.today(now)
  var listed = db.notes.all().keys().filter_map(((pupil_id, id)) => {
    note = try access.note(db, staff, pupil_id, id)
    pupil = db.pupils.get(pupil_id) else panic("a pupil's notes are removed with them")
    ListedNote { name: pupil.name, has_ended: note.last < today, note }
  })

  // Sorts are stable, so ties stay in order of name.
  text_order.sort_by(edit listed, it => it.name)
  listed.sort_by(it => {
    (
      it.has_ended,
      if it.has_ended { -it.note.last.day_number() } else { it.note.first.day_number() },
    )
  })

  listed
}

pub data AbsentDay { date: time.Date, pupil_id: Text, name: Text }

pub AbsentDay is fields.Fields

// Every day that still counts as absent in an undrawn week, by date and then name.
export query absent_days(staff: Staff, db: State) -> List<AbsentDay> {
  (first_week, _) = db.marks.all().limit(1).keys().first() else return []
  (last_week, _) = db.marks.all().reversed().limit(1).keys().first() else return []
  var found = List<AbsentDay>()
  for week in first_week..=last_week {
    if db.draws.has(week) { continue }
    lines = access.sheet(db, staff, week).lines
    for day in Day.all {
      for line in lines {
        if line.mark_on(day) is not :absent { continue }
        found.push(AbsentDay {
          date: calendar.date_of(week, day),
          pupil_id: line.id,
          name: line.name,
        })
      }
    }
  }

  found
}
