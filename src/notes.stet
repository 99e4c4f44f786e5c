// Absence notes. Each mutation here returns the drawn weeks whose squares it changed.
import calls { Seen }
import time
import zone
import server/backend { Now, Staff, Tx }
import server/private_rows { Private }
import ../share/calendar
import ../share/calendar { Week }
import ./access
import ./state { Note, Pupil, State }

pub type Reason = state.Reason
pub type ShownNote = access.ShownNote
pub data Details { first: time.Date, last: time.Date, reason: Reason }

const max_days_ahead = 365

export mutation record(
  staff: Staff,
  edit db: State,
  edit tx: Tx,
  pupil_id: Text,
  details: Details,
) -> List<Week> {
  pupil = access.pupil_to_change(db, staff, pupil_id)
  note = checked(details, pupil, db.today(tx.now))
  was = copy db
  db.notes.insert((pupil_id, tx.new_id()), Private(state.staff_room, note))
  corrected_weeks(db, was, staff, pupil_id)
}

// This takes a Seen, since a mutation that takes an Edit can return nothing but the saved value.
export mutation change(
  staff: Staff,
  edit db: State,
  now: Now,
  seen: Seen<ShownNote>,
  details: Details,
) -> List<Week> {
  ShownNote { id, pupil_id, .. } = note_as_seen(db, staff, seen)
  note = checked(details, access.pupil_to_change(db, staff, pupil_id), db.today(now))
  was = copy db
  db.notes.put((pupil_id, id), Private(state.staff_room, note))
  corrected_weeks(db, was, staff, pupil_id)
}

export mutation withdraw(staff: Staff, edit db: State, seen: Seen<ShownNote>) -> List<Week> {
  ShownNote { id, pupil_id, .. } = note_as_seen(db, staff, seen)
  was = copy db
  db.notes.remove((pupil_id, id))
  corrected_weeks(db, was, staff, pupil_id)
}

fn note_as_seen(db: State, staff: Staff, seen: Seen<ShownNote>) -> ShownNote {
  access.check_teacher(staff)
  note = access.note(db, staff, seen.value.pupil_id, seen.value.id)
    else fail calls.not_found("That note has been withdrawn.")
  seen.check_unchanged(note, message: "Someone else has changed that note. Look it over first.")
  note
}

fn checked(details: Details, pupil: Pupil, today: time.Date) -> Note {
  Details { first, last, reason } = details
  earliest = calendar.date_of(pupil.first_week, :monday)
  if first < earliest {
    fail calls.invalid(
      "A note can't start before {in_words(earliest)}, the Monday of {pupil.name}'s first week.",
      field: "first",
    )
  }

  if last < first {
    fail calls.invalid("A note can't end before it starts.", field: "last")
  }

  if time.days_between(today, last) > max_days_ahead {
    fail calls.invalid(
      "A note can't end more than {max_days_ahead} days after today.",
      field: "last",
    )
  }

  Note { first, last, reason }
}

fn in_words(date: time.Date) -> Text { zone.format("%B %-d, %Y", date.start_of_day()) }

fn corrected_weeks(db: State, was: State, staff: Staff, pupil_id: Str) -> List<Week> {
  db.draws.all().keys().filter(week => {
    access.squares(db, staff, week, pupil_id) != access.squares(was, staff, week, pupil_id)
  })
}
