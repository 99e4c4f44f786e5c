// Absence notes. Each mutation here returns the drawn weeks whose squares it changed.
import calls { Seen }
import time
import zone
import server/backend { Now, Staff, Tx }
import server/private_rows { Private }
import ../share/calendar
import ../share/calendar { Day, Week }
import ../share/roles { Role }
import ../share/weight
import ./access
import ./state { Note, Pupil, State }

pub type Reason = state.Reason
pub type ShownNote = access.ShownNote
pub data Details { first: time.Date, last: time.Date, reason: Reason }

const max_days_ahead = 365

export mutation record(
  staff: Staff,
  edit db: State,
  edit tx: Tx,
  pupil_id: Text,
  details: Details,
) -> List<Week> {
  claim db.differs_only_in_notes(old db)
  claim succeeds == may_save(old db, staff, pupil_id, details, (old db).today((old tx).now))
  claim if succeeds {
    any id: Text {
      (old db).notes.row((pupil_id, id)) is none
        and db.differs_only_in_note(old db, pupil_id, id, as_note(details))
    }
  }

  claim if succeeds { lowers_no_tickets(db, old db, pupil_id) }
  claim if succeeds { spares_classmates(db, old db, pupil_id) }
  claim if succeeds { are_corrected_weeks(result, db, old db, pupil_id) }

  pupil = access.pupil_to_change(db, staff, pupil_id)
  note = checked(details, pupil, db.today(tx.now))
  id = tx.new_id()
  if db.notes.has((pupil_id, id)) { panic("a new id is never in use") }
  save(edit db, staff, pupil_id, id, note)
}

// This takes a Seen, since a mutation that takes an Edit can return nothing but the saved value.
export mutation change(
  staff: Staff,
  edit db: State,
  now: Now,
  seen: Seen<ShownNote>,
  details: Details,
) -> List<Week> {
  spec shown = seen.value
  claim db.differs_only_in_notes(old db)
  claim succeeds
    == (is_as_saved(old db, shown)
      and may_save(old db, staff, shown.pupil_id, details, (old db).today(now)))
  claim if succeeds {
    db.differs_only_in_note(old db, shown.pupil_id, shown.id, as_note(details))
  }

  claim if succeeds and details.first <= shown.first and shown.last <= details.last {
    lowers_no_tickets(db, old db, shown.pupil_id)
  }

  claim if succeeds { spares_classmates(db, old db, shown.pupil_id) }
  claim if succeeds { are_corrected_weeks(result, db, old db, shown.pupil_id) }

  ShownNote { id, pupil_id, .. } = note_as_seen(db, staff, seen)
  note = checked(details, access.pupil_to_change(db, staff, pupil_id), db.today(now))
  save(edit db, staff, pupil_id, id, note)
}

export mutation withdraw(staff: Staff, edit db: State, seen: Seen<ShownNote>) -> List<Week> {
  spec shown = seen.value
  claim db.differs_only_in_notes(old db)
  claim succeeds == (staff.role >= Role.teacher.rank and is_as_saved(old db, shown))
  claim if succeeds {
    db.differs_only_in_note(old db, shown.pupil_id, shown.id, none)
  }

  claim if succeeds { spares_classmates(db, old db, shown.pupil_id) }
  claim if succeeds { are_corrected_weeks(result, db, old db, shown.pupil_id) }

  ShownNote { id, pupil_id, .. } = note_as_seen(db, staff, seen)
  save(edit db, staff, pupil_id, id, none)
}

// Saves this note, or removes it if it's none.
fn save(edit db: State, staff: Staff, pupil_id: Text, id: Text, note: Note?) -> List<Week> {
  claim db.differs_only_in_note(old db, pupil_id, id, note)
  claim db.notes.row((pupil_id, id)) is none
    or db.notes.row((pupil_id, id))?.owner == state.staff_room
  claim if covers_as_much(note, (old db).saved_note(pupil_id, id)) {
    lowers_no_tickets(db, old db, pupil_id)
  }

  claim spares_classmates(db, old db, pupil_id)
  claim are_corrected_weeks(result, db, old db, pupil_id)

  was = copy db
  if note is some(kept) {
    db.notes.put((pupil_id, id), Private(state.staff_room, kept))
  } else {
    db.notes.remove((pupil_id, id))
  }

  prove db.saved_note(pupil_id, id) == note
  proof a_note_is_one_pupils(db, was, pupil_id, id, note)
  corrected_weeks(db, was, staff, pupil_id)
}

fn note_as_seen(db: State, staff: Staff, seen: Seen<ShownNote>) -> ShownNote {
  access.check_teacher(staff)
  note = access.note(db, staff, seen.value.pupil_id, seen.value.id)
    else fail calls.not_found("That note has been withdrawn.")
  seen.check_unchanged(note, message: "Someone else has changed that note. Look it over first.")
  note
}

fn checked(details: Details, pupil: Pupil, today: time.Date) -> Note {
  Details { first, last, reason } = details
  earliest = calendar.date_of(pupil.first_week, :monday)
  if first < earliest {
    fail calls.invalid(
      "A note can't start before {in_words(earliest)}, the Monday of {pupil.name}'s first week.",
      field: "first",
    )
  }

  if last < first {
    fail calls.invalid("A note can't end before it starts.", field: "last")
  }

  if time.days_between(today, last) > max_days_ahead {
    fail calls.invalid(
      "A note can't end more than {max_days_ahead} days after today.",
      field: "last",
    )
  }

  Note { first, last, reason }
}

fn in_words(date: time.Date) -> Text { zone.format("%B %-d, %Y", date.start_of_day()) }

fn corrected_weeks(db: State, was: State, staff: Staff, pupil_id: Str) -> List<Week> {
  claim are_corrected_weeks(result, db, was, pupil_id)

  db.draws.all().keys().filter(week => {
    access.squares(db, staff, week, pupil_id) != access.squares(was, staff, week, pupil_id)
  })
}

// ## The words that the claims use

spec fn as_note(details: Details) -> Note {
  Note { first: details.first, last: details.last, reason: details.reason }
}

spec fn may_save(
  db: State,
  staff: Staff,
  pupil_id: Text,
  details: Details,
  today: time.Date,
) -> Bool {
  pupil = db.pupils.row(pupil_id) else return false
  staff.role >= Role.teacher.rank
    and calendar.date_of(pupil.first_week, :monday) <= details.first <= details.last
    and details.last.day_number() <= today.day_number() + 365
}

spec fn is_as_saved(db: State, shown: ShownNote) -> Bool {
  note = db.saved_note(shown.pupil_id, shown.id) else return false
  note.first == shown.first and note.last == shown.last and note.reason == shown.reason
}

spec fn lowers_no_tickets(db: State, was: State, pupil_id: Text) -> Bool {
  every week: Week {
    weight.tickets(db.marks_of(week, pupil_id)) >= weight.tickets(was.marks_of(week, pupil_id))
  }
}

// Their tickets follow from these marks, so those are the same too.
spec fn spares_classmates(db: State, was: State, pupil_id: Text) -> Bool {
  every other: Text {
    every week: Week {
      other == pupil_id or db.marks_of(week, other) == was.marks_of(week, other)
    }
  }
}

spec fn are_corrected_weeks(weeks: [Week], db: State, was: State, pupil_id: Text) -> Bool {
  every week: Week {
    weeks.has(week)
      == (db.draws.row(week) is not none
        and db.marks_of(week, pupil_id) != was.marks_of(week, pupil_id))
  }
}

spec fn covers_as_much(note: Note?, earlier: Note?) -> Bool {
  was = earlier else return true
  note is some(now) and now.first <= was.first and was.last <= now.last
}

// A classmate's covered days stay the same. The pupil's own can only grow if the note has, and a
// covered day only ever turns a blank or an absence into an excused day.
proof fn a_note_is_one_pupils(db: State, was: State, pupil_id: Text, id: Text, note: Note?) {
  require db.differs_only_in_note(was, pupil_id, id, note)
  claim spares_classmates(db, was, pupil_id)
  claim if covers_as_much(note, was.saved_note(pupil_id, id)) {
    lowers_no_tickets(db, was, pupil_id)
  }

  prove every other: Text {
    every week: Week {
      other == pupil_id or db.marks_of(week, other) == was.marks_of(week, other)
    }
  } by {
    prove every day: Day {
      other == pupil_id or db.is_covered(week, other, day) == was.is_covered(week, other, day)
    }
  }

  if covers_as_much(note, was.saved_note(pupil_id, id)) {
    prove every week: Week {
      weight.tickets(db.marks_of(week, pupil_id)) >= weight.tickets(was.marks_of(week, pupil_id))
    } by {
      prove every day: Day {
        db.is_covered(week, pupil_id, day) or not was.is_covered(week, pupil_id, day)
      } by {
        state.more_notes_cover_more(db, was, week, pupil_id, day)
      }

      weight.excusing_never_hurts(was.marks_of(week, pupil_id), db.marks_of(week, pupil_id))
    }
  }
}
