// Promises to a pupil that compare two replies. Nothing calls these functions: `stet prove` proves
// them, of the exports themselves.
import server/backend { Now, Staff, User }
import ../share/calendar
import ../share/calendar { Day, Week }
import ../share/weight
import ../share/weight { Mark }
import ./pupil_week
import ./pupil_week { PupilWeek }
import ./register
import ./register { Square }
import ./standing
import ./state { Pupil, State }

// Each of a chart's three figures is what the pupil will be sent once that day is marked so, if
// nothing else has changed.
pub fn a_forecast_comes_true(
  edit db: State,
  pupil: User,
  staff: Staff,
  now: Now,
  later: Now,
  week: Week?,
  mark: Mark,
) -> Bool {
  claim fails or result

  before = pupil_week.mine(pupil, db, now, week).standing
  forecast = before.forecast else return true
  promised = match mark {
    :present => forecast.if_present
    :excused => forecast.if_excused
    :absent => forecast.if_absent
    :unmarked => before.odds
  }

  spec was = db
  square = Square { pupil_id: pupil.id, week: before.week, day: forecast.day }
  register.set_mark(staff, edit db, later, square, mark)
  proof a_mark_is_one_pupils(db, was, square, mark)
  pupil_week.mine(pupil, db, later, before.week).standing.odds == promised
}

// Marking one pupil, as by excusing them, changes nobody else's line.
proof fn a_mark_is_one_pupils(db: State, was: State, square: Square, mark: Mark) {
  require register.has_one_new_mark(db, was, square, mark)
  require not was.is_closed(square.week, square.day)

  spec week = square.week
  spec id = square.pupil_id
  claim db.marks_of(week, id) == weight.with_mark(was.marks_of(week, id), square.day, mark)
  claim standing.tickets_of_classmates(db.register(week), id)
    == standing.tickets_of_classmates(was.register(week), id)

  prove every other: Text {
    other == id or db.marks_of(week, other) == was.marks_of(week, other)
  }

  other_lines_agree(db, was, db.pupils.entries(), week, id)
}

proof fn other_lines_agree(db: State, was: State, pupils: [(Text, Pupil)], week: Week, id: Text) {
  require every other: Text {
    other == id or db.marks_of(week, other) == was.marks_of(week, other)
  }

  claim standing.tickets_of_classmates(db.lines_for(pupils, week), id)
    == standing.tickets_of_classmates(was.lines_for(pupils, week), id)

  if pupils.size > 0 {
    other_lines_agree(db, was, pupils[..pupils.size - 1], week, id)
  }
}
