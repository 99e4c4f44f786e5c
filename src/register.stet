// Taking the register.
import calls
import time
import server/backend { Now, Staff }
import server/private_rows { Private }
import ../share/calendar
import ../share/calendar { Day, Week }
import ../share/hat
import ../share/hat { Draw, Entry }
import ../share/sheet { Sheet }
import ../share/weight
import ../share/weight { Mark }
import ./access
import ./classroom
import ./state { State }

pub data Register {
  class_name: Text,
  today: time.Date,
  sheet: Sheet,
  outcome: Outcome?,
  // A week that has ended and could still be drawn.
  forgotten_week: Week?,
}

// A week's draw, as staff see it.
pub data Outcome { winner: Entry, entries: List<Entry>, ticket: Int, drawn_at: Moment }

fn Outcome.new(draw: Draw) -> Outcome {
  Outcome {
    winner: draw.winner(),
    entries: draw.entries,
    ticket: draw.ticket,
    drawn_at: draw.drawn_at,
  }
}

// One pupil's square on one day.
pub data Square { pupil_id: Text, week: Week, day: Day }

// Gives the current week unless another is asked for.
export query of_week(staff: Staff, db: State, now: Now, week: Week?) -> Register {
  // Staff are shown the register and the draw that are saved for that week.
  claim if succeeds {
    shown_week = result.sheet.week
    (week is none or week == shown_week)
      and is_permutation(result.sheet.lines, db.register(shown_week))
      and result.outcome?.winner == db.saved_draw(shown_week)?.winner()
  }

  today = db.today(now)
  shown = week else calendar.week_of(today)
  check_is_near(shown, today)
  Register {
    class_name: classroom.existing(db).name,
    today,
    sheet: access.sheet(db, staff, shown),
    outcome: access.draw(db, staff, shown).map(Outcome.new),
    forgotten_week: forgotten_week(db, staff, today),
  }
}

// This looks at just the last week that has marks, so a week that she chose to skip stops nagging.
fn forgotten_week(db: State, staff: Staff, today: time.Date) -> Week? {
  latest = db.marks.all().before((calendar.week_of(today), "")).reversed().limit(1).keys()
  (week, _) = try latest.first()
  if db.draws.has(week) { return none }
  match hat.obstacle(access.sheet(db, staff, week), today) {
    none | some(:unfinished(_)) => week
    else => none
  }
}

export mutation set_mark(staff: Staff, edit db: State, now: Now, square: Square, mark: Mark) {
  Square { pupil_id, week, day } = square
  saved = access.marks(db, staff, week, pupil_id)
  check_can_mark(db, week, day, mark, db.today(now))
  db.marks.put((week, pupil_id), Private(pupil_id, weight.with_mark(saved, day, mark)))
}

// This fills only the blanks, so it can't undo a mark that the caller's screen hadn't shown yet.
export mutation mark_rest_present(staff: Staff, edit db: State, now: Now, week: Week, day: Day) {
  check_can_mark(db, week, day, :present, db.today(now))
  for line in access.sheet(db, staff, week).lines {
    if line.mark_on(day) is not :unmarked { continue }
    saved = access.marks(db, staff, week, line.id)
    db.marks.put((week, line.id), Private(line.id, weight.with_mark(saved, day, :present)))
  }
}

// For a holiday or a snow day.
export mutation set_closed(
  _staff: Staff,
  edit db: State,
  now: Now,
  week: Week,
  day: Day,
  is_closed: Bool,
) {
  check_is_near(week, db.today(now))
  was_closed = db.closed_days.get(week) else []
  db.closed_days.put(week, Day.all.filter(it => if it == day {
    is_closed
  } else {
    was_closed.has(it)
  }))
}

pub fn check_is_near(week: Week, today: time.Date) {
  if week > calendar.week_of(today) + 1 { fail calls.invalid("That week is too far ahead.") }
}

fn check_can_mark(db: State, week: Week, day: Day, mark: Mark, today: time.Date) {
  check_is_near(week, today)
  if (db.closed_days.get(week) else []).has(day) {
    fail calls.invalid("{day.title} is marked as a day with no school.")
  }

  if mark is :present | :absent and not calendar.has_come(week, day, today) {
    fail calls.invalid("That {day.title} hasn't come yet. Until it does, you can only excuse it.")
  }
}
