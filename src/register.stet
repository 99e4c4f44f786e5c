// Taking the register.
import calls
import time
import server/backend { Now, Staff }
import server/private_rows { Private }
import ../share/calendar
import ../share/calendar { Day, Week }
import ../share/hat
import ../share/hat { Draw, Entry }
import ../share/sheet { Sheet }
import ../share/weight
import ../share/weight { Mark, Marks }
import ./access
import ./classroom
import ./state { State }

pub data Register {
  class_name: Text,
  today: time.Date,
  sheet: Sheet,
  outcome: Outcome?,
  // A week that has ended and could still be drawn.
  forgotten_week: Week?,
}

// A week's draw, as staff see it.
pub data Outcome { winner: Entry, entries: List<Entry>, ticket: Int, drawn_at: Moment }

fn Outcome.new(draw: Draw) -> Outcome {
  Outcome {
    winner: draw.winner(),
    entries: draw.entries,
    ticket: draw.ticket,
    drawn_at: draw.drawn_at,
  }
}

// One pupil's square on one day.
pub data Square { pupil_id: Text, week: Week, day: Day }

spec fn mark_in(db: State, square: Square) -> Mark {
  db.saved_mark(square.week, square.pupil_id, square.day)
}

// Gives the current week unless another is asked for.
export query of_week(staff: Staff, db: State, now: Now, week: Week?) -> Register {
  // Staff are shown the register and the draw that are saved for that week, under current names.
  claim if succeeds {
    shown_week = result.sheet.week
    (week is none or week == shown_week)
      and is_permutation(result.sheet.lines, db.register(shown_week))
      and result.outcome?.winner == db.shown_winner(shown_week)
      and result.outcome?.entries == db.saved_draw(shown_week)?.entries.map(it => db.as_shown(it))
      and result.outcome?.ticket == db.saved_draw(shown_week)?.ticket
  }

  spec this_week = calendar.week_of(db.today(now))
  claim succeeds == (db.classroom is not none and (week else this_week) <= this_week + 1)
  claim if succeeds and week is none { result.sheet.week == this_week }

  // The reminder never names a week that has no marks, and no such week hides a forgotten one.
  claim if succeeds and result.forgotten_week is some(named) { db.has_marks(named) }
  claim if succeeds {
    every past: Week {
      (result.forgotten_week == past)
        == (db.is_last_with_marks(past, this_week) and db.awaits_its_draw(past))
    }
  }

  today = db.today(now)
  shown = week else calendar.week_of(today)
  check_is_near(shown, today)
  Register {
    class_name: classroom.existing(db).name,
    today,
    sheet: access.sheet(db, staff, shown),
    outcome: access.draw(db, staff, shown).map(Outcome.new),
    forgotten_week: forgotten_week(db, staff, today),
  }
}

// This looks at just the last week that has marks, so a week that she chose to skip stops nagging.
fn forgotten_week(db: State, staff: Staff, today: time.Date) -> Week? {
  claim every past: Week {
    (result == past)
      == (db.is_last_with_marks(past, calendar.week_of(today)) and db.awaits_its_draw(past))
  }

  week = try last_week_with_marks(db, staff, calendar.week_of(today))
  if db.draws.has(week) { return none }
  match hat.obstacle(access.sheet(db, staff, week), today) {
    none | some(:unfinished(_)) => week
    else => none
  }
}

// A row stays when its marks are taken back, so a week can have rows and no marks.
fn last_week_with_marks(db: State, staff: Staff, this_week: Week) -> Week? {
  claim every past: Week { (result == past) == db.is_last_with_marks(past, this_week) }

  for row in db.marks.all().before((this_week, "")).reversed() {
    invariant every key: (Week, Text) {
      if _rest.rows_left().has(key) {
        key.0 < this_week
      } else {
        key.0 >= this_week or every day: Day { db.saved_mark(key.0, key.1, day) == :unmarked }
      }
    }

    (week, pupil_id) = row.key()
    saved = access.marks(db, staff, week, pupil_id) catch _ {
      panic("marks are only kept for a pupil who is in that week's class")
    }

    if saved != weight.no_marks { return week }
  }

  none
}

export mutation set_mark(staff: Staff, edit db: State, now: Now, square: Square, mark: Mark) {
  claim succeeds
    == ((old db).is_in_class(square.week, square.pupil_id)
      and can_mark(old db, square.week, square.day, mark, (old db).today(now)))
  claim if succeeds { has_one_new_mark(db, old db, square, mark) }

  saved = access.marks(db, staff, square.week, square.pupil_id)
  check_can_mark(db, square.week, square.day, mark, db.today(now))
  save_mark(edit db, square, mark, saved)
}

// This fills only the blanks, so it can't undo a mark that the caller's screen hadn't shown yet.
// A day that a note excuses isn't a blank.
export mutation mark_rest_present(staff: Staff, edit db: State, now: Now, week: Week, day: Day) {
  claim succeeds == can_mark(old db, week, day, :present, (old db).today(now))
  claim db.differs_only_in_marks(old db)
  claim if succeeds {
    every square: Square {
      is_filled = square.week == week
        and square.day == day
        and (old db).is_in_class(week, square.pupil_id)
        and not (old db).is_covered(week, square.pupil_id, day)
      mark_in(db, square)
        == if is_filled { or_present(mark_in(old db, square)) } else { mark_in(old db, square) }
    }
  }

  check_can_mark(db, week, day, :present, db.today(now))
  lines = access.sheet(db, staff, week).lines

  // So reading their marks below can't be refused.
  prove every line in lines { db.is_in_class(week, line.id) }
  for done, line in lines {
    invariant every square: Square {
      is_filled = square.week == week
        and square.day == day
        and lines[..done].any(it => it.id == square.pupil_id)
        and not (old db).is_covered(week, square.pupil_id, day)
      mark_in(db, square)
        == if is_filled { or_present(mark_in(old db, square)) } else { mark_in(old db, square) }
    }

    if line.mark_on(day) is not :unmarked { continue }
    saved = access.marks(db, staff, week, line.id)
    save_mark(edit db, Square { pupil_id: line.id, week, day }, :present, saved)
  }
}

spec fn or_present(mark: Mark) -> Mark {
  if mark is :unmarked { :present } else { mark }
}

fn save_mark(edit db: State, square: Square, mark: Mark, saved: Marks) {
  proved require every day: Day {
    saved[Int(day)] == db.saved_mark(square.week, square.pupil_id, day)
  }

  claim has_one_new_mark(db, old db, square, mark)

  Square { pupil_id, week, day } = square
  db.marks.put((week, pupil_id), Private(pupil_id, weight.with_mark(saved, day, mark)))
}

// That square has that mark, and nothing else has changed.
pub spec fn has_one_new_mark(db: State, was: State, square: Square, mark: Mark) -> Bool {
  db.differs_only_in_marks(was) and every other: Square {
    mark_in(db, other) == if other == square { mark } else { mark_in(was, other) }
  }
}

// For a holiday or a snow day.
export mutation set_closed(
  _staff: Staff,
  edit db: State,
  now: Now,
  week: Week,
  day: Day,
  is_closed: Bool,
) {
  // No mark is touched, so a day's marks come back when it's reopened.
  claim db.differs_only_in_closed_days(old db)
  claim succeeds == (week <= calendar.week_of((old db).today(now)) + 1)
  claim if succeeds {
    every other_week: Week {
      every other_day: Day {
        db.is_closed(other_week, other_day)
          == if other_week == week and other_day == day {
            is_closed
          } else {
            (old db).is_closed(other_week, other_day)
          }
      }
    }
  }

  check_is_near(week, db.today(now))
  was_closed = db.closed_days.get(week) else []
  db.closed_days.put(week, Day.all.filter(it => if it == day {
    is_closed
  } else {
    was_closed.has(it)
  }))
}

pub fn check_is_near(week: Week, today: time.Date) {
  if week > calendar.week_of(today) + 1 { fail calls.invalid("That week is too far ahead.") }
}

spec fn can_mark(db: State, week: Week, day: Day, mark: Mark, today: time.Date) -> Bool {
  week <= calendar.week_of(today) + 1
    and not db.is_closed(week, day)
    and (mark is :excused | :unmarked or calendar.has_come(week, day, today))
}

fn check_can_mark(db: State, week: Week, day: Day, mark: Mark, today: time.Date) {
  claim succeeds == can_mark(db, week, day, mark, today)

  check_is_near(week, today)
  if (db.closed_days.get(week) else []).has(day) {
    fail calls.invalid("{day.title} is marked as a day with no school.")
  }

  if mark is :present | :absent and not calendar.has_come(week, day, today) {
    fail calls.invalid("That {day.title} hasn't come yet. Until it does, you can only excuse it.")
  }
}
