// A made-up class to try the app with. It never mixes with a real one.
import calls
import time
import server/backend { Staff, Tx }
import server/private_rows { Private }
import ../share/calendar
import ../share/calendar { Day, Week }
import ../share/hat
import ../share/weight
import ../share/weight { Marks }
import ./access
import ./classroom
import ./pupil_names { PupilName }
import ./pupils
import ./state { State }

// Each pupil's current week. Their earlier weeks are borrowed from other rows.
const sample_class: [(Str, Str)] = [
  ("Amara Okoye", "PPPPP"),
  ("Ben Kowalski", "PAPPP"),
  ("Camila Reyes", "PPPPP"),
  ("Dev Patel", "EEEEE"),
  ("Elsie Thornton", "PPPPP"),
  ("Farid Haddad", "PPEPP"),
  ("Grace Liu", "PPPPP"),
  ("Hugo Lindqvist", "APAPP"),
  ("Imani Brooks", "PPPPP"),
  ("Jonah Weiss", "PPPAP"),
  ("Keiko Mori", "PPPPP"),
  ("Luca Romano", "PPPPA"),
  ("Maya Fontaine", "PAEPP"),
  ("Noor Rahman", "PPPPP"),
  ("Oscar Byrne", "PPPPP"),
  ("Priya Nair", "EEPPP"),
  ("Quinn Delgado", "PPPPP"),
  ("Rosa Marín", "PPAPP"),
  ("Sam Whitfield", "AAPAP"),
  ("Tariq Mensah", "PPPPP"),
  ("Vera Novak", "PPPEE"),
  ("Zoë Park", "PPPPP"),
]

const earlier_weeks = 5

// Today's register and last week's draw are left undone, so there's something to try on any day.
export mutation load(staff: Staff, edit db: State, edit tx: Tx) {
  access.check_teacher(staff)
  _ = classroom.existing(db)
  if not db.is_empty() {
    fail calls.invalid("The sample is only for a class that has no pupils or draws yet.")
  }

  db.is_sample = true
  today = db.today(tx.now)
  this_week = calendar.week_of(today)
  first_week = this_week - earlier_weeks
  for row, (name, _) in sample_class {
    invariant marks_nobody_ahead(db, old db, today)

    id = pupils.enroll(
      edit db,
      edit tx,
      PupilName.of(name) else panic("the names are short"),
      first_week,
    )
    for week in first_week..=this_week {
      invariant marks_nobody_ahead(db, old db, today)

      letters = sample_class[(row + 5 * (this_week - week)) % sample_class.size].1
      save_past_days(edit db, week, id, weight.from_letters(letters), today)
    }
  }

  for week in first_week..this_week - 1 {
    sheet = access.sheet(db, staff, week)
    if hat.obstacle(sheet, today) is not none { continue }  // The week may have had no school.
    proof state.the_hat_follows_the_register(db, sheet)
    afternoon = db.start_of_day(calendar.date_of(week, :friday)) + 15h
    db.pull_ticket(week, hat.entries(sheet), afternoon)
  }

  // This is why the sample keeps the rule against marking ahead of the day.
  prove marks_nobody_ahead(db, old db, today) and db.today(tx.now) == today
}

// Saves the days of this week that are over.
fn save_past_days(edit db: State, week: Week, id: Text, whole_week: Marks, today: time.Date) {
  claim db.differs_only_in_marks(old db) and db.marks.differs_only_at((old db).marks, (week, id))
  claim db.marks.row((week, id)) is some(row) and is_on_time(row, week, id, today)

  db.marks.put((week, id), Private(id, marks_before(today, week, whole_week)))
}

spec fn is_on_time(row: Private<Marks>, week: Week, id: Text, today: time.Date) -> Bool {
  marks = row.read(private_rows.read_as(id)) else return false
  row.owner == id and every day: Day {
    marks[Int(day)] == :unmarked or calendar.has_come(week, day, today)
  }
}

spec fn marks_nobody_ahead(db: State, was: State, today: time.Date) -> Bool {
  every key: (Week, Text) {
    identical(db.marks.row(key), was.marks.row(key))
      or (db.marks.row(key) is some(row) and is_on_time(row, key.0, key.1, today))
  }
}

fn marks_before(today: time.Date, week: Week, whole_week: Marks) -> Marks {
  claim every day: Day {
    result[Int(day)] == :unmarked or calendar.has_come(week, day, today)
  }

  var marks = weight.no_marks
  for day in Day.all {
    if calendar.date_of(week, day) < today { marks[Int(day)] = whole_week[Int(day)] }
  }

  marks
}

export mutation clear(staff: Staff, edit db: State, edit tx: Tx) {
  // None of them stays on as a real pupil, who could be renamed.
  claim if succeeds {
    every id: Text { db.pupils.row(id) is none }
  }

  access.check_teacher(staff)
  if not db.is_sample {
    fail calls.invalid("The sample class has already been cleared.")
  }

  ids = db.pupils.all().keys()
  for done, id in ids {
    invariant every left: Text { db.pupils.row(left) is none or ids[done..].has(left) }

    pupils.delete_pupil(edit db, edit tx, staff, id)
  }

  db.remove_draws()
  for id in db.leavers.all().keys() { db.leavers.remove(id) }
  for week in db.closed_days.all().keys() { db.closed_days.remove(week) }
  db.is_sample = false
}

export query status(staff: Staff, db: State) -> Status {
  access.check_teacher(staff)
  if db.is_sample { :loaded } else if db.is_empty() { :available } else { :unavailable }
}

pub type Status = available | loaded | unavailable
