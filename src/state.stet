// What the server saves, and the rules that every change has to follow.
import time
import tzdata
import unicode
import zone
import extra/text_order
import server/members
import server/private_rows { Private, Reader }
import server/saved_state
import server/store
import ../share/calendar
import ../share/calendar { Day, Week }
import ../share/hat
import ../share/hat { Draw }
import ../share/roles { Role }
import ../share/sheet
import ../share/sheet { Line, Sheet }
import ../share/weight { Marks, no_marks }

// A form shows the message that follows each `where`.
pub type PupilName = Text
  where not it.is_blank() and it.char_count() <= 40, "Enter a name of up to 40 characters."

pub type ClassName = Text
  where not it.is_blank() and it.char_count() <= 40, "Enter a name of up to 40 characters."

// `zone` is the school's time zone, which decides what day it is.
pub data Classroom { name: ClassName, zone: Text }

pub data Pupil { name: PupilName, first_week: Week }

// A winner is announced by name, so no two pupils may share one.
pub data PupilIndexes { name: store.Index<Text> }

pub PupilIndexes is store.Indexes<Text, Pupil> {
  fn add_keys(edit self, _id: Text, pupil: Pupil) { @name.add_unique(unicode.name_key(pupil.name)) }
}

pub type State {
  // It's none until the teacher has set it up.
  pub classroom: Classroom? = none,
  pub is_sample: Bool = false,
  // By account id.
  pub pupils: store.Table<Text, Pupil, store.InMemory, PupilIndexes> = store.Table(),
  // By week and pupil. Each row is private to its pupil.
  pub marks: store.Table<(Week, Text), Private<Marks>> = store.Table(),
  pub closed_days: store.Table<Week, List<Day>> = store.Table(),
  // A draw lists everyone's tickets, so its owner is `staff_room`.
  pub draws: store.Table<Week, Private<Draw>> = store.Table(),
}

// An owner of private rows that isn't any account's id.
pub const staff_room = "staff room"

pub fn State.is_empty(self) -> Bool { @pupils.size() == 0 and @draws.size() == 0 }

pub fn State.today(self, now: Moment) -> time.Date { school_zone(@classroom).to_local(now).date }

pub fn State.start_of_day(self, date: time.Date) -> Moment {
  school_zone(@classroom).start_of_day(date)
}

fn school_zone(classroom: Classroom?) -> zone.Zone {
  tzdata.load(classroom?.zone else "UTC") else panic("a zone is checked before it's saved")
}

// Gathers a week's marks in order of name. The caller has to have the right to read them all.
pub fn State.sheet(self, week: Week, reader_for: fn(Str) -> Reader) -> Sheet {
  closed_days = @closed_days.get(week) else []
  var lines = List<Line>()
  for (id, pupil) in @pupils.all().to_list() {
    if pupil.first_week > week { continue }
    saved = opened(@marks.get((week, id)), reader_for(id))
    lines.push(Line { id, name: pupil.name, marks: sheet.counted(saved, closed_days) })
  }

  text_order.sort_by(edit lines, line => line.name)
  Sheet { week, lines, closed_days }
}

pub fn State.draw(self, week: Week, reader: Reader) -> Draw? {
  stored = try @draws.get(week)
  stored.read(reader)
}

pub fn opened(row: Private<Marks>?, reader: Reader) -> Marks {
  stored = row else return no_marks
  stored.read(reader) else panic("marks are filed under their own pupil")
}

pub State is store.Tables

pub const database = saved_state.Database<State>.new()

// Children have no email address, so everyone signs in with a username.
pub const store_options: saved_state.Options = saved_state.Options {
  members: members.Options {
    token_transport: :cookie,
    names: :words,
    top_role: Role.teacher.rank,  // so that a teacher who leaves can be removed by another
  },
}

pub State is saved_state.Stored {
  keeps_members = true
  keeps_jobs = true
  staff_role = Role.substitute.rank

  // This runs after every change, and nothing is saved if a rule is broken.
  fn rules(before: State, after: State, edit tx: saved_state.Tx) {
    State { classroom, is_sample, pupils, marks, closed_days, draws } = after
    is_staff = tx.role >= Role.substitute.rank
    is_teacher = tx.role >= Role.teacher.rank

    same_class = classroom == before.classroom
      and is_sample == before.is_sample
      and pupils.all_changes(before.pupils, (_, _, _) => false)
    tx.guard_rule("only a teacher changes the class", is_teacher or same_class)

    same_register = marks.all_changes(before.marks, (_, _, _) => false)
      and closed_days.all_changes(before.closed_days, (_, _, _) => false)
    tx.guard_rule("only staff take the register", is_staff or same_register)

    well_filed =
      marks.all_changes(before.marks, ((_, id), _, row) => row is none or row?.owner == id)
    tx.guard_rule("marks are private to their own pupil", well_filed)
    if not well_filed { return }

    none_early = marks.all_changes(before.marks, ((week, id), old_row, new_row) => {
      reader = private_rows.read_as(id)
      not marks_ahead(week, opened(old_row, reader), opened(new_row, reader), after.today(tx.now))
    })

    tx.guard_rule("nobody is marked present or absent ahead of the day", none_early)

    is_clearing_sample = before.is_sample and not is_sample
    draws_stand = draws.all_changes(before.draws, (_, old_row, new_row) => {
      old_row is none or (new_row is none and is_clearing_sample)
    })

    tx.guard_rule("a draw is never changed, and only the sample's are removed", draws_stand)

    stays_real = before.is_sample or not is_sample or before.is_empty()
    tx.guard_rule("a real class never becomes the sample", stays_real)

    by_staff_on_time = draws.all_changes(before.draws, (week, _, row) => {
      row is none or (is_staff and calendar.has_come(week, :friday, after.today(tx.now)))
    })

    tx.guard_rule("only staff draw a week, and not before its Friday", by_staff_on_time)

    from_register = draws.all_changes(before.draws, (week, _, row) => {
      if row is none { return true }
      draw = after.draw(week, private_rows.read_as(staff_room)) else return false
      register = after.sheet(week, id => private_rows.read_as(id))
      register.unfinished_days().is_empty() and draw.entries == hat.entries(register)
    })

    tx.guard_rule("a draw's tickets come from that week's finished register", from_register)
  }
}

fn marks_ahead(week: Week, old_marks: Marks, new_marks: Marks, today: time.Date) -> Bool {
  Day.all.any(day => {
    mark = new_marks[Int(day)]
    mark != old_marks[Int(day)]
      and mark is :present | :absent
      and not calendar.has_come(week, day, today)
  })
}
