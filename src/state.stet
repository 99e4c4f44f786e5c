// What the server saves. rules.stet says how it may change.
part meanings
part rules

import time
import tzdata
import zone
import extra/text_order
import server/members
import server/private_rows { Private, Reader }
import server/saved_state
import server/store
import ../share/calendar
import ../share/calendar { Day, Week }
import ../share/hat
import ../share/hat { Draw, Entry }
import ../share/roles { Role }
import ../share/sheet
import ../share/sheet { Line, Sheet }
import ../share/weight
import ../share/weight { Mark, Marks, no_marks }
import ./pupil_names { PupilName, as_read }

// A form shows the message that follows each `where`.
pub type ClassName = Text
  where not it.is_blank() and it.char_count() <= 40, "Enter a name of up to 40 characters."

// `zone` is the school's time zone, which decides what day it is.
pub data Classroom { name: ClassName, zone: Text }

pub data Pupil { name: PupilName, first_week: Week }

pub type Reason = Text where it.char_count() <= 200, "Keep the reason to 200 characters."

// An absence note. Both dates are included, and the reason may be empty.
pub data Note { first: time.Date, last: time.Date, reason: Reason }

// A winner is announced by name, so a rule keeps a pupil from being given a classmate's. The index
// isn't unique, since two such names that were already saved would then stop the server starting.
pub data PupilIndexes { name: store.Index<Text> }

pub PupilIndexes is store.Indexes<Text, Pupil> {
  fn add_keys(edit self, _id: Text, pupil: Pupil) { @name.add(as_read(pupil.name)) }
}

pub type State {
  // It's none until the teacher has set it up.
  pub classroom: Classroom? = none,
  pub is_sample: Bool = false,
  // By account id.
  pub pupils: store.Table<Text, Pupil, store.InMemory, PupilIndexes> = store.Table(),
  // By week and pupil. Each row is private to its pupil.
  pub marks: store.Table<(Week, Text), Private<Marks>> = store.Table(),
  pub closed_days: store.Table<Week, List<Day>> = store.Table(),
  // A draw lists everyone's tickets, so its owner is `staff_room`. Other modules can't write here,
  // so none of them can choose a winning ticket.
  pub readonly draws: store.Table<Week, Private<Draw>> = store.Table(),
  // By account id, the id of the teacher who made its latest sign-in slip.
  pub slip_makers: store.Table<Text, Text> = store.Table(),
  // By account id, the name that a pupil had when they were removed, if they're in a draw's hat.
  pub leavers: store.Table<Text, PupilName> = store.Table(),
  // By pupil and the note's own id. Not even that pupil may see one, so its owner is `staff_room`.
  pub notes: store.Table<(Text, Text), Private<Note>> = store.Table(),
}

// An owner of private rows that isn't any account's id.
pub const staff_room = "staff room"

pub fn State.is_empty(self) -> Bool {
  // The rule that protects real draws rests on this.
  claim if result {
    every week: Week { @draws.row(week) is none }
  }

  claim result == (@pupils.entries().size == 0 and @draws.entries().size == 0)

  @pupils.size() == 0 and @draws.size() == 0
}

pub fn State.today(self, now: Moment) -> time.Date { school_zone(@classroom).to_local(now).date }

pub fn State.start_of_day(self, date: time.Date) -> Moment {
  school_zone(@classroom).start_of_day(date)
}

fn school_zone(classroom: Classroom?) -> zone.Zone {
  tzdata.load(classroom?.zone else "UTC") else panic("a zone is checked before it's saved")
}

// Gathers a week's marks in order of name. The caller has to have the right to read them all.
pub fn State.sheet(self, week: Week, reader_for: fn(Str) -> Reader) -> Sheet {
  claim result.week == week and result.closed_days == (@closed_days.row(week) else [])
  claim is_permutation(result.lines, @register(week))

  var lines = List<Line>()
  pupils = @pupils.all().to_list()
  for (id, pupil) in pupils {
    if pupil.first_week > week { continue }
    lines.push(@line(week, id, pupil.name, reader_for(id), reader_for(staff_room)))
  }

  prove identical(lines[..], @register(week))
  text_order.sort_by(edit lines, line => line.name)
  Sheet { week, lines, closed_days: @closed_days.get(week) else [] }
}

fn State.line(self, week: Week, id: Str, name: Str, as_pupil: Reader, as_staff: Reader) -> Line {
  claim result.id == id and result.name == name
  claim result.marks == @marks_of(week, id) and result.by_hand == @marks_by_hand(week, id)

  closed_days = @closed_days.get(week) else []
  saved = opened(@marks.get((week, id)), as_pupil)
  Line {
    id,
    name,
    marks: as_counted(saved, @covered_days(week, id, as_staff), closed_days),
    by_hand: sheet.counted(saved, closed_days),
  }
}

// Just the marks that count, of one pupil's line.
pub fn State.squares(self, week: Week, id: Str, as_pupil: Reader, as_staff: Reader) -> Marks {
  claim result == @marks_of(week, id)

  saved = opened(@marks.get((week, id)), as_pupil)
  as_counted(saved, @covered_days(week, id, as_staff), @closed_days.get(week) else [])
}

// Notes are laid over the marks as they're read, so that no note ever changes a saved mark.
fn as_counted(saved: Marks, covered_days: [Day], closed_days: [Day]) -> Marks {
  sheet.counted(sheet.with_notes(saved, covered_days), closed_days)
}

fn State.covered_days(self, week: Week, id: Str, reader: Reader) -> List<Day> {
  claim every day: Day { result.has(day) == @is_covered(week, id, day) }

  rows = @notes.all().under(id).to_list()

  // These are that pupil's notes, and all of them.
  prove every (key, row) in rows { key.0 == id and identical(@notes.row(key), some(row)) }
  prove every note_id: Text {
    @notes.row((id, note_id)) is none or any (key, _) in rows { key == (id, note_id) }
  }

  if rows.is_empty() { return [] }  // Most pupils have none, and dates take time to work out.
  var covered = List<Day>()
  for done, day in Day.all {
    invariant every other: Day {
      covered.has(other) == (Int(other) < done and @is_covered(week, id, other))
    }

    date = calendar.date_of(week, day)
    is_covered = rows.any(((_, row)) => opened_note(row, reader).covers(date))
    prove if is_covered { @is_covered(week, id, day) }
    if is_covered { covered.push(day) }
  }

  covered
}

fn Note.covers(self, date: time.Date) -> Bool { @first <= date <= @last }

pub fn State.draw(self, week: Week, reader: Reader) -> Draw? {
  stored = try @draws.get(week)
  stored.read(reader)
}

// The name to show for a pupil in a saved draw.
pub fn State.current_name(self, entry: Entry) -> Text {
  if @pupils.get(entry.id) is some(pupil) { return pupil.name }
  if @leavers.get(entry.id) is some(name) { return name }
  entry.name  // They were removed before leavers' names were kept.
}

// The hat isn't sorted again, since its order says who holds each ticket.
pub fn State.with_current_names(self, draw: Draw) -> Draw {
  claim result.differs_only_in_names(draw)
  claim result.entries == draw.entries.map(entry => @as_shown(entry))
  claim result.winner() == @as_shown(draw.winner())

  entries = draw.entries.map(entry => Entry { ..entry, name: @current_name(entry) })
  renamed = Draw { ..draw, entries }
  proof hat.names_decide_nothing(renamed, draw)
  renamed
}

// This is the only way to save a draw.
pub fn State.pull_ticket(edit self, week: Week, take entries: List<Entry>, now: Moment) {
  require hat.total(entries) > 0
  proved require @is_fit_to_draw(week) and is_permutation(entries, @hat(week))

  // One number is drawn from all the tickets, and it's the one that's saved.
  claim Random.below.calls.size == 1
  claim before Random.below(count) { count == hat.total(entries) }
  claim every Random.below(_) returned number { @saved_draw(week)?.ticket == number }
  claim @saved_draw(week)?.entries == entries
  claim @draws.differs_only_at(old @draws, week)
  claim old @draws.row(week) is none

  ticket = Random.below(hat.total(entries))
  @draws.insert(week, Private(staff_room, Draw { entries, ticket, drawn_at: now }))
}

// The rules only allow this while the sample is being cleared.
pub fn State.remove_draws(edit self) {
  for week in @draws.all().keys() { @draws.remove(week) }
}

pub fn opened(row: Private<Marks>?, reader: Reader) -> Marks {
  stored = row else return no_marks
  stored.read(reader) else panic("marks are filed under their own pupil")
}

pub fn opened_note(row: Private<Note>, reader: Reader) -> read Note {
  from row

  row.read(reader) else panic("notes are filed under the staff room")
}

pub State is store.Tables

pub const database = saved_state.Database<State>.new()

// Children have no email address, so everyone signs in with a username.
pub const store_options: saved_state.Options = saved_state.Options {
  members: members.Options {
    token_transport: :cookie,
    names: :words,
    top_role: Role.teacher.rank,  // so that a teacher who leaves can be removed by another
  },
}
