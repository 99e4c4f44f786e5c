// What the saved rows mean, for claims to use. These read the tables directly, and not through the
// code that they check, so that a slip there can't change a claim too. They do share
// `weight.tickets`, `calendar.date_of` and `Draw.winner` with it, so those have claims of their
// own.
part of state

pub spec fn State.is_in_class(self, week: Week, id: Text) -> Bool {
  @pupils.row(id) is some(pupil) and pupil.first_week <= week
}

pub spec fn State.is_closed(self, week: Week, day: Day) -> Bool {
  @closed_days.row(week) is some(days) and days.has(day)
}

pub spec fn State.saved_mark(self, week: Week, id: Text, day: Day) -> Mark {
  row = @marks.row((week, id)) else return :unmarked
  marks = row.read(private_rows.read_as(row.owner)) else return :unmarked
  marks[Int(day)]
}

// Whether any mark still stands in that week, even on a day that has since been closed.
pub spec fn State.has_marks(self, week: Week) -> Bool {
  any id: Text {
    any day: Day { @saved_mark(week, id, day) != :unmarked }
  }
}

pub spec fn State.saved_note(self, id: Text, note_id: Text) -> Note? {
  row = try @notes.row((id, note_id))
  row.read(private_rows.read_as(row.owner))
}

// Whether any of that pupil's notes covers that day.
pub spec fn State.is_covered(self, week: Week, id: Text, day: Day) -> Bool {
  date = calendar.date_of(week, day)
  any note_id: Text {
    @saved_note(id, note_id) is some(note) and note.first <= date <= note.last
  }
}

spec fn State.mark_by_hand(self, week: Week, id: Text, day: Day) -> Mark {
  if @is_closed(week, day) { :unmarked } else { @saved_mark(week, id, day) }
}

spec fn State.counted_mark(self, week: Week, id: Text, day: Day) -> Mark {
  if @is_closed(week, day) { return :unmarked }
  mark = @saved_mark(week, id, day)
  if mark is :unmarked | :absent and @is_covered(week, id, day) { :excused } else { mark }
}

pub spec fn State.marks_by_hand(self, week: Week, id: Text) -> Marks {
  [
    @mark_by_hand(week, id, :monday),
    @mark_by_hand(week, id, :tuesday),
    @mark_by_hand(week, id, :wednesday),
    @mark_by_hand(week, id, :thursday),
    @mark_by_hand(week, id, :friday),
  ]
}

// The five marks that count for one pupil. No other pupil's marks or notes come into them, and no
// other week's marks.
pub spec fn State.marks_of(self, week: Week, id: Text) -> Marks {
  [
    @counted_mark(week, id, :monday),
    @counted_mark(week, id, :tuesday),
    @counted_mark(week, id, :wednesday),
    @counted_mark(week, id, :thursday),
    @counted_mark(week, id, :friday),
  ]
}

// A line for each of these pupils who had joined by that week.
pub spec fn State.lines_for(self, pupils: [(Text, Pupil)], week: Week) -> [Line] {
  pupils.filter(((_, pupil)) => pupil.first_week <= week).map(((id, pupil)) => Line {
    id,
    name: pupil.name,
    marks: @marks_of(week, id),
    by_hand: @marks_by_hand(week, id),
  })
}

pub spec fn State.register(self, week: Week) -> [Line] { @lines_for(@pupils.entries(), week) }

pub spec fn State.hat(self, week: Week) -> [Entry] {
  @register(week)
    .map(line => Entry { id: line.id, name: line.name, tickets: weight.tickets(line.marks) })
}

pub spec fn State.has_school(self, week: Week) -> Bool {
  any day: Day { not @is_closed(week, day) }
}

// The week had school, its register is finished, and someone has a ticket.
pub spec fn State.is_fit_to_draw(self, week: Week) -> Bool {
  @has_school(week)
    and (every line in @register(week) {
      every day: Day { @is_closed(week, day) or line.marks[Int(day)] != :unmarked }
    })
    and (any line in @register(week) { weight.tickets(line.marks) > 0 })
}

// No later week that has ended has marks.
pub spec fn State.is_last_with_marks(self, week: Week, this_week: Week) -> Bool {
  week < this_week
    and @has_marks(week)
    and every later: Week { not (week < later < this_week and @has_marks(later)) }
}

// The week hasn't been drawn, and either it's ready or its register is still to be finished.
pub spec fn State.awaits_its_draw(self, week: Week) -> Bool {
  is_unfinished = any line in @register(week) {
    any day: Day {
      not @is_closed(week, day) and line.marks[Int(day)] == :unmarked
    }
  }

  @draws.row(week) is none and (@is_fit_to_draw(week) or is_unfinished)
}

pub spec fn State.saved_draw(self, week: Week) -> Draw? {
  row = try @draws.row(week)
  row.read(private_rows.read_as(staff_room))
}

// A pupil's place in a saved draw, as it's to be shown. Only the name can differ.
pub spec fn State.as_shown(self, entry: Entry) -> Entry {
  if @pupils.row(entry.id) is some(pupil) { return Entry { ..entry, name: pupil.name } }
  if @leavers.row(entry.id) is some(name) { return Entry { ..entry, name } }
  entry
}

pub spec fn State.shown_winner(self, week: Week) -> Entry? {
  @as_shown((try @saved_draw(week)).winner())
}

pub spec fn State.shows_the_same_draws(self, was: State) -> Bool {
  identical(@draws, was.draws) and every week: Week {
    if was.saved_draw(week) is some(saved) {
      every entry in saved.entries { @as_shown(entry) == was.as_shown(entry) }
    }
  }
}

pub spec fn State.differs_only_in_name(self, was: State, id: Text, name: PupilName) -> Bool {
  identical(self, State { ..was, pupils: @pupils })
    and @pupils.differs_only_at(was.pupils, id)
    and was.pupils.row(id) is some(pupil)
    and @pupils.row(id) == Pupil { ..pupil, name }
}

pub spec fn State.differs_only_in_marks(self, was: State) -> Bool {
  identical(self, State { ..was, marks: @marks })
}

pub spec fn State.differs_only_in_notes(self, was: State) -> Bool {
  identical(self, State { ..was, notes: @notes })
}

// That note is now this one, or is gone, and nothing else has changed.
pub spec fn State.differs_only_in_note(
  self,
  was: State,
  id: Text,
  note_id: Text,
  note: Note?,
) -> Bool {
  @differs_only_in_notes(was)
    and @notes.differs_only_at(was.notes, (id, note_id))
    and @saved_note(id, note_id) == note
}

pub spec fn State.differs_only_in_draws(self, was: State) -> Bool {
  identical(self, State { ..was, draws: @draws })
}

pub spec fn State.differs_only_in_closed_days(self, was: State) -> Bool {
  identical(self, State { ..was, closed_days: @closed_days })
}

// A day stays covered if each of the pupil's notes is still there, and no shorter.
pub proof fn more_notes_cover_more(db: State, was: State, week: Week, id: Text, day: Day) {
  require every note_id: Text {
    if was.saved_note(id, note_id) is some(earlier) {
      db.saved_note(id, note_id) is some(note)
        and note.first <= earlier.first
        and earlier.last <= note.last
    }
  }

  claim if was.is_covered(week, id, day) { db.is_covered(week, id, day) }
}

pub proof fn each_pupil_has_one_line(db: State, week: Week, id: Text) {
  claim db.register(week).count(line => line.id == id) == Int(db.is_in_class(week, id))
  claim every line in db.register(week) { line.id != id or line.marks == db.marks_of(week, id) }
}

// Whatever happened in other weeks, a pupil who has no marks in this one has full weight.
// That's so with or without notes.
pub proof fn monday_starts_fresh(db: State, week: Week, id: Text) {
  require db.marks.row((week, id)) is none
  claim weight.tickets(db.marks_of(week, id)) == 60
}

// The two may differ in every draw, and in the marks and closed days of every other week.
pub proof fn no_week_affects_another(one: State, other: State, week: Week) {
  require identical(one.pupils, other.pupils) and identical(one.notes, other.notes)
  require identical(one.closed_days.row(week), other.closed_days.row(week))
  require every id: Text {
    identical(one.marks.row((week, id)), other.marks.row((week, id)))
  }

  claim one.register(week) == other.register(week)

  prove every id: Text {
    one.marks_of(week, id) == other.marks_of(week, id)
      and one.marks_by_hand(week, id) == other.marks_by_hand(week, id)
  }
}

pub proof fn the_hat_follows_the_register(db: State, sheet: Sheet) {
  require is_permutation(sheet.lines, db.register(sheet.week))
  claim is_permutation(hat.entries(sheet), db.hat(sheet.week))

  permutation_map(sheet.lines, db.register(sheet.week), line => Entry {
    id: line.id,
    name: line.name,
    tickets: weight.tickets(line.marks),
  })
}
