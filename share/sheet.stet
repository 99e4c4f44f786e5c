// One week of the register, for the whole class.
import ./calendar { Day, Week }
import ./weight
import ./weight { Mark, Marks }

// `marks` are the ones that count, and `by_hand` the ones that staff made. They differ on the days
// that a note excuses. A day with no school has neither.
pub data Line { key id: Text, name: Text, marks: Marks, by_hand: Marks }

pub data Sheet { week: Week, lines: List<Line>, closed_days: List<Day> }

pub fn Line.mark_on(self, day: Day) -> Mark { @marks[Int(day)] }

// If a note excuses this day, returns the mark that's under it.
pub fn Line.under_note(self, day: Day) -> Mark? {
  if @marks[Int(day)] == @by_hand[Int(day)] { none } else { @by_hand[Int(day)] }
}

pub fn Sheet.school_days(self) -> List<Day> { Day.all.filter(day => not @closed_days.has(day)) }

pub fn Sheet.count(self, day: Day, mark: Mark) -> Size {
  claim result == @lines.count(line => line.marks[Int(day)] == mark)

  @lines.count(line => line.mark_on(day) == mark)
}

// The school days on which someone has no mark.
pub fn Sheet.unfinished_days(self) -> List<Day> {
  claim every day: Day {
    result.has(day) == (not @closed_days.has(day) and @count(day, :unmarked) > 0)
  }

  @school_days().filter(day => @count(day, :unmarked) > 0)
}

// A closed day's marks stay saved, so that closing one by mistake loses nothing.
pub fn counted(saved: Marks, closed_days: [Day]) -> Marks {
  claim every day: Day {
    result[Int(day)] == if closed_days.has(day) { Mark.unmarked } else { saved[Int(day)] }
  }

  var marks = saved
  for day in closed_days { marks[Int(day)] = :unmarked }
  marks
}

// Present stays present, since children come back early.
pub fn with_notes(saved: Marks, covered_days: [Day]) -> Marks {
  claim every day: Day {
    is_excused = covered_days.has(day) and saved[Int(day)] is :unmarked | :absent
    result[Int(day)] == if is_excused { Mark.excused } else { saved[Int(day)] }
  }

  var marks = saved
  for day in covered_days {
    if saved[Int(day)] is not :present { marks[Int(day)] = :excused }
  }

  marks
}
