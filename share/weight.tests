// Reads a week such as "PAE..", where a dot is a day with no mark.
pub fn marks_of(letters: Str) -> Marks {
  var marks = no_marks
  for i in 0..5 {
    marks[i] = match letters[i] {
      'P' => :present
      'A' => :absent
      'E' => :excused
      else => :unmarked
    }
  }

  marks
}

expect tickets(marks_of("PPPPP")) == 60
expect tickets(marks_of("PPAPP")) == 48
expect tickets(marks_of("PEAPP")) == 45
expect tickets(marks_of("PAA..")) == 20
expect tickets(marks_of("PEEEE")) == 60
expect tickets(marks_of("EEEEE")) == 60
expect tickets(marks_of(".....")) == 60
expect tickets(marks_of("EEAEE")) == 0

// This is the first open question in NOTES.md.
expect tickets(marks_of("PA...")) == 30 and tickets(marks_of("EA...")) == 0

expect chance(60, 120) == 333
expect chance(60, 30) == 667
expect chance(0, 0) == 0
expect chance(12, 0) == 1_000
expect chance(12, 1_000_000) == 1
