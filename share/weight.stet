// How a week's marks become tickets, and tickets become a chance.
import ./calendar { Day }

pub table Mark | title: Str {
  unmarked     | "Not marked"
  present      | "Present"
  absent       | "Absent"
  excused      | "Excused"
}

// One pupil's week, from Monday to Friday.
pub type Marks = [Mark; 5]

pub const no_marks: Marks = [Mark.unmarked; 5]

// 60 divides by 1, 2, 3, 4 and 5, so no share of a week has to be rounded.
pub const full_weight = 60

pub type Tickets = Int where 0 <= it <= full_weight
pub type DayCount = Int where 0 <= it <= 5

// Reads a week such as "PAE..", where a dot is a day with no mark.
pub fn from_letters(letters: Str) -> Marks {
  require letters.size == 5

  var marks = no_marks
  for i in 0..5 {
    marks[i] = match letters[i] {
      'P' => :present
      'A' => :absent
      'E' => :excused
      else => :unmarked
    }
  }

  marks
}

pub fn with_mark(marks: Marks, day: Day, mark: Mark) -> Marks {
  claim every other: Day {
    result[Int(other)] == if other == day { mark } else { marks[Int(other)] }
  }

  var changed = marks
  changed[Int(day)] = mark
  changed
}

pub fn days_came(marks: Marks) -> DayCount { marks.count(mark => mark is :present) }

pub fn days_possible(marks: Marks) -> DayCount { marks.count(mark => mark is :present | :absent) }

pub fn tickets(marks: Marks) -> Tickets {
  spec came = marks.count(mark => mark == :present)
  spec missed = marks.count(mark => mark == :absent)

  // The weight is exactly the share of days came, out of the days that they could have come.
  claim result * (came + missed) == full_weight * came

  // Only an absence that isn't excused costs anything, and only never coming costs everything.
  claim (result == full_weight) == (missed == 0)
  claim (result == 0) == (came == 0 and missed > 0)

  possible = days_possible(marks)
  if possible == 0 { full_weight } else { full_weight * days_came(marks) / possible }
}

pub proof fn excused_days_cost_nothing(marks: Marks, day: Day) {
  claim tickets(with_mark(marks, day, :excused)) == tickets(with_mark(marks, day, :unmarked))
  claim tickets(with_mark(marks, day, :excused)) >= tickets(with_mark(marks, day, :absent))
  claim tickets([Mark.excused; 5]) == full_weight
}

// The same, for any number of absent or unmarked days at once.
pub proof fn excusing_never_hurts(was: Marks, now: Marks) {
  require every day: Day {
    now[Int(day)] == was[Int(day)] or (now[Int(day)] == :excused and was[Int(day)] != :present)
  }

  claim tickets(now) >= tickets(was)
}

pub proof fn coming_never_hurts(marks: Marks, day: Day) {
  claim tickets(with_mark(marks, day, :present)) >= tickets(marks)
  claim tickets(with_mark(marks, day, :present)) >= tickets(with_mark(marks, day, :excused))
}

// In tenths of a percent.
pub type Chance = Int where 0 <= it <= 1_000

// The chance that `own` tickets have in a hat with `others` more. It's rounded to the nearest
// tenth of a percent, but never to "no chance" or to "certain".
pub fn chance(own: Tickets, others: Size) -> Chance {
  claim result == rounded_chance(own, others)
  claim (result == 0) == (own == 0)
  claim (result == 1_000) == (own > 0 and others == 0)
  claim if result > 1 { (2 * result - 1) * (own + others) <= 2_000 * own }
  claim if result < 999 { 2_000 * own <= (2 * result + 1) * (own + others) }

  if own == 0 { return 0 }
  if others == 0 { return 1_000 }
  total = own + others
  ((2_000 * own + total) / (2 * total)).clamp(1, 999)
}

// The same, for claims, whose totals have no limit.
pub spec fn rounded_chance(own: Int, others: Int) -> Int {
  opaque
  if own <= 0 { return 0 }
  if others <= 0 { return 1_000 }
  max(1, min(999, (2_000 * own + own + others) / (2 * (own + others))))
}

pub proof fn more_tickets_never_hurt(fewer: Tickets, more: Tickets, others: Size) {
  require fewer <= more
  claim chance(fewer, others) <= chance(more, others)
}
