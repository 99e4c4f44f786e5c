// School weeks and their days.
import time

// Weeks are numbered from the first of 1970, and run from Monday to Sunday. With a date as its key,
// one week could be drawn again under its Tuesday.
pub type Week = Int where 0 <= it <= last_week

// This keeps every date in a week within the years that a Date can hold.
pub const last_week = 400_000

pub table Day | title: Str  | short: Str {
  monday      | "Monday"    | "Mon"
  tuesday     | "Tuesday"   | "Tue"
  wednesday   | "Wednesday" | "Wed"
  thursday    | "Thursday"  | "Thu"
  friday      | "Friday"    | "Fri"
}

// January 1, 1970 is day 0, and was a Thursday.
fn day_number(week: Week, day: Day) -> time.DayNumber { week * 7 + Int(day) - 3 }

pub fn date_of(week: Week, day: Day) -> time.Date {
  claim result.weekday() == Int(day) + 1 and week_of(result) == week

  time.Date.from_day_number(day_number(week, day))
}

pub fn week_of(date: time.Date) -> Week { (date.day_number() + 3).floor_div(7).clamp(0, last_week) }

// The next week begins on a Monday, and on no other day.
pub proof fn weeks_start_on_monday(today: time.Date, tomorrow: time.Date) {
  require 0 <= today.day_number() and tomorrow.day_number() == today.day_number() + 1
  require week_of(today) < last_week
  claim week_of(tomorrow) == week_of(today) + Int(tomorrow.weekday() == 1)
}

pub fn has_come(week: Week, day: Day, today: time.Date) -> Bool {
  claim result == (date_of(week, day) <= today)

  day_number(week, day) <= today.day_number()
}

// The last school day of this week that has come, or Monday if none has.
pub fn latest_day(week: Week, today: time.Date) -> Day {
  Day.all.last_where(day => has_come(week, day, today)) else :monday
}

// The week that's under way, or on a weekend the one that's about to start.
pub fn school_week(today: time.Date) -> Week {
  if today.weekday() <= 5 { week_of(today) } else { min(week_of(today) + 1, last_week) }
}
