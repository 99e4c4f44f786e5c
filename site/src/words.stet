// Figures as the screens write them.
import locale
import time
import ../../share/calendar
import ../../share/calendar { Day, Week }
import ../../share/weight { Chance }

pub fn percent(chance: Chance) -> Text {
  if chance % 10 == 0 { "{chance / 10}%" } else { column_percent(chance) }
}

// Eight, eleven, eighteen and the eighties begin with a vowel.
pub fn a_chance(chance: Chance) -> Text {
  article = if chance / 10 is 8 | 11 | 18 | 80..=89 { "an" } else { "a" }
  "{article} {percent(chance)} chance"
}

// Figures in a column line up if each has its tenths.
pub fn column_percent(chance: Chance) -> Text { "{chance / 10}.{chance % 10}%" }

pub fn ticket_count(count: Int) -> Text { count.with_noun("ticket", "tickets") }

// A part of a whole as a percentage, for a length in a chart.
pub fn share(part: Int, whole: Int) -> F64 {
  if whole == 0 { 0.0 } else { 100.0 * F64(part) / F64(whole) }
}

pub fn short_date(week: Week, day: Day) -> Text {
  locale.date(calendar.date_of(week, day), :month_and_day)
}

pub fn with_weekday(date: time.Date) -> Text {
  "{locale.date(date, :short_weekday)}, {locale.date(date)}"
}

pub fn date_span(first: time.Date, last: time.Date) -> Text {
  if first == last { return locale.date(last) }
  start = if first.year == last.year {
    locale.date(first, :month_and_day)
  } else {
    locale.date(first)
  }

  "{start} to {locale.date(last)}"
}

pub fn week_title(week: Week) -> Text { "Week of {locale.date(calendar.date_of(week, :monday))}" }
