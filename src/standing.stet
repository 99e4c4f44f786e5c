// Cuts the class's week down to what one pupil may know. Classmates' marks come into it only
// through a rounded chance.
import time
import ../share/calendar
import ../share/calendar { Day, Week }
import ../share/hat
import ../share/hat { Draw, Odds }
import ../share/sheet { Line, Sheet }
import ../share/weight
import ../share/weight { Marks }

// What one more day could do, if everyone else's tickets stayed as they are.
pub data Forecast { day: Day, if_present: Odds, if_excused: Odds, if_absent: Odds }

pub data Verdict { winner_name: Text, is_mine: Bool }

pub data Standing {
  week: Week,
  marks: Marks,
  closed_days: List<Day>,
  // Once the week is drawn, these are the odds that it was drawn with. There are none for a pupil
  // who joined after that, or in a week with no school.
  odds: Odds?,
  forecast: Forecast?,
  verdict: Verdict?,
}

pub spec fn tickets_of_classmates(lines: [Line], pupil_id: Str) -> Int {
  lines.filter(line => line.id != pupil_id).sum(line => Int(weight.tickets(line.marks)))
}

pub spec fn Forecast.follows_from(self, marks: Marks, others: Int) -> Bool {
  @if_present.follow_from(weight.with_mark(marks, @day, :present), others)
    and @if_excused.follow_from(weight.with_mark(marks, @day, :excused), others)
    and @if_absent.follow_from(weight.with_mark(marks, @day, :absent), others)
}

pub spec fn Standing.follows_from(self, marks: Marks, others: Int) -> Bool {
  has_school = any day: Day { not @closed_days.has(day) }
  has_right_odds = if @odds is some(odds) {
    has_school and odds.follow_from(marks, others)
  } else {
    not has_school
  }

  @marks == marks
    and (@verdict is not none or has_right_odds)
    and if @forecast is some(forecast) { forecast.follows_from(marks, others) }
}

pub spec fn Standing.looks_ahead_from(self, today: time.Date) -> Bool {
  @verdict is not none or @forecast?.day == day_to_forecast(@week, @closed_days, @marks, today)
}

// Whether they won, and their odds, come from the draw alone, so no later change can reach them.
pub spec fn Standing.reports(self, draw: Draw?, pupil_id: Str) -> Bool {
  drawn = draw else return @verdict is none
  told = @verdict else return false
  others = drawn.entries.filter(entry => entry.id != pupil_id).sum(entry => Int(entry.tickets))
  own = drawn.entries.first_where(entry => entry.id == pupil_id)
  @forecast is none
    and told.is_mine == (drawn.winner().id == pupil_id)
    and @odds?.tickets == own?.tickets
    and if @odds is some(odds) { odds.chance == weight.rounded_chance(odds.tickets, others) }
}

pub proof fn reports_ignore_names(one: Draw, other: Draw, pupil_id: Str) {
  require one.differs_only_in_names(other)
  claim every shown: Standing {
    shown.reports(one, pupil_id) == shown.reports(other, pupil_id)
  }

  hat.names_decide_nothing(one, other)
  hat.totals_ignore_names(one.entries, other.entries, pupil_id)
}

// Returns none if the pupil wasn't in the class that week.
pub fn of(sheet: Sheet, draw: Draw?, pupil_id: Str, today: time.Date) -> Standing? {
  claim if result is some(standing) {
    any line in sheet.lines { line.id == pupil_id and line.marks == standing.marks }
  }

  claim (result is none) == every line in sheet.lines { line.id != pupil_id }
  claim if result is some(standing) {
    standing.week == sheet.week
      and standing.reports(draw, pupil_id)
      and standing.verdict?.winner_name == draw?.winner().name
      and standing.follows_from(standing.marks, tickets_of_classmates(sheet.lines, pupil_id))
  }

  claim if result is some(standing) {
    standing.closed_days == sheet.closed_days and standing.looks_ahead_from(today)
  }

  marks = try own_marks(sheet, pupil_id)
  Sheet { week, closed_days, .. } = sheet
  bare = Standing { week, marks, closed_days, odds: none, forecast: none, verdict: none }
  if draw is some(drawn) {
    return Standing {
      ..bare,
      odds: hat.odds_in(drawn.entries, pupil_id),
      verdict: verdict(drawn, pupil_id),
    }
  }

  if sheet.school_days().is_empty() { return bare }
  others = hat.tickets_of_others(hat.entries(sheet), pupil_id)
  proof classmates_are_the_others(sheet, pupil_id)
  next_day = day_to_forecast(week, closed_days, marks, today)
  Standing {
    ..bare,
    odds: Odds(weight.tickets(marks), others),
    forecast: next_day.map(day => forecast(marks, day, others)),
  }
}

proof fn classmates_are_the_others(sheet: Sheet, pupil_id: Str) {
  claim hat.tickets_of_others(hat.entries(sheet), pupil_id)
    == tickets_of_classmates(sheet.lines, pupil_id)
}

fn own_marks(sheet: Sheet, pupil_id: Str) -> Marks? {
  sheet.lines.first_where(line => line.id == pupil_id)?.marks
}

// Tomorrow, or the next day that's still open. If the week has none left, it's today until the
// register is taken.
fn day_to_forecast(week: Week, closed_days: [Day], marks: Marks, today: time.Date) -> Day? {
  claim every day: Day {
    date = calendar.date_of(week, day)
    is_open = marks[Int(day)] == :unmarked and not closed_days.has(day)
    if result == day {
      is_open and date >= today
    } else if is_open and date > today {
      result is some(chosen) and today < calendar.date_of(week, chosen) < date
    } else if is_open and date == today {
      result is not none
    }
  }

  open = Day.all.filter(day => marks[Int(day)] is :unmarked and not closed_days.has(day))
  if open.first_where(day => not calendar.has_come(week, day, today)) is some(day) { return day }
  open.first_where(day => calendar.date_of(week, day) == today)
}

fn forecast(marks: Marks, day: Day, others: Size) -> Forecast {
  claim result.day == day and result.follows_from(marks, others)

  // The chart never tells a child that staying away would pay.
  claim result.if_present.chance >= result.if_excused.chance >= result.if_absent.chance

  spec came = weight.tickets(weight.with_mark(marks, day, :present))
  spec excused = weight.tickets(weight.with_mark(marks, day, :excused))
  spec missed = weight.tickets(weight.with_mark(marks, day, :absent))

  // The tickets are in that order, and a chance follows the tickets.
  proof weight.coming_never_hurts(marks, day)
  proof weight.excused_days_cost_nothing(marks, day)
  proof weight.more_tickets_never_hurt(excused, came, others)
  proof weight.more_tickets_never_hurt(missed, excused, others)

  Forecast {
    day,
    if_present: Odds(weight.tickets(weight.with_mark(marks, day, :present)), others),
    if_excused: Odds(weight.tickets(weight.with_mark(marks, day, :excused)), others),
    if_absent: Odds(weight.tickets(weight.with_mark(marks, day, :absent)), others),
  }
}

fn verdict(draw: Draw, pupil_id: Str) -> Verdict {
  Verdict { winner_name: draw.winner().name, is_mine: draw.winner().id == pupil_id }
}
