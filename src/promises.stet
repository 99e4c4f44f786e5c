// Promises to a pupil that compare two replies. Nothing calls these functions: `stet prove` proves
// them, of the exports themselves.
import time
import server/backend { Now, Staff, User }
import ../share/calendar
import ../share/calendar { Day, Week }
import ../share/hat { Draw }
import ../share/weight
import ../share/weight { Mark, Marks }
import ./access
import ./pupil_week
import ./pupil_week { PupilWeek }
import ./register
import ./register { Square }
import ./standing
import ./standing { Standing }
import ./state { Pupil, State }

// ## The chart

// Each of a chart's three figures is what the pupil will be sent once that day is marked so, if
// nothing else has changed.
pub fn a_forecast_comes_true(
  edit db: State,
  pupil: User,
  staff: Staff,
  now: Now,
  later: Now,
  week: Week?,
  mark: Mark,
) -> Bool {
  claim fails or result

  before = pupil_week.mine(pupil, db, now, week).standing
  forecast = before.forecast else return true
  promised = match mark {
    :present => forecast.if_present
    :excused => forecast.if_excused
    :absent => forecast.if_absent
    :unmarked => before.odds else return false
  }

  spec was = db
  square = Square { pupil_id: pupil.id, week: before.week, day: forecast.day }
  register.set_mark(staff, edit db, later, square, mark)
  proof a_mark_is_one_pupils(db, was, square, mark)
  pupil_week.mine(pupil, db, later, before.week).standing.odds == promised
}

// Marking one pupil changes that day of their week, and leaves their classmates' total as it was.
proof fn a_mark_is_one_pupils(db: State, was: State, square: Square, mark: Mark) {
  require register.has_one_new_mark(db, was, square, mark)
  require not was.is_closed(square.week, square.day)
  require not was.is_covered(square.week, square.pupil_id, square.day)

  spec week = square.week
  spec id = square.pupil_id
  claim db.marks_of(week, id) == weight.with_mark(was.marks_of(week, id), square.day, mark)
  claim standing.tickets_of_classmates(db.register(week), id)
    == standing.tickets_of_classmates(was.register(week), id)

  other_lines_agree(db, was, db.pupils.entries(), week, id)
}

proof fn other_lines_agree(db: State, was: State, pupils: [(Text, Pupil)], week: Week, id: Text) {
  require every other: Text {
    other == id or db.marks_of(week, other) == was.marks_of(week, other)
  }

  claim standing.tickets_of_classmates(db.lines_for(pupils, week), id)
    == standing.tickets_of_classmates(was.lines_for(pupils, week), id)

  if pupils.size > 0 {
    other_lines_agree(db, was, pupils[..pupils.size - 1], week, id)
  }
}

// ## Privacy

// If two classes agree on what a pupil may know, that pupil gets the same reply from both, or the
// same refusal. They may differ in all else, such as their size and their hat's total.
pub fn a_pupil_learns_nothing_else(
  one: State,
  other: State,
  pupil: User,
  now: Now,
  week: Week?,
) -> ProofOnly<Bool> fails nothing {
  claim result

  own = one.pupils.get(pupil.id)
  if one.classroom != other.classroom or own != other.pupils.get(pupil.id) {
    return proof_only(true)
  }

  today = one.today(now)
  shown = week else max(calendar.week_of(today), own?.first_week else 0)
  first = reply_of(() => pupil_week.mine(pupil, one, now, week))
  second = reply_of(() => pupil_week.mine(pupil, other, now, week))
  spec alike = look_alike(one, other, pupil.id, shown)
  if first is :sent(a) and second is :sent(b) {
    prove a.standing.week == shown and b.standing.week == shown
    prove if alike { identical(a.standing, b.standing) } by {
      standings_agree(one, other, pupil.id, a.standing, b.standing, today)
    }

    prove if alike { identical(a, b) }
  }

  prove (first is :sent(_)) == (second is :sent(_))
  prove if first is :refused(_) { identical(first, second) }
  proof_only(not alike or identical(first, second))
}

proof fn standings_agree(
  one: State,
  other: State,
  id: Text,
  a: Standing,
  b: Standing,
  today: time.Date,
) {
  require a.week == b.week and look_alike(one, other, id, a.week)
  require access.is_standing_of(one, id, a) and access.is_standing_of(other, id, b)
  require a.looks_ahead_from(today) and b.looks_ahead_from(today)
  claim identical(a, b)

  prove a.forecast?.day == b.forecast?.day

  // A chart's day has no mark, so its three chances are among those that the pupil may know.
  if a.forecast is some(forecast) {
    prove every mark: Mark {
      marked = weight.with_mark(a.marks, forecast.day, mark)
      chance_with(one, id, a.week, marked) == chance_with(other, id, a.week, marked)
    }
  }

  prove a.forecast == b.forecast
}

type Reply<T, E> = sent(T) | refused(E)

fn reply_of<T, E>(query: fn() -> T fails E) -> Reply<T, E> {
  :sent(query() catch refusal { return :refused(refusal) })
}

// This is all that a pupil may know about a week.
spec fn look_alike(one: State, other: State, id: Text, week: Week) -> Bool {
  one.marks_of(week, id) == other.marks_of(week, id)
    and one.closed_days.row(week) == other.closed_days.row(week)
    and draws_look_alike(one.saved_draw(week), other.saved_draw(week), id)
    and one.shown_winner(week)?.name == other.shown_winner(week)?.name
    // Once the week is drawn, its register as it stands is none of their business.
    and (one.saved_draw(week) is not none or chances_look_alike(one, other, id, week))
}

spec fn chances_look_alike(one: State, other: State, id: Text, week: Week) -> Bool {
  marks = one.marks_of(week, id)
  chance_with(one, id, week, marks) == chance_with(other, id, week, marks) and every day: Day {
    every mark: Mark {
      marked = weight.with_mark(marks, day, mark)
      marks[Int(day)] != :unmarked
        or chance_with(one, id, week, marked) == chance_with(other, id, week, marked)
    }
  }
}

spec fn chance_with(db: State, id: Text, week: Week, marks: Marks) -> Int {
  weight.rounded_chance(
    weight.tickets(marks),
    standing.tickets_of_classmates(db.register(week), id),
  )
}

spec fn draws_look_alike(one: Draw?, other: Draw?, id: Text) -> Bool {
  first = one else return other is none
  second = other else return false
  (first.winner().id == id) == (second.winner().id == id)
    and drawn_odds(first, id) == drawn_odds(second, id)
}

spec fn drawn_odds(draw: Draw, id: Text) -> (Int, Int)? {
  own = try draw.entries.first_where(entry => entry.id == id)
  others = draw.entries.filter(entry => entry.id != id).sum(entry => Int(entry.tickets))
  (own.tickets, weight.rounded_chance(own.tickets, others))
}
