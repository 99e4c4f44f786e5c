// Who may see and do what. Queries and mutations get their rows from these functions, and don't
// test the user themselves.
import calls { CallError }
import time
import extra/text_order
import server/backend { Staff, User }
import server/private_rows
import ../share/calendar { Day, Week }
import ../share/hat
import ../share/hat { Draw, Odds }
import ../share/roles { Role }
import ../share/sheet { Sheet }
import ../share/weight { Marks }
import ./standing
import ./standing { Standing }
import ./state { Pupil, Reason, State }

// ## For staff

pub fn check_teacher(staff: Staff) {
  claim succeeds == (staff.role >= Role.teacher.rank)

  if staff.role < Role.teacher.rank { fail calls.forbidden("Only a teacher can do that.") }
}

pub fn pupils(db: State, _staff: Staff) -> List<(Text, Pupil)> {
  var pupils = db.pupils.all().to_list()
  text_order.sort_by(edit pupils, ((_, pupil)) => pupil.name)
  pupils
}

pub fn pupil_to_change(db: State, staff: Staff, id: Str) -> Pupil {
  check_teacher(staff)
  db.pupils.get(id) else fail no_such_pupil()
}

pub fn sheet(db: State, _staff: Staff, week: Week) -> Sheet {
  db.sheet(week, id => private_rows.read_as(id))
}

// A pupil's marks as they're saved, including those on closed days.
pub fn marks(db: State, _staff: Staff, week: Week, pupil_id: Str) -> Marks {
  claim succeeds == db.is_in_class(week, pupil_id)
  claim if succeeds {
    every day: Day { result[Int(day)] == db.saved_mark(week, pupil_id, day) }
  }

  pupil = db.pupils.get(pupil_id) else fail no_such_pupil()
  if week < pupil.first_week { fail not_in_class(pupil.name) }

  state.opened(db.marks.get((week, pupil_id)), private_rows.read_as(pupil_id))
}

// A pupil's marks as they count, once notes and closed days are laid over them.
pub fn squares(db: State, _staff: Staff, week: Week, pupil_id: Str) -> Marks {
  (as_pupil, as_staff) = (private_rows.read_as(pupil_id), private_rows.read_as(state.staff_room))
  db.squares(week, pupil_id, as_pupil, as_staff)
}

// Only a teacher is given the reason.
pub data ShownNote { id: Text, pupil_id: Text, first: time.Date, last: time.Date, reason: Reason? }

pub fn note(db: State, staff: Staff, pupil_id: Str, id: Str) -> ShownNote? {
  claim if staff.role < Role.teacher.rank { result?.reason is none }

  saved =
    state.opened_note(try db.notes.get((pupil_id, id)), private_rows.read_as(state.staff_room))
  reason = if staff.role >= Role.teacher.rank { some(saved.reason) } else { none }
  ShownNote { id, pupil_id, first: saved.first, last: saved.last, reason }
}

pub fn draw(db: State, _staff: Staff, week: Week) -> Draw? {
  db.with_current_names(try db.draw(week, private_rows.read_as(state.staff_room)))
}

// ## For pupils too

pub fn pupil_to_see(db: State, user: User, id: Str) -> Pupil {
  if id != user.id and user.role < Role.substitute.rank { fail no_such_pupil() }
  db.pupils.get(id) else fail no_such_pupil()
}

// Whether these are that pupil's own marks, odds and result, in the week that they're shown for.
pub spec fn is_standing_of(db: State, id: Str, shown: Standing) -> Bool {
  others = standing.tickets_of_classmates(db.register(shown.week), id)
  shown.follows_from(db.marks_of(shown.week, id), others)
    and shown.closed_days == (db.closed_days.row(shown.week) else [])
    and shown.reports(db.saved_draw(shown.week), id)
    and shown.verdict?.winner_name == db.shown_winner(shown.week)?.name
}

// A chance depends on everyone's marks, so this reads them all, and returns just one pupil's part.
pub fn standing_of(db: State, user: User, id: Str, week: Week, today: time.Date) -> Standing {
  claim if succeeds { id == user.id or user.role >= Role.substitute.rank }
  claim succeeds
    == ((id == user.id or user.role >= Role.substitute.rank) and db.is_in_class(week, id))
  claim if succeeds { result.week == week and is_standing_of(db, id, result) }
  claim if succeeds { result.looks_ahead_from(today) }

  name = pupil_to_see(db, user, id).name
  whole_class = db.sheet(week, owner => private_rows.read_as(owner))
  saved = db.draw(week, private_rows.read_as(state.staff_room))
  drawn = saved.map(it => db.with_current_names(it))
  if saved is some(as_saved) and drawn is some(renamed) {
    proof standing.reports_ignore_names(renamed, as_saved, id)
  }

  standing.of(whole_class, drawn, id, today) else fail not_in_class(name)
}

// `odds` are those that the winner was drawn with. A classmate isn't given them, since the tickets
// would tell of an absence.
pub data Win { key week: Week, name: Text, is_mine: Bool, odds: Odds? }

// Whether these are just the wins that this user may see. Staff see every draw, and a pupil those
// since they joined. Only staff and that winner are given the odds, from the saved draw alone.
pub spec fn are_wins_for(db: State, user: User, wins: [Win]) -> Bool {
  is_staff = user.role >= Role.substitute.rank
  has_right_weeks = every week: Week {
    is_listed = any win in wins { win.week == week }
    is_listed == (db.saved_draw(week) is not none and (is_staff or db.is_in_class(week, user.id)))
  }

  has_right_weeks and every win in wins {
    db.saved_draw(win.week) is some(saved)
      and win.name == db.shown_winner(win.week)?.name
      and win.is_mine == (saved.winner().id == user.id)
      and (win.odds is not none) == (is_staff or win.is_mine)
      and if win.odds is some(odds) { odds.are_winners_in(saved) }
  }
}

// Newest first.
pub fn winners(db: State, user: User) -> List<Win> {
  claim if succeeds { are_wins_for(db, user, result) }

  is_staff = user.role >= Role.substitute.rank
  first_week = if is_staff { 0 } else { pupil_to_see(db, user, user.id).first_week }
  weeks = db.draws.all().from(first_week).reversed().keys()
  prove every week in weeks { week >= first_week }
  weeks.filter_map(week => {
    saved = try db.draw(week, private_rows.read_as(state.staff_room))
    winner = saved.winner()
    is_mine = winner.id == user.id
    odds = if is_staff or is_mine { some(hat.odds_of(saved.entries, winner)) } else { none }
    Win { week, name: db.current_name(winner), is_mine, odds }
  })
}

fn no_such_pupil() -> CallError { calls.not_found("That pupil isn't in the class.") }
fn not_in_class(name: Str) -> CallError { calls.invalid("{name} wasn't in the class that week.") }
