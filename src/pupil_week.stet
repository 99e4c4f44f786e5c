// One pupil's week, for that pupil or for staff who want to go over it with them.
import time
import server/backend { Now, Staff, User }
import ../share/calendar
import ../share/calendar { Week }
import ./access
import ./register
import ./standing { Standing }
import ./state { State }

pub data PupilWeek { name: Text, first_week: Week, today: time.Date, standing: Standing }

// Gives the current week unless another is asked for.
export query mine(user: User, db: State, now: Now, week: Week?) -> PupilWeek {
  claim if succeeds { access.is_standing_of(db, user.id, result.standing) }
  claim if succeeds {
    result.today == db.today(now) and result.standing.looks_ahead_from(result.today)
  }

  // A pupil is given odds just for a hat that they were in, or for a week that could yet be drawn.
  claim if succeeds {
    (result.standing.odds is not none)
      == if db.saved_draw(result.standing.week) is some(saved) {
        any entry in saved.entries { entry.id == user.id }
      } else {
        db.has_school(result.standing.week)
      }
  }

  claim if succeeds { result.name == db.pupils.row(user.id)?.name }
  claim if week is none {
    this_week = calendar.week_of(db.today(now))
    succeeds == db.is_in_class(min(this_week + 1, calendar.last_week), user.id)
  }

  claim if succeeds and week is none {
    db.pupils.row(user.id) is some(own)
      and result.standing.week == max(calendar.week_of(result.today), own.first_week)
  }

  claim if week is some(asked) {
    succeeds == (db.is_in_class(asked, user.id) and asked <= calendar.week_of(db.today(now)) + 1)
      and (fails or result.standing.week == asked)
  }

  pupil_week(db, user, user.id, week, db.today(now))
}

export query of_pupil(staff: Staff, db: State, now: Now, id: Text, week: Week?) -> PupilWeek {
  claim if succeeds { access.is_standing_of(db, id, result.standing) }
  claim if succeeds {
    result.name == db.pupils.row(id)?.name and (week is none or week == result.standing.week)
  }

  pupil_week(db, User.of_staff(staff), id, week, db.today(now))
}

fn pupil_week(db: State, user: User, id: Str, week: Week?, today: time.Date) -> PupilWeek {
  pupil = access.pupil_to_see(db, user, id)
  shown = week else max(calendar.week_of(today), pupil.first_week)
  register.check_is_near(shown, today)
  PupilWeek {
    name: pupil.name,
    first_week: pupil.first_week,
    today,
    standing: access.standing_of(db, user, id, shown, today),
  }
}
