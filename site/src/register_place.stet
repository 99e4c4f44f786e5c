// Which week and day the register is on, and the addresses that carry that place.
//
// The place is kept in the register's address, so that Back and a reload find it. With no `week`
// the register follows today, and with no `day` it's on its week's latest. Choosing a pupil's name
// pins both, since a night may pass before she's back, and `place` unpins them when she is.
import router
import time
import ../../share/calendar
import ../../share/calendar { Day, Week }

// ## On the register

// `week` and `day` are those in the address, and `shown_week` and `today` are the server's answer.
// The handlers change the address, which only its screen can do.
pub helper place(
  week: time.Date?,
  day: time.Date?,
  shown_week: Week,
  today: time.Date,
  on.set_day: time.Date?,
  on.clear_week,
) {
  live latest_day = calendar.latest_day(shown_week, today)

  pub live shown_day =
    Day.all.first_where(it => calendar.date_of(shown_week, it) == day) else @latest_day

  pub fn choose(wanted: Day) {
    on.set_day(
      if wanted == @latest_day { none } else { some(calendar.date_of(shown_week, wanted)) }
    )
  }

  // If she has come back to the current week, the register follows today again.
  task unpin_on_return {
    if day is not none and shown_week == calendar.week_of(today) {
      if @shown_day == @latest_day { on.set_day(none) }
      if week is not none { on.clear_week() }
    }
  }

  task move_on_overnight {
    loop {
      was = today
      await until today != was
      if day is not none { on.set_day(none) }
    }
  }
}

// A link from this day's register to a pupil's page. It pins the place in the address that she
// leaves, for the browser's Back, and passes it on as `from`, for that page's own link.
pub view PupilLink(id: Text, week: Week, day: Day, children: view(), ...a) {
  live date = calendar.date_of(week, day)

  <a
    href={WeeklyScreen.pupil(id, @date).in_week(week)}
    on.click={
      opens_elsewhere = event.ctrl or event.meta or event.shift
      if not opens_elsewhere { router.replace(back_to_register(@date)) }
    }
    ...
  >
    children()
  </a>
}

// ## Addresses

// The register, pinned to the day that she came from. With none, it's on today.
pub fn back_to_register(from: time.Date?) -> Href {
  date = from else return "/register"
  "/register?week={date}&day={date}"
}

pub fn draw_address(week: Week) -> Href { "/register/draw/{calendar.date_of(week, :monday)}" }

// The screens that show one week at a time. A pupil's page, as staff see it, keeps the day that
// she came from in the address of each of its weeks.
pub type WeeklyScreen = register | my_week | pupil(id: Text, from: time.Date?)

pub fn WeeklyScreen.in_week(self, week: Week) -> Href { @address(calendar.date_of(week, :monday)) }

// `week` is any date in the week to show. With none, the screen shows the current one.
pub fn WeeklyScreen.address(self, week: time.Date?) -> Href {
  match (self, week) {
    (:register, none) => "/register"
    (:register, some(date)) => "/register?week={date}"
    (:my_week, none) => "/week"
    (:my_week, some(date)) => "/week?week={date}"
    (:pupil(id, none), none) => "/register/pupils/{id}"
    (:pupil(id, none), some(date)) => "/register/pupils/{id}?week={date}"
    (:pupil(id, some(from)), none) => "/register/pupils/{id}?from={from}"
    (:pupil(id, some(from)), some(date)) => "/register/pupils/{id}?week={date}&from={from}"
  }
}
