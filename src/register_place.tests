// Which week and day the register is on, as she moves about and as nights pass.
import test_tabs { BrowserTab, css }
import server/scenarios { becomes_true, wait }
import ../share/calendar { Day }
import ../share/weight { from_letters }
import ./helpers {
  all_marks, class_of, first_week, friday_class, headline, invited, listed, march, skip_days,
  week_shown,
}
import ./main { play }

with scenarios, test_tabs

fn come_back(tab: BrowserTab, is_by_link: Bool) {
  if is_by_link { tab.click("Back to the register") } else { tab.back() }
}

test "a register that's left open overnight moves on to the new day" {
  play(() => {
    tab = class_of(["Ann"]).open_tab("/register")
    skip_days(1)
    expect becomes_true(10s, () => headline(tab) == "Who came on Tuesday?")
  })
}

test "checking a pupil's page keeps her place, so a correction goes on the day that she left" {
  (is_by_link, is_substitute) = (each(true, false), each(false, true))
  play(() => {
    ms_okafor = friday_class([("Ann", "PAAPP"), ("Bo", "PPPPP")])
    skip_days(5)
    tab = (if is_substitute { invited("lee") } else { copy ms_okafor }).open_tab("/register")
    tab.click("Week before")
    tab.click(css("[role=tab]", showing: "Tue"))
    tab.click("Ann")
    come_back(tab, is_by_link)
    expect headline(tab) == "1 of 2 came on Tuesday"
      and week_shown(tab) == "Room 12 · Week of Mar 1, 2027"

    tab.click("Ann: Excused")
    expect all_marks(ms_okafor, week: first_week) == ["PEAPP", "PPPPP"].map(from_letters)
    expect tab.texts(css(".tickets")) == ["45", "60"]
    tab.click("Register")
    expect headline(tab) == "Who came on Wednesday?"
      and week_shown(tab) == "Room 12 · Week of Mar 8, 2027"
  })
}

test "a register that she comes back to on today still moves on overnight" {
  is_by_link = each(true, false)
  play(() => {
    tab = friday_class([("Ann", "PAAPP"), ("Bo", "PPPPP")]).open_tab("/winners")
    tab.click("Register")
    tab.click("Ann")
    come_back(tab, is_by_link)
    expect headline(tab) == "Everyone came on Friday"
    skip_days(3)
    expect becomes_true(10s, () => headline(tab) == "Who came on Monday?")
    expect week_shown(tab) == "Room 12 · Week of Mar 8, 2027"
  })
}

type Nights = Int where 1 <= it <= 3
type Browsing = week_after_and_before | week_after_and_this_week | reload | stay(Nights)
type Visit = List<Browsing> where it.size <= 2

type Move =
  | choose(Day)
  | week_before
  | week_after
  | register_link
  | stay(Nights)
  | check_pupil(Visit, is_by_link: Bool)

type Moves = List<Move> where it.size <= 6

// Where she should be. Days are counted from March 1, and weeks from its week. `follows_today` is
// false once she has picked a week by its arrows.
data Place { today: Int, week: Int, day: Day, follows_today: Bool }

fn Place.open(edit self, week: Int) {
  @week = week
  @day = Day.all[(@today - 7 * week).clamp(0, 4)]
}

// Opens Ann's page, looks around there, and comes back.
fn Place.check_pupil(edit self, tab: BrowserTab, visit: Visit, is_by_link: Bool) {
  tab.click("Ann")
  for browsing in visit {
    match browsing {
      :week_after_and_before | :week_after_and_this_week => if tab.is_visible("Week after") {
        tab.click("Week after")
        is_offered = browsing is :week_after_and_this_week and tab.is_visible("This week")
        tab.click(if is_offered { "This week" } else { "Week before" })
      }
      :reload => tab.reload()
      :stay(nights) => @stay(nights)
    }
  }

  while not tab.is_visible("Reading the table") { come_back(tab, is_by_link) }
  @follows_today = @week == @today / 7
}

// A session lasts for 30 days.
fn Place.stay(edit self, nights: Int) {
  skip_days(min(nights, 29 - @today))
  wait(10s)
  @today = min(@today + nights, 29)
}

test "the register is always on the week and day that she expects" (moves: Moves) {
  set_time_limit(5m)
  play(() => {
    ms_okafor = class_of(["Ann"])
    skip_days(10)
    tab = ms_okafor.open_tab("/register")
    var place = Place { today: 10, week: 1, day: :thursday, follows_today: true }
    for move in moves + [:check_pupil([], true)] {
      match move {
        :choose(day) => {
          tab.click(css("[role=tab]", showing: day.short))
          place.day = day
        }
        :week_before | :week_after => {
          week = place.week + if move is :week_after { 1 } else { -1 }
          if not 0 <= week <= place.today / 7 + 1 { continue }
          tab.click(if move is :week_after { "Week after" } else { "Week before" })
          place.open(week)
          place.follows_today = false
        }
        :register_link => {
          tab.click("Register")
          place.open(place.today / 7)
          place.follows_today = true
        }
        :stay(nights) => if place.today < 29 {
          place.stay(nights)
          place.open(if place.follows_today { place.today / 7 } else { place.week })
        }
        :check_pupil(visit, is_by_link) => place.check_pupil(tab, visit, is_by_link)
      }

      date = march(7 * place.week + Int(place.day) + 1)
      month = if date.month == 3 { "Mar" } else { "Apr" }
      expect tab.texts(css("[aria-selected=true] .date")) == ["{month} {date.day}"]
      expect headline(tab).contains(place.day.title)
    }
  })
}

test "her day lasts through Forward and a reload, and choosing one needs no network" {
  play(() => {
    tab = friday_class([("Ann", "PAAPP"), ("Bo", "PPPPP")]).open_tab("/register")
    tab.set_network(:offline)
    tab.click(css("[role=tab]", showing: "Tue"))
    expect headline(tab) == "1 of 2 came on Tuesday"
    tab.set_network(:ok)
    tab.click("Ann")
    tab.back()
    tab.forward()
    tab.back()
    tab.reload()
    expect headline(tab) == "1 of 2 came on Tuesday"
    tab.visit("/register?day=2026-03-03")
    expect headline(tab) == "Everyone came on Friday"
  })
}

test "an address may give any date in a week, and only its day chooses a day" {
  (address, shown) = each(
    ("/register?week=2027-03-03", "Everyone came on Friday"),
    ("/register?week=2027-03-02&day=2027-03-02", "1 of 2 came on Tuesday"),
  )
  play(() => {
    ms_okafor = friday_class([("Ann", "PAAPP"), ("Bo", "PPPPP")])
    skip_days(5)
    tab = ms_okafor.open_tab(address)
    expect headline(tab) == shown and week_shown(tab) == "Room 12 · Week of Mar 1, 2027"
  })
}

test "a pupil's page that wasn't opened from the register leads back to today" {
  play(() => {
    ms_okafor = friday_class([("Ann", "PAAPP"), ("Bo", "PPPPP")])
    skip_days(5)
    tab = ms_okafor.open_tab("/register/pupils/{listed(ms_okafor, "Ann").id}?week=2027-03-01")
    expect headline(tab) == "Your chance in Friday's draw is 37.5%"
    tab.click("Back to the register")
    expect headline(tab) == "Who came on Wednesday?"
      and week_shown(tab) == "Room 12 · Week of Mar 8, 2027"
  })
}
