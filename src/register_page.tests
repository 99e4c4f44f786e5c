// The register, through the page.
import test_tabs { BrowserTab, css, role }
import server/scenarios { becomes_true, wait }
import ../share/calendar { Day }
import ../share/weight { from_letters }
import ./helpers { all_marks, as_pupil, class_of, class_with_ann, dates, drawing, excuse, first_week, friday_class, headline, invited, march, mark_week, skip_days }
import ./main { play }

with scenarios, test_tabs

test "the teacher marks the exceptions, and then everyone else" {
  play(() => {
    ms_okafor = class_of(["Ann", "Bo", "Cy", "Di"])
    tab = ms_okafor.open_tab("/")
    expect headline(tab) == "Who came on Monday?"
    tab.click("Bo: Absent")
    tab.click("Cy: Excused")
    expect headline(tab) == "2 left to mark for Monday"
    tab.click("Mark the other 2 present")
    expect headline(tab) == "2 of 4 came on Monday"
    expect all_marks(ms_okafor) == ["P....", "A....", "E....", "P...."].map(from_letters)
  })
}

test "the table and the tabs show the week's figures" {
  play(() => {
    ms_okafor = class_of(["Ann", "Bo", "Cy", "Di"])
    skip_days(3)
    mark_week(ms_okafor, [("Ann", "PPPP."), ("Bo", "PAEP."), ("Cy", "EEEEE"), ("Di", "AAE..")])
    tab = ms_okafor.open_tab("/register")
    expect tab.texts(css(".tickets")) == ["60", "40", "60", "0"]
    expect tab.texts(css(".figure")) == ["37.5%", "25.0%", "37.5%", "0.0%"]
    expect tab.texts(css(".tally")) == ["2 came", "1 came", "1 came", "1 to mark", "3 to mark"]
    expect tab.is_visible(
      role(:img, "Mon Present, Tue Absent, Wed Excused, Thu Present, Fri Not marked")
    )

    monday_bar = ["present", "excused", "absent"].map(mark => {
      tab.attribute(css("[role=tab]:first-child .split-bar .{mark}"), "style") else ""
    })

    expect monday_bar == ["width: 50%;", "width: 25%;", "width: 25%;"]
    expect tab.attribute(css("tr:first-child .track span"), "style") == "width: 100%;"
    expect tab.attribute(css("tr:last-child .track span"), "style") == "width: 0%;"

    tab.click(css("[role=tab]", showing: "Tue"))
    tab.click("No school")
    expect headline(tab) == "No school on Tuesday" and tab.is_disabled("Bo: Present")
    expect tab.texts(css(".tickets")) == ["60", "60", "60", "0"]
  })
}

test "a day that hasn't come can be excused, and the excuse taken back" {
  play(() => {
    ms_okafor = class_of(["Ann"])
    tab = ms_okafor.open_tab("/register")
    tab.click("Week after")
    expect tab.is_disabled("Ann: Present") and tab.is_disabled("Ann: Absent")
    tab.click("Ann: Excused")
    expect all_marks(ms_okafor, week: first_week + 1) == [from_letters("E....")]
    wait(1s)
    tab.click("Ann: Excused")
    expect all_marks(ms_okafor, week: first_week + 1) == [from_letters(".....")]
  })
}

test "a mark shows at once, and goes back if it can't be saved" {
  play(() => {
    tab = class_of(["Ann"]).open_tab("/register")
    tab.set_network(:offline)
    tab.click("Ann: Absent")
    expect tab.attribute("Ann: Absent", "aria-pressed") == "true"
    wait(1m)
    expect tab.attribute("Ann: Absent", "aria-pressed") == "false"
  })
}

test "a register that's left open overnight moves on to the new day" {
  play(() => {
    tab = class_of(["Ann"]).open_tab("/register")
    skip_days(1)
    expect becomes_true(10s, () => headline(tab) == "Who came on Tuesday?")
  })
}

test "a substitute takes the register, and isn't offered the class list" {
  play(() => {
    ms_okafor = class_of(["Ann", "Bo"])
    (hers, lees) = (ms_okafor.open_tab("/"), invited("lee").open_tab("/"))
    expect lees.texts(css(".masthead nav a")) == ["Register", "Absences", "Winners", "Rules"]
    lees.click("Mark everyone present")
    expect becomes_true(10s, () => headline(hers) == "Everyone came on Monday")
    lees.visit("/class")
    expect headline(lees) == "Only a teacher can do that."
  })
}

test "a week from before the class began has an empty register" {
  play(() => {
    tab = class_of(["Ann"]).open_tab("/register?week=1901-01-01")
    expect headline(tab) == "Nobody is on this week's register"
    tab.visit("/register?week=9999-12-31")
    expect headline(tab) == "That week is too far ahead."
  })
}

test "the register shows which days a note excuses, and the marks underneath" {
  play(() => {
    ms_okafor = class_with_ann("PAA")
    mark_week(ms_okafor, [("Bo", "...E.")])
    _ = excuse(ms_okafor, "Ann", dates(1, 4))
    tab = ms_okafor.open_tab("/register")
    over_absence = "Marked absent, but excused by a note"
    expect tab.is_visible(
      role(
        :img,
        "Mon Present, Tue {over_absence}, Wed {over_absence}, Thu Excused by a note, Fri Not marked",
      )
    )
    expect tab.is_visible(
      role(:img, "Mon Present, Tue Present, Wed Present, Thu Excused, Fri Not marked")
    )
    expect tab.count(css("td .over-absence")) == 2
    expect tab.texts(css(".legend li"))[4..] == ["Excused by a note", over_absence]
    expect tab.texts(css(".tickets")) == ["60", "60", "60"]
    expect tab.texts(css(".tally")) == ["3 came", "2 came", "2 came", "1 to mark", "3 to mark"]

    tab.resize(390, 800)
    expect tab.texts(css("tr:first-child .by-note")) == ["Excused by a note"]
    expect tab.attribute("Ann: Absent", "aria-pressed") == "true"
    tab.click("Ann: Present")
    expect tab.count(css(".by-note")) == 0 and headline(tab) == "Everyone came on Wednesday"
  })
}

test "a day ahead that a note excuses can also be excused by hand, and that taken back" {
  play(() => {
    ms_okafor = class_of(["Ann"])
    _ = excuse(ms_okafor, "Ann", dates(8, 8))
    tab = ms_okafor.open_tab("/register?week=2027-03-08")
    expect tab.attribute("Ann: Excused", "aria-pressed") == "false"
      and tab.count(css(".by-note")) == 1
    tab.click("Ann: Excused")
    wait(1s)
    expect tab.attribute("Ann: Excused", "aria-pressed") == "true"
      and tab.count(css(".by-note")) == 0
    tab.click("Ann: Excused")
    expect tab.count(css(".by-note")) == 1
  })
}

test "an undrawn week counts its own absent days beside the way to the draw" {
  play(() => {
    ms_okafor = class_with_ann("PAA")
    tab = ms_okafor.open_tab("/register")
    expect tab.texts(css(".draw-panel a")) == ["2 days still absent"]
    tab.click("Week after")
    expect tab.count(css(".still-absent")) == 0

    skip_days(2)
    mark_week(ms_okafor, [("Ann", "...AP"), ("Bo", "...PA"), ("Cy", "...PP")])
    _ = excuse(ms_okafor, "Ann", dates(2, 4))
    tab.visit("/register")
    expect tab.texts(css(".actions a")) == ["Go to the draw", "1 day still absent"]
    tab.click("1 day still absent")
    expect tab.texts(css("#owed .name")) == ["Bo"]

    ms_okafor.send(drawing(ms_okafor))
    tab.visit("/register")
    expect tab.count(css(".still-absent")) == 0
  })
}

test "on a phone, that count's link lands on the list, below the notes" {
  play(() => {
    ms_okafor = class_with_ann("PAAAA")
    for day in 8..20 { _ = excuse(ms_okafor, "Bo", dates(day, day)) }
    tab = ms_okafor.open_tab("/register")
    tab.resize(390, 800)
    tab.click("4 days still absent")
    expect 0.0 <= tab.bounding_box(css("#owed h2")).y < 700.0
  })
}

test "a pupil sees an ordinary excused square, and only the Rules page speaks of notes" {
  play(() => {
    ms_okafor = class_with_ann("PAA")
    _ = excuse(ms_okafor, "Ann", dates(1, 4, reason: "Influenza"))
    tab = as_pupil(ms_okafor, "Ann").open_tab("/week")
    expect tab.count(css(".days .square.excused")) == 3 and tab.count(css(".over-absence")) == 0
    expect not tab.screen().contains("note") and not tab.received_text().contains("Influenza")
    expect tab.is_visible("Coming on Friday keeps your chance at 33.3%")
    tab.click("Rules")
    expect tab.has_text(css("main"), "Once your teacher records an absence note")
  })
}

test "on a phone, a drawn week names its winner above the list, with no scrolling" {
  play(() => {
    name = "Wolfeschlegelsteinhausen Bergerdorff Jr."
    ms_okafor = friday_class([("Ann", "AAAAA"), (name, "PPPPP")])
    tab = ms_okafor.open_tab("/register")
    tab.resize(390, 800)
    expect tab.count(css("main .deck")) == 0
    ms_okafor.send(drawing(ms_okafor))
    tab.reload()
    expect tab.texts(css("main .deck")) == ["{name} won the draw."]
    (line, list) = (tab.bounding_box(css("main .deck")), tab.bounding_box(css("table")))
    expect 0.0 < line.y and line.y + line.height <= list.y < 800.0
    expect not tab.overflows_horizontally(css("html"))
  })
}

// ## Coming back from a pupil's page

fn come_back(tab: BrowserTab, is_by_link: Bool) {
  if is_by_link { tab.click("Back to the register") } else { tab.back() }
}

fn week_shown(tab: BrowserTab) -> Text { tab.texts(css("main .kicker")).join("") }

test "checking a pupil's page keeps her place, so a correction goes on the day that she left" {
  (is_by_link, is_substitute) = (each(true, false), each(false, true))
  play(() => {
    ms_okafor = friday_class([("Ann", "PAAPP"), ("Bo", "PPPPP")])
    skip_days(5)
    tab = (if is_substitute { invited("lee") } else { copy ms_okafor }).open_tab("/register")
    tab.click("Week before")
    tab.click(css("[role=tab]", showing: "Tue"))
    tab.click("Ann")
    come_back(tab, is_by_link)
    expect headline(tab) == "1 of 2 came on Tuesday"
      and week_shown(tab) == "Room 12 · Week of Mar 1, 2027"

    tab.click("Ann: Excused")
    expect all_marks(ms_okafor, week: first_week) == ["PEAPP", "PPPPP"].map(from_letters)
    expect tab.texts(css(".tickets")) == ["45", "60"]
    tab.click("Register")
    expect headline(tab) == "Who came on Wednesday?"
      and week_shown(tab) == "Room 12 · Week of Mar 8, 2027"
  })
}

test "a register that she comes back to on today still moves on overnight" {
  is_by_link = each(true, false)
  play(() => {
    tab = friday_class([("Ann", "PAAPP"), ("Bo", "PPPPP")]).open_tab("/winners")
    tab.click("Register")
    tab.click("Ann")
    come_back(tab, is_by_link)
    expect headline(tab) == "Everyone came on Friday"
    skip_days(3)
    expect becomes_true(10s, () => headline(tab) == "Who came on Monday?")
    expect week_shown(tab) == "Room 12 · Week of Mar 8, 2027"
  })
}

type Nights = Int where 1 <= it <= 3
type Browsing = week_after_and_before | week_after_and_this_week | reload | stay(Nights)
type Visit = List<Browsing> where it.size <= 2

type Move =
  | choose(Day)
  | week_before
  | week_after
  | register_link
  | stay(Nights)
  | check_pupil(Visit, is_by_link: Bool)

type Moves = List<Move> where it.size <= 6

// Where she should be. Days are counted from March 1, and weeks from its week. `follows_today` is
// false once she has picked a week by its arrows.
data Place { today: Int, week: Int, day: Day, follows_today: Bool }

fn Place.open(edit self, week: Int) {
  @week = week
  @day = Day.all[(@today - 7 * week).clamp(0, 4)]
}

// Opens Ann's page, looks around there, and comes back.
fn Place.check_pupil(edit self, tab: BrowserTab, visit: Visit, is_by_link: Bool) {
  tab.click("Ann")
  for browsing in visit {
    match browsing {
      :week_after_and_before | :week_after_and_this_week => if tab.is_visible("Week after") {
        tab.click("Week after")
        is_offered = browsing is :week_after_and_this_week and tab.is_visible("This week")
        tab.click(if is_offered { "This week" } else { "Week before" })
      }
      :reload => tab.reload()
      :stay(nights) => @stay(nights)
    }
  }

  while not tab.is_visible("Reading the table") { come_back(tab, is_by_link) }
  @follows_today = @week == @today / 7
}

// A session lasts for 30 days.
fn Place.stay(edit self, nights: Int) {
  skip_days(min(nights, 29 - @today))
  wait(10s)
  @today = min(@today + nights, 29)
}

test "the register is always on the week and day that she expects" (moves: Moves) {
  set_time_limit(5m)
  play(() => {
    ms_okafor = class_of(["Ann"])
    skip_days(10)
    tab = ms_okafor.open_tab("/register")
    var place = Place { today: 10, week: 1, day: :thursday, follows_today: true }
    for move in moves + [:check_pupil([], true)] {
      match move {
        :choose(day) => {
          tab.click(css("[role=tab]", showing: day.short))
          place.day = day
        }
        :week_before | :week_after => {
          week = place.week + if move is :week_after { 1 } else { -1 }
          if not 0 <= week <= place.today / 7 + 1 { continue }
          tab.click(if move is :week_after { "Week after" } else { "Week before" })
          place.open(week)
          place.follows_today = false
        }
        :register_link => {
          tab.click("Register")
          place.open(place.today / 7)
          place.follows_today = true
        }
        :stay(nights) => if place.today < 29 {
          place.stay(nights)
          place.open(if place.follows_today { place.today / 7 } else { place.week })
        }
        :check_pupil(visit, is_by_link) => place.check_pupil(tab, visit, is_by_link)
      }

      date = march(7 * place.week + Int(place.day) + 1)
      month = if date.month == 3 { "Mar" } else { "Apr" }
      expect tab.texts(css("[aria-selected=true] .date")) == ["{month} {date.day}"]
      expect headline(tab).contains(place.day.title)
    }
  })
}

test "her day lasts through Forward and a reload, and choosing one needs no network" {
  play(() => {
    tab = friday_class([("Ann", "PAAPP"), ("Bo", "PPPPP")]).open_tab("/register")
    tab.set_network(:offline)
    tab.click(css("[role=tab]", showing: "Tue"))
    expect headline(tab) == "1 of 2 came on Tuesday"
    tab.set_network(:ok)
    tab.click("Ann")
    tab.back()
    tab.forward()
    tab.back()
    tab.reload()
    expect headline(tab) == "1 of 2 came on Tuesday"
    tab.visit("/register?day=2026-03-03")
    expect headline(tab) == "Everyone came on Friday"
  })
}
