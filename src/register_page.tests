// The register, through the page.
import test_tabs { css, role }
import server/scenarios { becomes_true, stored_rows, wait }
import ../share/calendar { Day }
import ../share/weight { from_letters }
import ./helpers {
  all_marks, class_of, class_with_ann, close_week, dates, drawing, excuse, first_week, friday_class,
  headline, invited, mark_week, remove_pupil, result_of, skip_days, week_shown,
}
import ./main { play }
import ./pupils
import ./register

with scenarios, test_tabs

test "the teacher marks the exceptions, and then everyone else" {
  play(() => {
    ms_okafor = class_of(["Ann", "Bo", "Cy", "Di"])
    tab = ms_okafor.open_tab("/")
    expect headline(tab) == "Who came on Monday?"
    tab.click("Bo: Absent")
    tab.click("Cy: Excused")
    expect headline(tab) == "2 left to mark for Monday"
    tab.click("Mark the other 2 present")
    expect headline(tab) == "2 of 4 came on Monday"
    expect all_marks(ms_okafor) == ["P....", "A....", "E....", "P...."].map(from_letters)
  })
}

test "the table and the tabs show the week's figures" {
  play(() => {
    ms_okafor = class_of(["Ann", "Bo", "Cy", "Di"])
    skip_days(3)
    mark_week(ms_okafor, [("Ann", "PPPP."), ("Bo", "PAEP."), ("Cy", "EEEEE"), ("Di", "AAE..")])
    tab = ms_okafor.open_tab("/register")
    expect tab.texts(css(".tickets")) == ["60", "40", "60", "0"]
    expect tab.texts(css(".figure")) == ["37.5%", "25.0%", "37.5%", "0.0%"]
    expect tab.texts(css(".tally")) == ["2 came", "1 came", "1 came", "1 to mark", "3 to mark"]
    expect tab.is_visible(
      role(:img, "Mon Present, Tue Absent, Wed Excused, Thu Present, Fri Not marked")
    )

    monday_bar = ["present", "excused", "absent"].map(mark => {
      tab.attribute(css("[role=tab]:first-child .split-bar .{mark}"), "style") else ""
    })

    expect monday_bar == ["width: 50%;", "width: 25%;", "width: 25%;"]
    expect tab.attribute(css("tr:first-child .track span"), "style") == "width: 100%;"
    expect tab.attribute(css("tr:last-child .track span"), "style") == "width: 0%;"

    tab.click(css("[role=tab]", showing: "Tue"))
    tab.click("No school")
    expect headline(tab) == "No school on Tuesday" and tab.is_disabled("Bo: Present")
    expect tab.texts(css(".tickets")) == ["60", "60", "60", "0"]
  })
}

test "the heading Tickets sorts the rows, and a second press reverses them" {
  play(() => {
    tab = friday_class([("Ann", "PAAPP"), ("Bo", "PPPPP"), ("Cy", "PAAAA")]).open_tab("/register")
    tab.click("Tickets")
    expect tab.texts(css("td :is(.name, .tickets, .figure)"))
      == ["Cy", "12", "11.1%", "Ann", "36", "33.3%", "Bo", "60", "55.6%"]
    tab.click("Tickets")
    expect tab.texts(css("td .name")) == ["Bo", "Ann", "Cy"]
  })
}

test "a day that hasn't come can be excused, and the excuse taken back" {
  play(() => {
    ms_okafor = class_of(["Ann"])
    tab = ms_okafor.open_tab("/register")
    tab.click("Week after")
    expect tab.is_disabled("Ann: Present") and tab.is_disabled("Ann: Absent")
    tab.click("Ann: Excused")
    expect all_marks(ms_okafor, week: first_week + 1) == [from_letters("E....")]
    wait(1s)
    tab.click("Ann: Excused")
    expect all_marks(ms_okafor, week: first_week + 1) == [from_letters(".....")]
  })
}

test "a mark shows at once, and goes back if it can't be saved" {
  play(() => {
    tab = class_of(["Ann"]).open_tab("/register")
    tab.set_network(:offline)
    tab.click("Ann: Absent")
    expect tab.attribute("Ann: Absent", "aria-pressed") == "true"
    wait(1m)
    expect tab.attribute("Ann: Absent", "aria-pressed") == "false"
  })
}

test "a substitute takes the register, and isn't offered the class list" {
  play(() => {
    ms_okafor = class_of(["Ann", "Bo"])
    (hers, lees) = (ms_okafor.open_tab("/"), invited("lee").open_tab("/"))
    expect lees.texts(css(".masthead nav a")) == ["Register", "Absences", "Winners", "Rules"]
    lees.click("Mark everyone present")
    expect becomes_true(10s, () => headline(hers) == "Everyone came on Monday")
    lees.visit("/class")
    expect headline(lees) == "Only a teacher can do that."
  })
}

test "a week from before the class began has an empty register" {
  play(() => {
    tab = class_of(["Ann"]).open_tab("/register?week=1901-01-01")
    expect headline(tab) == "Nobody is on this week's register"
    tab.visit("/register?week=9999-12-31")
    expect headline(tab) == "That week is too far ahead."
  })
}

test "the register shows which days a note excuses, and the marks underneath" {
  play(() => {
    ms_okafor = class_with_ann("PAA")
    mark_week(ms_okafor, [("Bo", "...E.")])
    _ = excuse(ms_okafor, "Ann", dates(1, 4))
    tab = ms_okafor.open_tab("/register")
    over_absence = "Marked absent, but excused by a note"
    expect tab.is_visible(
      role(
        :img,
        "Mon Present, Tue {over_absence}, Wed {over_absence}, Thu Excused by a note, Fri Not marked",
      )
    )
    expect tab.is_visible(
      role(:img, "Mon Present, Tue Present, Wed Present, Thu Excused, Fri Not marked")
    )
    expect tab.count(css("td .over-absence")) == 2
    expect tab.texts(css(".legend li"))[4..] == ["Excused by a note", over_absence]
    expect tab.texts(css(".tickets")) == ["60", "60", "60"]
    expect tab.texts(css(".tally")) == ["3 came", "2 came", "2 came", "1 to mark", "3 to mark"]

    tab.resize(390, 800)
    expect tab.texts(css("tr:first-child .by-note")) == ["Excused by a note"]
    expect tab.attribute("Ann: Absent", "aria-pressed") == "true"
    tab.click("Ann: Present")
    expect tab.count(css(".by-note")) == 0 and headline(tab) == "Everyone came on Wednesday"
  })
}

test "a day ahead that a note excuses can also be excused by hand, and that taken back" {
  play(() => {
    ms_okafor = class_of(["Ann"])
    _ = excuse(ms_okafor, "Ann", dates(8, 8))
    tab = ms_okafor.open_tab("/register?week=2027-03-08")
    expect tab.attribute("Ann: Excused", "aria-pressed") == "false"
      and tab.count(css(".by-note")) == 1
    tab.click("Ann: Excused")
    wait(1s)
    expect tab.attribute("Ann: Excused", "aria-pressed") == "true"
      and tab.count(css(".by-note")) == 0
    tab.click("Ann: Excused")
    expect tab.count(css(".by-note")) == 1
  })
}

test "an undrawn week counts its own absent days beside the way to the draw" {
  play(() => {
    ms_okafor = class_with_ann("PAA")
    tab = ms_okafor.open_tab("/register")
    expect tab.texts(css(".draw-panel a")) == ["2 days still absent"]
    tab.click("Week after")
    expect tab.count(css(".still-absent")) == 0

    skip_days(2)
    mark_week(ms_okafor, [("Ann", "...AP"), ("Bo", "...PA"), ("Cy", "...PP")])
    _ = excuse(ms_okafor, "Ann", dates(2, 4))
    tab.visit("/register")
    expect tab.texts(css(".actions a")) == ["Go to the draw", "1 day still absent"]
    tab.click("1 day still absent")
    expect tab.texts(css("#owed .name")) == ["Bo"]

    ms_okafor.send(drawing(ms_okafor))
    tab.visit("/register")
    expect tab.count(css(".still-absent")) == 0
  })
}

test "on a phone, that count's link lands on the list, below the notes" {
  play(() => {
    ms_okafor = class_with_ann("PAAAA")
    for day in 8..20 { _ = excuse(ms_okafor, "Bo", dates(day, day)) }
    tab = ms_okafor.open_tab("/register")
    tab.resize(390, 800)
    tab.click("4 days still absent")
    expect 0.0 <= tab.bounding_box(css("#owed h2")).y < 700.0
  })
}

// ## A drawn week

test "the register explains the draw, and keeps its figures after a correction" {
  play(() => {
    ms_okafor = friday_class([("Ann", "PPPPP"), ("Bo", "PAAA."), ("Cy", "AAAAA")])
    tab = ms_okafor.open_tab("/register")
    expect tab.is_visible("75 tickets in the hat") and not tab.is_visible("Go to the draw")
    expect tab.has_text(css(".draw-panel"), "Finish the register for Friday first")
    tab.click("Bo: Excused")
    expect tab.attribute(css(".hat span:first-child"), "style") == "width: 80%;"

    tab.click("Go to the draw")
    tab.click("Draw the winner")
    wait(10s)
    tab.click("Back to the register")
    outcome = result_of(ms_okafor) else panic("it wasn't drawn")
    (name, held) = if outcome.ticket < 60 {
      ("Ann", "60, for a chance of 80%")
    } else {
      ("Bo", "15, for a chance of 20%")
    }

    expect tab.is_visible("{name} won")
    expect tab.has_text(css(".draw-panel"), "Ticket {outcome.ticket + 1} of 75 was drawn on Mar 5")
    expect tab.has_text(css(".draw-panel"), "The winner held {held}.")

    pointer = 100.0 * (F64(outcome.ticket) + 0.5) / 75.0
    left = (tab.attribute(css(".hat i"), "style") else "").replace("left: ", "").replace("%;", "")
    expect ((left.to_float() else -1.0) - pointer).abs() < 0.01
    expect tab.count(css(".hat .winner:nth-child({if name == "Ann" { 1 } else { 2 }})")) == 1

    tab.click("Cy: Present")
    expect tab.texts(css(".tickets")) == ["60", "15", "0*"]
    expect tab.texts(css(".figure")) == ["80.0%", "20.0%", "0.0%"] and tab.is_visible("{name} won")
  })
}

test "a pupil who joined after the draw has no tickets or chance, however the rows are sorted" {
  (heading, first, second) = each(
    ("Tickets", "Bo Cy Al", "Cy Bo Al"),
    ("Chance", "Bo Cy Al", "Cy Bo Al"),
    ("Pupil", "Al Bo Cy", "Cy Bo Al"),
  )
  play(() => {
    ms_okafor = friday_class([("Bo", "PAAPP"), ("Cy", "PPPPP")])
    ms_okafor.send(drawing(ms_okafor))
    ms_okafor.send(Server.pupils.add("Al"))
    tab = ms_okafor.open_tab("/register")
    expect tab.texts(css(".tickets")) == ["–", "36", "60"]
    expect tab.texts(css(".figure")) == ["37.5%", "62.5%"]
    for order in [first, second] {
      tab.click(heading)
      expect tab.texts(css("td .name")).join(" ") == order
    }
  })
}

test "a drawn week keeps its result on the register after all its pupils have left" {
  play(() => {
    ms_okafor = friday_class([("Ann", "PPPPP")])
    ms_okafor.send(drawing(ms_okafor))
    remove_pupil(ms_okafor, "Ann")
    tab = ms_okafor.open_tab("/winners")
    tab.click(css(".stubs a"))
    expect tab.is_visible("Ann won") and tab.has_text(css(".draw-panel"), "The winner held 60")
  })
}

test "every mix of later changes leaves the register's account of a draw as it was" {
  set_time_limit(5m)
  (leavers, closed_days) = (each(0..=2), each(0, 1, 5))
  (is_corrected, has_joiner) = (each(false, true), each(false, true))
  play(() => {
    ms_okafor = friday_class([("Ann", "PPPPP"), ("Bo", "PAEPP")])
    ms_okafor.send(drawing(ms_okafor))
    at_the_draw = ms_okafor.open_tab("/register").texts(css(".draw-panel"))
    if is_corrected { mark_week(ms_okafor, [("Ann", "AAAAA"), ("Bo", "AAAAA")]) }
    for name in ["Ann", "Bo"][..leavers] { remove_pupil(ms_okafor, name) }

    for day in Day.all[..closed_days] {
      ms_okafor.send(Server.register.set_closed(first_week, day, true))
    }

    if has_joiner { ms_okafor.send(Server.pupils.add("Cy")) }
    expect at_the_draw.size == 1
    expect ms_okafor.open_tab("/register").texts(css(".draw-panel")) == at_the_draw
  })
}

test "on a phone, a drawn week names its winner above the list, with no scrolling" {
  play(() => {
    name = "Wolfeschlegelsteinhausen Bergerdorff Jr."
    ms_okafor = friday_class([("Ann", "AAAAA"), (name, "PPPPP")])
    tab = ms_okafor.open_tab("/register")
    tab.resize(390, 800)
    expect tab.count(css("main .deck")) == 0
    ms_okafor.send(drawing(ms_okafor))
    tab.reload()
    expect tab.texts(css("main .deck")) == ["{name} won the draw."]
    (line, list) = (tab.bounding_box(css("main .deck")), tab.bounding_box(css("table")))
    expect 0.0 < line.y and line.y + line.height <= list.y < 800.0
    expect not tab.overflows_horizontally(css("html"))
  })
}

// ## The reminder of a forgotten week

test "a week whose register was never finished is pointed out" {
  play(() => {
    ms_okafor = friday_class([("Ann", "PPPP.")])
    skip_days(3)
    tab = ms_okafor.open_tab("/register")
    expect tab.has_text(css(".alert"), "The week of Mar 1 hasn't been drawn.")
    tab.click("Open that week")
    tab.click("No school")
    expect tab.is_visible("Go to the draw")
  })
}

// An excuse that's taken back leaves a row of blanks, as it did in earlier releases.
test "a week whose marks were all taken back isn't pointed out, and hides no other" {
  (presses, is_drawn, named) =
    each<(Int, Bool, Text?)>((2, false, "Mar 1"), (2, true, none), (1, false, "Mar 8"))
  play(() => {
    ms_okafor = friday_class([("Ann", "PAAPP"), ("Bo", "PPPPP")])
    if is_drawn { ms_okafor.send(drawing(ms_okafor)) }
    tab = ms_okafor.open_tab("/register")
    tab.click("Week after")
    for _ in 0..presses {
      tab.click("Ann: Excused")
      wait(1s)
    }

    expect stored_rows("marks").size == 3
    skip_days(10)
    tab.click("Register")
    expect tab.texts(css(".alert")).first()
      == named.map(monday => "The week of {monday} hasn't been drawn. Open that week")
  })
}

// README.md gives this limit.
test "an excuse in a week with no school hides a forgotten week, which can still be drawn" {
  play(() => {
    ms_okafor = friday_class([("Ann", "PAAPP"), ("Bo", "PPPPP")])
    mark_week(ms_okafor, [("Ann", "E....")], week: first_week + 1)
    close_week(ms_okafor, first_week + 1)
    skip_days(10)
    tab = ms_okafor.open_tab("/register")
    expect headline(tab) == "Who came on Monday?" and tab.count(css(".alert")) == 0

    tab.click("Week before")
    tab.click("Week before")
    tab.click("Go to the draw")
    tab.click("Draw the winner")
    wait(10s)
    winner = result_of(ms_okafor)?.winner.name else panic("it wasn't drawn")
    expect tab.is_visible("The winner is") and tab.texts(css(".ticket")) == [winner]
    tab.click("Back to the register")
    expect headline(tab) == "Everyone came on Friday"
      and week_shown(tab) == "Room 12 · Week of Mar 1, 2027"
  })
}
