// A pupil's week, through the page. Every figure here was worked out by hand.
import test_tabs { css }
import server/scenarios { TestClient, becomes_true }
import ../share/calendar { Day }
import ../share/weight { Marks }
import ./helpers {
  as_pupil, class_of, class_with_ann, close_week, dates, drawing, excuse, first_week, friday_class,
  headline, listed, mark_week, skip_days, square,
}
import ./main { play }
import ./pupil_week
import ./pupils
import ./register

with scenarios, test_tabs

// It's Wednesday. Maya has 30 tickets, and the others have 60, 60 and 40.
fn wednesday_class() -> TestClient {
  ms_okafor = class_of(["Maya", "Quentin", "Ximena", "Yusuf"])
  skip_days(2)
  mark_week(ms_okafor, [
    ("Maya", "PAE.."), ("Quentin", "PPP.."), ("Ximena", "EEEEE"), ("Yusuf", "APP.."),
  ])
  ms_okafor
}

test "a pupil's page has their chance, and an annotation on each of five days" {
  play(() => {
    ms_okafor = wednesday_class()
    ms_okafor.send(Server.register.set_closed(first_week, :friday, true))
    tab = as_pupil(ms_okafor, "Maya").open_tab("/")
    expect headline(tab) == "Your chance in Friday's draw is 15.8%"
    expect tab.is_visible(
      "You came on 1 of the 2 days you could have come. That gives you about 1 chance in 6."
    )
    expect tab.texts(css(".annotation")) == [
      "Present. That makes 1 of 1 day, so you stay at 60 tickets.",
      "Absent. That makes 1 of 2 days, so you drop to 30 tickets.",
      "Excused. It costs nothing, so you stay at 30 tickets.",
      "Still to come.",
      "No school. It counts for nobody.",
    ]
    expect tab.count(css("li:nth-child(2) .square.absent")) == 1
    expect tab.texts(css(".today .date")) == ["Wednesday Today"]
    expect tab.count(css(".held-tickets .held")) == 30 and tab.count(css(".hundred .held")) == 16
    expect tab.is_visible(
      "Your share of days is 1 out of 2, and the same share of 60 tickets is 30."
    )
  })
}

test "a small chance is also given as one in so many, and a large one isn't" {
  (name, deck) = each(
    ("Ann", "You came on 3 of the 5 days you could have come."),
    ("Cy", "You came on 1 of the 5 days you could have come. That gives you about 1 chance in 9."),
  )
  play(() => {
    ms_okafor = friday_class([("Ann", "PAAPP"), ("Bo", "PPPPP"), ("Cy", "PAAAA")])
    tab = as_pupil(ms_okafor, name).open_tab("/week")
    expect tab.texts(css(".deck")) == [deck]
    expect tab.screen().contains("1 chance in") == (name == "Cy")
  })
}

test "the chart shows what tomorrow could do, with bars to scale" {
  play(() => {
    tab = as_pupil(wednesday_class(), "Maya").open_tab("/week")
    expect tab.is_visible("Coming tomorrow lifts your chance to 20%")
    expect tab.texts(css(".outcome")) == [
      "If you come: 20% with 40 tickets",
      "If you're excused: 15.8% with 30 tickets",
      "If you're absent: 11.1% with 20 tickets",
    ]
    widths = [".bar.present", ".bar.excused", ".bar.absent", ".now"].map(
      it => tab.attribute(css(it), "style") else ""
    )
    expect widths == ["width: 100%;", "width: 79%;", "width: 55.5%;", "width: 79%;"]
  })
}

test "a pupil sees an ordinary excused square, and only the Rules page speaks of notes" {
  play(() => {
    ms_okafor = class_with_ann("PAA")
    _ = excuse(ms_okafor, "Ann", dates(1, 4, reason: "Influenza"))
    tab = as_pupil(ms_okafor, "Ann").open_tab("/week")
    expect tab.count(css(".days .square.excused")) == 3 and tab.count(css(".over-absence")) == 0
    expect not tab.screen().contains("note") and not tab.received_text().contains("Influenza")
    expect tab.is_visible("Coming on Friday keeps your chance at 33.3%")
    tab.click("Rules")
    expect tab.has_text(css("main"), "Once your teacher records an absence note")
  })
}

test "a pupil who is excused all week is told that they have full weight" {
  play(() => {
    tab = as_pupil(wednesday_class(), "Ximena").open_tab("/week")
    expect headline(tab) == "Your chance in Friday's draw is 31.6%"
    expect tab.is_visible("You hold 60 of 60 tickets") and tab.is_visible("Monday starts fresh")
  })
}

test "a pupil's page follows the register, and is never sent a classmate's name or id" {
  play(() => {
    ms_okafor = wednesday_class()
    tab = as_pupil(ms_okafor, "Maya").open_tab("/week")
    mark_week(ms_okafor, [("Maya", "..P..")])
    expect becomes_true(10s, () => headline(tab) == "Your chance in Friday's draw is 20%")
    expect tab.is_visible("Present. That makes 2 of 3 days, so you rise to 40 tickets.")

    tab.visit("/register")
    expect headline(tab) == "You don't have permission to do that."
    for name in ["Quentin", "Ximena", "Yusuf"] {
      expect not tab.received_text().contains(name)
      expect not tab.received_text().contains(listed(ms_okafor, name).id)
    }
  })
}

test "a chance follows a classmate's mark, and the Rules page says so" {
  (letters, chance) = each(("E....", "4.5%"), ("A....", "4.8%"))
  play(() => {
    ms_okafor = class_of(["Ann", "Bo"])
    for n in 0..20 { ms_okafor.send(Server.pupils.add("Pupil {n}")) }
    mark_week(ms_okafor, [("Bo", letters)])
    ms_okafor.send(Server.register.mark_rest_present(first_week, :monday))
    tab = as_pupil(ms_okafor, "Ann").open_tab("/week")
    expect headline(tab) == "Your chance in Friday's draw is {chance}"

    tab.click("Rules")
    expect tab.is_visible("Your week is yours")
    expect tab.is_visible(
      "Only you and your teachers are shown your marks and your chance. The class is told just the winner's name. Everyone shares one hat, so your chance moves when a classmate's tickets do, and someone watching closely could work out a mark from that."
    )
  })
}

test "a day that's corrected to excused counts as if it had been excused from the start" {
  (correction, tickets) = each((".....", 30), (".E...", 60), ("E....", 0))
  play(() => {
    ms_okafor = class_of(["Ann"])
    skip_days(1)
    mark_week(ms_okafor, [("Ann", "PA..."), ("Ann", correction)])
    tab = as_pupil(ms_okafor, "Ann").open_tab("/week")
    expect tab.is_visible("You hold {tickets} of 60 tickets")
  })
}

test "pupils see the winner as it's drawn, and a correction doesn't change their odds" {
  play(() => {
    ms_okafor = friday_class([("Ann", "PPAPP"), ("Bo", "AAAAA")])
    (ann, bo) =
      (as_pupil(ms_okafor, "Ann").open_tab("/week"), as_pupil(ms_okafor, "Bo").open_tab("/week"))
    ms_okafor.send(drawing(ms_okafor))
    mark_week(ms_okafor, [("Bo", "EEEEE")])
    expect becomes_true(
      10s,
      () => bo.has_text(css("main"), "Your marks were corrected after the draw."),
    )
    expect headline(bo) == "Ann won the draw" and headline(ann) == "You won the draw!"
    expect bo.is_visible("You had 0 tickets in the hat, for a chance of 0%.")
    expect ann.is_visible("You had 48 tickets in the hat, for a chance of 100%.")
  })
}

test "after the draw, the squares' annotations give no tickets that weren't in the hat" {
  play(() => {
    ms_okafor = friday_class([("Ann", "PPPPP"), ("Bo", "AAAAA")])
    ms_okafor.send(drawing(ms_okafor))
    ms_okafor.send(Server.pupils.add("Cy"))
    mark_week(ms_okafor, [("Bo", "EP..."), ("Cy", "....P")])
    bo = as_pupil(ms_okafor, "Bo").open_tab("/week")
    expect bo.is_visible("You held 0 of 60 tickets")
    expect bo.texts(css(".annotation"))[..3] == [
      "Excused. It costs nothing.",
      "Present. That makes 1 of 1 day.",
      "Absent. That makes 1 of 2 days.",
    ]

    cy = as_pupil(ms_okafor, "Cy").open_tab("/week")
    expect cy.texts(css(".annotation"))[3..] == ["Not marked.", "Present. That makes 1 of 1 day."]
  })
}

type Timing = before_the_draw | corrected_after_it | joined_after_it

// The last count of tickets in these texts.
fn last_count(texts: [Text]) -> Int? {
  sentence = try texts.last_where(text => text.contains(" tickets"))
  sentence.words().list().filter_map(word => word.to_int()).last()
}

test "the annotations end on the tickets that count, whatever the marks" (
  timing: Timing,
  marks: Marks,
) {
  set_time_limit(5m)
  play(() => {
    ms_okafor = friday_class([("Ann", "PPPPP"), ("Bo", "PPAPP")])
    if timing is not :before_the_draw { ms_okafor.send(drawing(ms_okafor)) }
    ms_okafor.send(Server.pupils.add("Cy"))
    name = if timing is :joined_after_it { "Cy" } else { "Bo" }
    for day in Day.all {
      ms_okafor.send(Server.register.set_mark(square(ms_okafor, name, day), marks[Int(day)]))
    }

    pupil = as_pupil(ms_okafor, name)
    held = pupil.send(Server.pupil_week.mine(none)).standing.odds.map(odds => Int(odds.tickets))
    annotations = pupil.open_tab("/week").texts(css(".annotation"))
    expect last_count(annotations) is none or last_count(annotations) == held

    // They're only left out if the marks no longer explain the tickets, or there are no marks.
    expect (last_count(annotations) is not none)
      == (held == weight.tickets(marks) and marks != weight.no_marks)
    expect annotations.any(it => it.contains("It counts once"))
      == (timing is :before_the_draw and marks.has(:unmarked))
  })
}

test "the teacher can open a pupil's page from the register" {
  play(() => {
    tab = wednesday_class().open_tab("/register")
    tab.click("Yusuf")
    expect headline(tab) == "Your chance in Friday's draw is 21.1%"
    tab.click("Week after")
    expect headline(tab) == "Your chance in Friday's draw is 25%"
    expect tab.is_visible("Coming on Monday keeps your chance at 25%")
  })
}

test "on Friday morning, a pupil with no tickets sees what coming today would do" {
  play(() => {
    ms_okafor = friday_class([("Ann", "AAAA."), ("Bo", "PPPP."), ("Cy", "PPAE.")])
    tab = as_pupil(ms_okafor, "Ann").open_tab("/week")
    expect headline(tab) == "Your chance in Friday's draw is 0%"
    expect tab.has_text(css(".deck"), "One day in school puts you back in the hat.")
    expect tab.is_visible("Coming today lifts your chance to 10.7%")
    expect tab.is_visible("Not marked. It counts once the register is taken.")
    expect tab.count(css(".held")) == 0

    // 12 of 112 tickets is 1 in 9.3, and 15 of 115 is 1 in 7.7.
    mark_week(ms_okafor, [("Ann", "....P")])
    expect becomes_true(10s, () => tab.has_text(css(".deck"), "about 1 chance in 9."))
    mark_week(ms_okafor, [("Ann", "E....")])
    expect becomes_true(10s, () => tab.has_text(css(".deck"), "about 1 chance in 8."))
  })
}

test "a week with no school offers no chance, until a day is reopened" {
  play(() => {
    ms_okafor = class_of(["Ann", "Bo", "Cy", "Di"])
    close_week(ms_okafor, first_week)
    tab = as_pupil(ms_okafor, "Ann").open_tab("/week")
    expect headline(tab) == "No school, so no draw this week"
    expect not tab.screen().contains("%") and not tab.screen().contains("chance")
    expect tab.texts(css("h2")) == ["Monday starts fresh"]

    ms_okafor.send(Server.register.set_closed(first_week, :friday, false))
    expect becomes_true(10s, () => headline(tab) == "Your chance in Friday's draw is 25%")
  })
}

// These marks give the longest sentences under the headline and under the squares.
test "at 1280 by 800, the headline, the squares and the chart's three bars are all in view" {
  set_time_limit(2m)
  (letters, is_preview) = (each("PAE..", "EEE..", "AAA..", "PP..."), each(false, true))
  play(() => {
    ms_okafor = wednesday_class()
    name = "Maximiliana Wolfeschlegelsteinhausen Jr."
    ms_okafor.send(Server.pupils.add(name))
    mark_week(ms_okafor, [(name, letters)])
    tab = if is_preview {
      ms_okafor.open_tab("/register/pupils/{listed(ms_okafor, name).id}")
    } else {
      as_pupil(ms_okafor, name).open_tab("/week")
    }

    tab.resize(1280, 800)
    boxes = tab.bounding_boxes(css("h1, .days .square, .forecast .bar"))
    expect boxes.size == 9 and boxes.all(box => 0.0 <= box.y and box.y + box.height <= 800.0)
  })
}
