import tasks
import test_tabs { css }
import server/scenarios { becomes_true, kill, move_clock, start, stored_rows, wait }
import ../share/calendar { Day }
import ./helpers { KnownNumber, all_marks, as_pupil, class_of, close_week, drawing, first_week, friday_class, invited, listed, mark_week, remove_pupil, rename_pupil, result_of, skip_days, square }
import ./main { play }
import ./pupil_week
import ./pupils
import ./register
import ./standing { Odds }

with scenarios

test "the number that's pulled decides who wins, and everyone is told that name" {
  (number, name) = each((0, "Ann"), (59, "Ann"), (60, "Cy"), (71, "Cy"), (72, "Di"), (116, "Di"))
  with Random = KnownNumber { number, out_of: 117 } {
    play(() => {
      ms_okafor =
        friday_class([("Di", "PPAEP"), ("Cy", "PAAAA"), ("Bo", "AAAAA"), ("Ann", "EEEEE")])
      ms_okafor.send(drawing(ms_okafor))
      expect result_of(ms_okafor)?.ticket == number and result_of(ms_okafor)?.winner.name == name

      cy = as_pupil(ms_okafor, "Cy")
      verdict = cy.send(Server.pupil_week.mine(none)).standing.verdict
      expect verdict?.winner_name == name and verdict?.is_mine == (name == "Cy")

      // 12 of 117 tickets is 10.3%. Cy isn't given a classmate's odds.
      odds = if name == "Cy" { some(Odds { tickets: 12, chance: 103 }) } else { none }
      expect cy.send(Server.draws.winners())
        == [Win { week: first_week, name, is_mine: name == "Cy", odds }]
    })
  }
}

test "nothing that happens after a draw changes more of it than a name" {
  play(() => {
    ms_okafor = friday_class([("Ann", "AAAAA"), ("Bo", "PPAEP")])
    ms_okafor.send(drawing(ms_okafor))
    var drawn = result_of(ms_okafor) else panic("it wasn't drawn")
    expect drawn.winner.name == "Bo" and drawn.winner.tickets == 45

    mark_week(ms_okafor, [("Ann", "PPPPP"), ("Bo", "AAAAA")])
    ms_okafor.send(Server.register.set_closed(first_week, :monday, true))
    rename_pupil(ms_okafor, "Bo", "Cy")
    ms_okafor.send(drawing(ms_okafor))
    remove_pupil(ms_okafor, "Cy")
    kill()
    start([])
    ms_okafor.send(drawing(ms_okafor))
    drawn.winner.name = "Cy"
    drawn.entries[1].name = "Cy"
    expect result_of(ms_okafor) == drawn
  })
}

test "two adults who draw at once get the same result" {
  play(() => {
    ms_okafor = friday_class([("Ann", "PPPPP"), ("Bo", "EEEEE")])
    adults = [copy ms_okafor, invited("lee")]
    simulate(only: [], () => {
      results = tasks.map_index(2, i => {
        adults[i].send(drawing(adults[i]))
        result_of(adults[i])
      })

      expect results[0] is not none and results[0] == results[1]
    })
  })
}

test "a correction that races with the draw either stops it or misses it" {
  play(() => {
    ms_okafor = friday_class([("Ann", "PPPPP"), ("Bo", "EEEEP")])
    correction = Server.register.set_mark(square(ms_okafor, "Bo", :friday), :absent)
    at_once = [ms_okafor.new_call(drawing(ms_okafor)), invited("lee").new_call(correction)]
    simulate(only: [], () => {
      replies = tasks.map_index(2, i => at_once[i].send())
      drawn_with = result_of(ms_okafor)?.entries.map(entry => Int(entry.tickets))
      expect replies[1].status() == 200 and all_marks(ms_okafor)[1][4] is :absent
      if replies[0].status() == 200 {
        expect drawn_with == [60, 60]
      } else {
        expect replies[0].contains("The register has just changed.") and drawn_with is none
      }
    })
  })
}

test "a draw that was announced stands, even if the server crashes or its disk fails" {
  play(() => {
    ms_okafor = friday_class([("Ann", "PPPPP"), ("Bo", "PPPPP")])
    click = drawing(ms_okafor)
    was_unanswered = simulate(() => ms_okafor.send(click) fails _)
    saved = result_of(ms_okafor)
    expect saved is not none or was_unanswered
    ms_okafor.send(drawing(ms_okafor))
    expect result_of(ms_okafor) is not none and (saved is none or result_of(ms_okafor) == saved)
  })
}

test "a week isn't drawn early, with marks missing, or by a pupil" {
  play(() => {
    ms_okafor = class_of(["Ann"])
    skip_days(3)
    mark_week(ms_okafor, [("Ann", "P.PPE")])
    expect ms_okafor.send(drawing(ms_okafor)) fails e and e.message == "The draw opens on Friday."
    skip_days(1)
    expect ms_okafor.send(drawing(ms_okafor)) fails e
      and e.message.contains("register for Tuesday first")
    ms_okafor.send(Server.register.set_closed(first_week, :tuesday, true))
    expect as_pupil(ms_okafor, "Ann").send(drawing(ms_okafor)) fails e and e.kind is :forbidden
    expect result_of(ms_okafor) is none
  })
}

test "Friday, the weekend and Monday all begin at the school's midnight" {
  play(() => {
    ms_okafor = class_of(["Ann"], zone: "Asia/Tokyo")
    (ann, ann_id) = (as_pupil(ms_okafor, "Ann"), listed(ms_okafor, "Ann").id)
    mark_week(ms_okafor, [("Ann", "EEEEE")])
    move_clock(24h * 3 + 5h)  // It's 23:00 on Thursday at the school, and 14:00 in UTC.
    expect ms_okafor.send(drawing(ms_okafor)) fails e and e.message == "The draw opens on Friday."
    move_clock(1h)
    ms_okafor.send(drawing(ms_okafor))

    skip_days(1)
    ms_okafor.send(Server.pupils.add("Bo"))
    expect all_marks(ms_okafor).size == 1

    for (later, week) in [(47h, first_week), (1h, first_week + 1)] {
      move_clock(later)
      expect ms_okafor.send(Server.register.of_week(none)).sheet.week == week
      expect ann.send(Server.pupil_week.mine(none)).standing.week == week
      expect ms_okafor.send(Server.pupil_week.of_pupil(ann_id, none)).standing.week == week
    }
  })
}

test "a screen that's out of date can't draw" {
  play(() => {
    ms_okafor = friday_class([("Ann", "PPPPP"), ("Bo", "PPPPP")])
    stale = drawing(ms_okafor)
    invited("lee").send(Server.register.set_mark(square(ms_okafor, "Bo", :friday), :absent))
    expect ms_okafor.send(stale) fails e and e.message.contains("The register has just changed.")
    expect result_of(ms_okafor) is none
  })
}

test "a forgotten week is pointed out on Monday, and can still be drawn" {
  play(() => {
    ms_okafor = friday_class([("Ann", "PPPPP")])
    expect ms_okafor.send(Server.register.of_week(none)).forgotten_week is none
    skip_days(3)
    mark_week(ms_okafor, [("Ann", "A....")], week: first_week + 1)
    expect ms_okafor.send(Server.register.of_week(none)).forgotten_week == first_week
    ms_okafor.send(drawing(ms_okafor))
    expect result_of(ms_okafor)?.winner.tickets == 60
    expect ms_okafor.send(Server.register.of_week(none)).forgotten_week is none
  })
}

test "a week that's drawn weeks late leaves out a pupil who has since been removed" {
  play(() => {
    ms_okafor = friday_class([("Ann", "PPPPP"), ("Bo", "PAAAA")])
    skip_days(24)
    remove_pupil(ms_okafor, "Ann")
    ms_okafor.send(drawing(ms_okafor))
    expect result_of(ms_okafor)?.entries.map(entry => entry.name) == ["Bo"]
  })
}

test "a week that can't be drawn isn't pointed out, and nor is one before the last with marks" {
  play(() => {
    ms_okafor = friday_class([("Ann", "PPPPP")])
    skip_days(10)
    mark_week(ms_okafor, [("Ann", "AAAAA")], week: first_week + 1)
    expect ms_okafor.send(Server.register.of_week(none)).forgotten_week is none
    close_week(ms_okafor, first_week + 1)
    expect ms_okafor.send(Server.register.of_week(none)).forgotten_week is none
  })
}

// ## Through the page

test "the teacher draws in front of the class, once, whatever the network does" with test_tabs {
  play(() => {
    ms_okafor = friday_class([("Ann", "AAAAA"), ("Bo", "PPAEP")])
    tab = ms_okafor.open_tab("/register/draw/2027-03-01")
    tab.set_network(each(:ok, :lost_request(1), :lost_reply(1), :repeat(2s)))
    tab.click("Draw the winner")
    expect not tab.is_visible("The winner is")
    expect becomes_true(45s, () => tab.is_visible("The winner is"))
    expect tab.texts(css(".ticket")) == ["Bo"] and not tab.is_visible("Draw the winner")
    expect not tab.screen().contains("%") and not tab.screen().contains("45")
  })
}

test "the class's screen looks the same whatever the marks, and rolls every name" with test_tabs {
  play(() => {
    ms_okafor = friday_class([("Ann", "PPPPP"), ("Bo", "PPPPP")])
    tab = ms_okafor.open_tab("/register/draw/2027-03-01")
    with_full_marks = tab.screen()
    mark_week(ms_okafor, [("Ann", "AAAAA"), ("Bo", "PPAEP")])
    tab.reload()
    expect tab.screen() == with_full_marks

    tab.click("Draw the winner")
    expect becomes_true(5s, () => tab.has_text(css(".ticket"), "Ann"))
    expect becomes_true(10s, () => tab.is_visible("The winner is"))
    expect not tab.screen().contains("Ann")
  })
}

test "the register explains the draw, and keeps its figures after a correction" with test_tabs {
  play(() => {
    ms_okafor = friday_class([("Ann", "PPPPP"), ("Bo", "PAAA."), ("Cy", "AAAAA")])
    tab = ms_okafor.open_tab("/register")
    expect tab.is_visible("75 tickets in the hat") and not tab.is_visible("Go to the draw")
    expect tab.has_text(css(".draw-panel"), "Finish the register for Friday first")
    tab.click("Bo: Excused")
    expect tab.attribute(css(".hat span:first-child"), "style") == "width: 80%;"

    tab.click("Go to the draw")
    tab.click("Draw the winner")
    wait(10s)
    tab.click("Back to the register")
    outcome = result_of(ms_okafor) else panic("it wasn't drawn")
    (name, held) = if outcome.ticket < 60 {
      ("Ann", "60, for a chance of 80%")
    } else {
      ("Bo", "15, for a chance of 20%")
    }

    expect tab.is_visible("{name} won")
    expect tab.has_text(css(".draw-panel"), "Ticket {outcome.ticket + 1} of 75 was drawn on Mar 5")
    expect tab.has_text(css(".draw-panel"), "The winner held {held}.")

    pointer = 100.0 * (F64(outcome.ticket) + 0.5) / 75.0
    left = (tab.attribute(css(".hat i"), "style") else "").replace("left: ", "").replace("%;", "")
    expect ((left.to_float() else -1.0) - pointer).abs() < 0.01
    expect tab.count(css(".hat .winner:nth-child({if name == "Ann" { 1 } else { 2 }})")) == 1

    tab.click("Cy: Present")
    expect tab.texts(css(".tickets")) == ["60", "15", "0*"]
    expect tab.texts(css(".figure")) == ["80.0%", "20.0%", "0.0%"] and tab.is_visible("{name} won")
  })
}

test "a drawn week keeps its result on the register after all its pupils have left" with test_tabs {
  play(() => {
    ms_okafor = friday_class([("Ann", "PPPPP")])
    ms_okafor.send(drawing(ms_okafor))
    remove_pupil(ms_okafor, "Ann")
    tab = ms_okafor.open_tab("/winners")
    tab.click(css(".stubs a"))
    expect tab.is_visible("Ann won") and tab.has_text(css(".draw-panel"), "The winner held 60")
  })
}

test "every mix of later changes leaves the register's account of a draw as it was" with test_tabs {
  set_time_limit(5m)
  (leavers, closed_days) = (each(0..=2), each(0, 1, 5))
  (is_corrected, has_joiner) = (each(false, true), each(false, true))
  play(() => {
    ms_okafor = friday_class([("Ann", "PPPPP"), ("Bo", "PAEPP")])
    ms_okafor.send(drawing(ms_okafor))
    at_the_draw = ms_okafor.open_tab("/register").texts(css(".draw-panel"))
    if is_corrected { mark_week(ms_okafor, [("Ann", "AAAAA"), ("Bo", "AAAAA")]) }
    for name in ["Ann", "Bo"][..leavers] { remove_pupil(ms_okafor, name) }

    for day in Day.all[..closed_days] {
      ms_okafor.send(Server.register.set_closed(first_week, day, true))
    }

    if has_joiner { ms_okafor.send(Server.pupils.add("Cy")) }
    expect at_the_draw.size == 1
    expect ms_okafor.open_tab("/register").texts(css(".draw-panel")) == at_the_draw
  })
}

test "a week whose register was never finished is pointed out too" with test_tabs {
  play(() => {
    ms_okafor = friday_class([("Ann", "PPPP.")])
    skip_days(3)
    tab = ms_okafor.open_tab("/register")
    expect tab.has_text(css(".alert"), "The week of Mar 1 hasn't been drawn.")
    tab.click("Open that week")
    tab.click("No school")
    expect tab.is_visible("Go to the draw")
  })
}

// An excuse that's taken back leaves a row of blanks, as it did in earlier releases.
test "a week whose marks were all taken back isn't pointed out, and hides no other" with test_tabs {
  (presses, is_drawn, named) =
    each<(Int, Bool, Text?)>((2, false, "Mar 1"), (2, true, none), (1, false, "Mar 8"))
  play(() => {
    ms_okafor = friday_class([("Ann", "PAAPP"), ("Bo", "PPPPP")])
    if is_drawn { ms_okafor.send(drawing(ms_okafor)) }
    tab = ms_okafor.open_tab("/register")
    tab.click("Week after")
    for _ in 0..presses {
      tab.click("Ann: Excused")
      wait(1s)
    }

    expect stored_rows("marks").size == 3
    skip_days(10)
    tab.click("Register")
    expect tab.texts(css(".alert")).first()
      == named.map(monday => "The week of {monday} hasn't been drawn. Open that week")
  })
}
