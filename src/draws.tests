import tasks
import server/scenarios { kill, move_clock, start }
import ../share/hat { Odds }
import ./helpers {
  KnownNumber, all_marks, as_pupil, class_of, drawing, first_week, friday_class, invited, listed,
  mark_week, remove_pupil, rename_pupil, result_of, skip_days, square,
}
import ./main { play }
import ./pupil_week
import ./pupils
import ./register

with scenarios

test "the number that's pulled decides who wins, and everyone is told that name" {
  (number, name) = each((0, "Ann"), (59, "Ann"), (60, "Cy"), (71, "Cy"), (72, "Di"), (116, "Di"))
  with Random = KnownNumber { number, out_of: 117 } {
    play(() => {
      ms_okafor =
        friday_class([("Di", "PPAEP"), ("Cy", "PAAAA"), ("Bo", "AAAAA"), ("Ann", "EEEEE")])
      ms_okafor.send(drawing(ms_okafor))
      expect result_of(ms_okafor)?.ticket == number and result_of(ms_okafor)?.winner.name == name

      cy = as_pupil(ms_okafor, "Cy")
      verdict = cy.send(Server.pupil_week.mine(none)).standing.verdict
      expect verdict?.winner_name == name and verdict?.is_mine == (name == "Cy")

      // 12 of 117 tickets is 10.3%. Cy isn't given a classmate's odds.
      odds = if name == "Cy" { some(Odds { tickets: 12, chance: 103 }) } else { none }
      expect cy.send(Server.draws.winners())
        == [Win { week: first_week, name, is_mine: name == "Cy", odds }]
    })
  }
}

test "nothing that happens after a draw changes more of it than a name" {
  play(() => {
    ms_okafor = friday_class([("Ann", "AAAAA"), ("Bo", "PPAEP")])
    ms_okafor.send(drawing(ms_okafor))
    var drawn = result_of(ms_okafor) else panic("it wasn't drawn")
    expect drawn.winner.name == "Bo" and drawn.winner.tickets == 45

    mark_week(ms_okafor, [("Ann", "PPPPP"), ("Bo", "AAAAA")])
    ms_okafor.send(Server.register.set_closed(first_week, :monday, true))
    rename_pupil(ms_okafor, "Bo", "Cy")
    ms_okafor.send(drawing(ms_okafor))
    remove_pupil(ms_okafor, "Cy")
    kill()
    start([])
    ms_okafor.send(drawing(ms_okafor))
    drawn.winner.name = "Cy"
    drawn.entries[1].name = "Cy"
    expect result_of(ms_okafor) == drawn
  })
}

test "two adults who draw at once get the same result" {
  play(() => {
    ms_okafor = friday_class([("Ann", "PPPPP"), ("Bo", "EEEEE")])
    adults = [copy ms_okafor, invited("lee")]
    simulate(only: [], () => {
      results = tasks.map_index(2, i => {
        adults[i].send(drawing(adults[i]))
        result_of(adults[i])
      })

      expect results[0] is not none and results[0] == results[1]
    })
  })
}

test "a correction that races with the draw either stops it or misses it" {
  play(() => {
    ms_okafor = friday_class([("Ann", "PPPPP"), ("Bo", "EEEEP")])
    correction = Server.register.set_mark(square(ms_okafor, "Bo", :friday), :absent)
    at_once = [ms_okafor.new_call(drawing(ms_okafor)), invited("lee").new_call(correction)]
    simulate(only: [], () => {
      replies = tasks.map_index(2, i => at_once[i].send())
      drawn_with = result_of(ms_okafor)?.entries.map(entry => Int(entry.tickets))
      expect replies[1].status() == 200 and all_marks(ms_okafor)[1][4] is :absent
      if replies[0].status() == 200 {
        expect drawn_with == [60, 60]
      } else {
        expect replies[0].contains("The register has just changed.") and drawn_with is none
      }
    })
  })
}

test "a draw that was announced stands, even if the server crashes or its disk fails" {
  play(() => {
    ms_okafor = friday_class([("Ann", "PPPPP"), ("Bo", "PPPPP")])
    click = drawing(ms_okafor)
    was_unanswered = simulate(() => ms_okafor.send(click) fails _)
    saved = result_of(ms_okafor)
    expect saved is not none or was_unanswered
    ms_okafor.send(drawing(ms_okafor))
    expect result_of(ms_okafor) is not none and (saved is none or result_of(ms_okafor) == saved)
  })
}

test "a week isn't drawn early, with marks missing, or by a pupil" {
  play(() => {
    ms_okafor = class_of(["Ann"])
    skip_days(3)
    mark_week(ms_okafor, [("Ann", "P.PPE")])
    expect ms_okafor.send(drawing(ms_okafor)) fails e and e.message == "The draw opens on Friday."
    skip_days(1)
    expect ms_okafor.send(drawing(ms_okafor)) fails e
      and e.message.contains("register for Tuesday first")
    ms_okafor.send(Server.register.set_closed(first_week, :tuesday, true))
    expect as_pupil(ms_okafor, "Ann").send(drawing(ms_okafor)) fails e and e.kind is :forbidden
    expect result_of(ms_okafor) is none
  })
}

test "Friday, the weekend and Monday all begin at the school's midnight" {
  play(() => {
    ms_okafor = class_of(["Ann"], zone: "Asia/Tokyo")
    (ann, ann_id) = (as_pupil(ms_okafor, "Ann"), listed(ms_okafor, "Ann").id)
    mark_week(ms_okafor, [("Ann", "EEEEE")])
    move_clock(24h * 3 + 5h)  // It's 23:00 on Thursday at the school, and 14:00 in UTC.
    expect ms_okafor.send(drawing(ms_okafor)) fails e and e.message == "The draw opens on Friday."
    move_clock(1h)
    ms_okafor.send(drawing(ms_okafor))

    skip_days(1)
    ms_okafor.send(Server.pupils.add("Bo"))
    expect all_marks(ms_okafor).size == 1

    for (later, week) in [(47h, first_week), (1h, first_week + 1)] {
      move_clock(later)
      expect ms_okafor.send(Server.register.of_week(none)).sheet.week == week
      expect ann.send(Server.pupil_week.mine(none)).standing.week == week
      expect ms_okafor.send(Server.pupil_week.of_pupil(ann_id, none)).standing.week == week
    }
  })
}

test "a screen that's out of date can't draw" {
  play(() => {
    ms_okafor = friday_class([("Ann", "PPPPP"), ("Bo", "PPPPP")])
    stale = drawing(ms_okafor)
    invited("lee").send(Server.register.set_mark(square(ms_okafor, "Bo", :friday), :absent))
    expect ms_okafor.send(stale) fails e and e.message.contains("The register has just changed.")
    expect result_of(ms_okafor) is none
  })
}

test "a week that's drawn weeks late leaves out a pupil who has since been removed" {
  play(() => {
    ms_okafor = friday_class([("Ann", "PPPPP"), ("Bo", "PAAAA")])
    skip_days(24)
    remove_pupil(ms_okafor, "Ann")
    ms_okafor.send(drawing(ms_okafor))
    expect result_of(ms_okafor)?.entries.map(entry => entry.name) == ["Bo"]
  })
}
