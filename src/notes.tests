// Absence notes, through the server. Every figure here was worked out by hand.
import tasks
import server/scenarios { TestClient, anonymous, kill, start, stored_rows }
import ../share/hat { Odds }
import ../share/weight { from_letters }
import ./absences
import ./helpers {
  all_marks, as_pupil, class_of, class_with_ann, dates, drawing, excuse, first_week, invited,
  listed, march, mark_week, notes_of, owed, recording, remove_pupil, rename_pupil, result_of,
  skip_days,
}
import ./main { play }
import ./pupil_week
import ./pupils
import ./register
import ./sample
import ./standing { Forecast, Standing }

with scenarios

fn week_of(staff: TestClient, name: Str, week: Week = first_week) -> Standing {
  staff.send(Server.pupil_week.of_pupil(listed(staff, name).id, week)).standing
}

fn ann_has(
  staff: TestClient,
  letters: Str,
  tickets: Int,
  chance: Int,
  week: Week = first_week,
) -> Bool {
  own = week_of(staff, "Ann", week: week)
  own.marks == from_letters(letters)
    and all_marks(staff, week: week)[0] == own.marks
    and own.odds == Odds { tickets, chance }
}

test "a note excuses absent and blank days, and the chart moves past it" {
  play(() => {
    ms_okafor = class_with_ann("PAA")
    expect ann_has(ms_okafor, "PAA..", 20, 143) and owed(ms_okafor) == ["Ann 2", "Ann 3"]
    expect excuse(ms_okafor, "Ann", dates(1, 4, reason: "Influenza")).is_empty()
    expect ann_has(ms_okafor, "PEEE.", 60, 333) and owed(ms_okafor).is_empty()
    expect week_of(ms_okafor, "Ann").forecast == Forecast {
      day: :friday,
      if_present: Odds { tickets: 60, chance: 333 },
      if_excused: Odds { tickets: 60, chance: 333 },
      if_absent: Odds { tickets: 30, chance: 200 },
    }
  })
}

test "notes overlap, and a day's own mark counts again once none covers it" {
  play(() => {
    ms_okafor = class_with_ann("PAA")
    (before, marks) = (week_of(ms_okafor, "Ann"), stored_rows("marks"))
    _ = excuse(ms_okafor, "Ann", dates(1, 4))
    _ = excuse(ms_okafor, "Ann", dates(3, 5))
    _ = ms_okafor.send(Server.notes.withdraw(Seen.of(notes_of(ms_okafor)[0])))
    expect ann_has(ms_okafor, "PAEEE", 30, 200)
    _ = ms_okafor.send(Server.notes.change(Seen.of(notes_of(ms_okafor)[0]), dates(4, 5)))
    expect ann_has(ms_okafor, "PAAEE", 20, 143)
    _ = ms_okafor.send(Server.notes.withdraw(Seen.of(notes_of(ms_okafor)[0])))
    expect week_of(ms_okafor, "Ann") == before and stored_rows("marks") == marks
  })
}

test "a long note holds up no draw, and marking the rest present leaves it alone" {
  play(() => {
    ms_okafor = class_of(["Ann", "Bo", "Cy"])
    _ = excuse(ms_okafor, "Ann", dates(1, 24))
    for week in first_week..first_week + 3 {
      for day in calendar.Day.all {
        ms_okafor.send(Server.register.mark_rest_present(week, day))
        if day is not :friday { skip_days(1) }
      }

      ms_okafor.send(drawing(ms_okafor, week: week))
      expect result_of(ms_okafor, week: week) is not none
      expect ann_has(ms_okafor, "EEEEE", 60, 333, week: week)
      skip_days(3)
    }

    fourth = first_week + 3
    skip_days(4)
    ms_okafor.send(Server.register.set_closed(fourth, :monday, true))
    mark_week(ms_okafor, [("Ann", ".PAAP"), ("Bo", ".PPPP"), ("Cy", ".PPPP")], week: fourth)
    expect ann_has(ms_okafor, ".PEAP", 40, 250, week: fourth) and owed(ms_okafor) == ["Ann 25"]
  })
}

test "in a drawn week a note changes the squares alone, and the teacher is told" {
  play(() => {
    ms_okafor = class_with_ann("PAAAA")
    ms_okafor.send(drawing(ms_okafor))
    drawn = result_of(ms_okafor)
    skip_days(3)
    mark_week(ms_okafor, [("Ann", "A...."), ("Bo", "P...."), ("Cy", "P....")], week: first_week + 1)
    expect ann_has(ms_okafor, "A....", 0, 0, week: first_week + 1) and owed(ms_okafor) == ["Ann 8"]

    expect excuse(ms_okafor, "Ann", dates(2, 9)) == [first_week]
    expect ann_has(ms_okafor, "PEEEE", 12, 91) and result_of(ms_okafor) == drawn
    expect ann_has(ms_okafor, "EE...", 60, 333, week: first_week + 1)
  })
}

test "a drawn week is only named if one of its squares changes" {
  play(() => {
    ms_okafor = class_with_ann("PAAAA")
    ms_okafor.send(drawing(ms_okafor))
    expect excuse(ms_okafor, "Bo", dates(6, 9)).is_empty()
    expect excuse(ms_okafor, "Cy", dates(4, 5)).is_empty()  // He came.
    expect excuse(ms_okafor, "Ann", dates(2, 3)) == [first_week]
    for (details, weeks) in [(dates(1, 3, reason: "Flu"), 0), (dates(1, 4), 1), (dates(1, 2), 1)] {
      anns = notes_of(ms_okafor)[2]  // It has ended, so it's listed last.
      expect ms_okafor.send(Server.notes.change(Seen.of(anns), details)).size == weeks
    }

    expect excuse(ms_okafor, "Ann", dates(2, 2)).is_empty()  // Her other note covers it.
  })
}

test "a note may run from Monday of the pupil's first week to 365 days after today" {
  play(() => {
    ms_okafor = class_of(["Ann"])
    expect "{march(366)}" == "2028-02-29"
    _ = excuse(ms_okafor, "Ann", dates(6, 7, reason: "é".repeat(200)))
    expect all_marks(ms_okafor) == [from_letters(".....")]
    expect all_marks(ms_okafor, week: first_week + 1) == [from_letters(".....")]
    _ = excuse(ms_okafor, "Ann", dates(1, 366))
    expect notes_of(ms_okafor).size == 2
    expect all_marks(ms_okafor, week: first_week + 2) fails e
      and e.message.contains("too far ahead")
  })
}

test "other dates are refused, whether a note is recorded or changed" {
  (details, message) = each(
    (dates(1, 367), "A note can't end more than 365 days after today."),
    (dates(0, 1), "A note can't start before March 1, 2027, the Monday of Ann's first week."),
    (dates(4, 3), "A note can't end before it starts."),
  )
  play(() => {
    ms_okafor = class_of(["Ann"])
    _ = excuse(ms_okafor, "Ann", dates(2, 2))
    saved = notes_of(ms_okafor)
    expect excuse(ms_okafor, "Ann", details) fails e and e.message == message
    expect ms_okafor.send(Server.notes.change(Seen.of(saved[0]), details)) fails e
      and e.message == message
    expect notes_of(ms_okafor) == saved
  })
}

test "a note that someone else has changed or withdrawn isn't changed or withdrawn again" {
  is_withdrawn = each(false, true)
  play(() => {
    (ms_okafor, kim) = (class_of(["Ann"]), invited("kim", :teacher))
    _ = excuse(ms_okafor, "Ann", dates(1, 4))
    seen = Seen.of(notes_of(ms_okafor)[0])
    _ = kim.send(
      if is_withdrawn {
        Server.notes.withdraw(seen)
      } else {
        Server.notes.change(seen, dates(1, 4, reason: "Flu"))
      }
    )

    kims = notes_of(kim)
    for late in [Server.notes.change(seen, dates(1, 5)), Server.notes.withdraw(seen)] {
      expect ms_okafor.send(late) fails e
        and e.message.contains(if is_withdrawn { "been withdrawn" } else { "has changed" })
    }

    expect notes_of(kim) == kims
  })
}

test "a note follows a rename and a restart, and goes when its pupil is removed" {
  play(() => {
    ms_okafor = class_with_ann("PAA")
    _ = excuse(ms_okafor, "Ann", dates(1, 4, reason: "Influenza"))
    _ = excuse(ms_okafor, "Ann", dates(8, 9))
    _ = excuse(ms_okafor, "Bo", dates(5, 5))
    id = listed(ms_okafor, "Ann").id
    rename_pupil(ms_okafor, "Ann", "Zoe")
    kill()
    start([])
    expect ms_okafor.send(Server.absences.all_notes()).map(it => it.name) == ["Zoe", "Bo", "Zoe"]
    expect week_of(ms_okafor, "Zoe").odds?.tickets == 60

    remove_pupil(ms_okafor, "Zoe")
    ms_okafor.send(Server.pupils.add("Zoe"))
    expect ms_okafor.send(Server.absences.all_notes()).map(it => it.name) == ["Bo"]
    expect stored_rows("notes").size == 1
      and week_of(ms_okafor, "Zoe").marks == from_letters(".....")
    expect ms_okafor.send(Server.notes.record(id, dates(1, 4))) fails e and e.kind is :not_found
  })
}

test "clearing the sample deletes its notes" {
  play(() => {
    ms_okafor = class_of([])
    ms_okafor.send(Server.sample.load())
    _ = excuse(ms_okafor, "Dev Patel", dates(1, 4))
    ms_okafor.send(Server.sample.clear())
    expect stored_rows("notes").is_empty()
  })
}

test "only a teacher keeps notes or is sent a reason, and only staff list them" {
  play(() => {
    ms_okafor = class_with_ann("PAA")
    _ = excuse(ms_okafor, "Ann", dates(1, 4, reason: "Influenza"))
    (lee, ann, saved) = (invited("lee"), as_pupil(ms_okafor, "Ann"), notes_of(ms_okafor))
    expect saved[0].reason == "Influenza"
      and notes_of(lee) == [ShownNote { ..saved[0], reason: none }]

    // A right guess at the reason is refused in the same words as a wrong one.
    for seen in [Seen.of(saved[0]), Seen.of(notes_of(lee)[0])] {
      for call in [
        recording(ms_okafor, "Bo", dates(1, 4)),
        Server.notes.change(seen, dates(1, 5)),
        Server.notes.withdraw(seen),
      ] {
        expect lee.send(call) fails e and e.message == "Only a teacher can do that."
        expect ann.send(call) fails e and e.kind is :forbidden
        expect anonymous().send(call) fails e and e.kind is :signed_out
      }
    }

    expect notes_of(ms_okafor) == saved
    expect notes_of(ann) fails e and e.kind is :forbidden
    expect owed(ann) fails e and e.kind is :forbidden
    expect notes_of(anonymous()) fails e and e.kind is :signed_out
    expect owed(anonymous()) fails e and e.kind is :signed_out
  })
}

test "the server itself refuses a reason of 201 characters" {
  (length, count) = each((200, 1), (201, 0))
  play(() => {
    ms_okafor = class_of(["Ann"])
    call = ms_okafor.new_call(recording(ms_okafor, "Ann", dates(1, 4, reason: "REASON")))
    reply = ms_okafor.post("/_calls/notes/record", call.body.replace("REASON", "x".repeat(length)))
    expect notes_of(ms_okafor).size == count
    expect reply.contains("Keep the reason to 200 characters.") == (count == 0)
  })
}

test "of two teachers who change a note at once, just one is heard" {
  play(() => {
    (ms_okafor, kim) = (class_of(["Ann"]), invited("kim", :teacher))
    _ = excuse(ms_okafor, "Ann", dates(1, 1))
    seen = Seen.of(notes_of(ms_okafor)[0])
    at_once = [
      ms_okafor.new_call(Server.notes.change(seen, dates(1, 2))),
      kim.new_call(Server.notes.change(seen, dates(1, 3))),
      kim.new_call(Server.notes.withdraw(seen)),
    ]

    simulate(only: [], () => {
      were_heard = tasks.map_index(3, i => at_once[i].send().status() == 200)
      expect were_heard.count(it => it) == 1
      left = ["EE...", "EEE..", "....."][were_heard.find(true) else panic("none was heard")]
      expect all_marks(kim) == [from_letters(left)]
    })
  })
}

test "a note that races a draw is in its hat, or else the teacher is told that it came too late" {
  play(() => {
    (ms_okafor, lee) = (class_with_ann("PAAAA"), invited("lee"))
    at_once = [
      ms_okafor.new_call(recording(ms_okafor, "Ann", dates(2, 5))),
      lee.new_call(drawing(lee)),
    ]

    simulate(only: [], () => {
      replies = tasks.map_index(2, i => at_once[i].send())
      was_late = replies[1].status() == 200
      expect replies[0].status() == 200 and replies[0].contains("{first_week}") == was_late
      lee.send(drawing(lee))
      expect result_of(lee)?.entries[0].tickets == if was_late { 12 } else { 60 }
    })
  })
}

test "a note that races its pupil's removal isn't left behind" {
  play(() => {
    (ms_okafor, kim) = (class_of(["Ann"]), invited("kim", :teacher))
    at_once = [
      ms_okafor.new_call(recording(ms_okafor, "Ann", dates(2, 5))),
      kim.new_call(Server.pupils.remove(listed(kim, "Ann").id)),
    ]

    simulate(only: [], () => {
      expect tasks.map_index(2, i => at_once[i].send().status())[1] == 200
      expect stored_rows("notes").is_empty()
    })
  })
}
