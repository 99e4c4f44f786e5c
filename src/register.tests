import tasks
import server/scenarios { kill, move_clock, start, stored_rows }
import ../share/weight { from_letters }
import ./helpers {
  all_marks, as_pupil, class_of, close_week, drawing, first_week, friday_class, invited, mark_week,
  remove_pupil, result_of, skip_days, square,
}
import ./main { play }
import ./pupils

with scenarios

test "marks survive a restart, and Monday starts fresh" {
  play(() => {
    ms_okafor = class_of(["Bo", "Ann"])
    skip_days(2)
    mark_week(ms_okafor, [("Ann", "PAE.."), ("Bo", "AP...")])
    kill()
    start([])
    skip_days(4)
    expect all_marks(ms_okafor) == [from_letters("PAE.."), from_letters("AP...")]
    skip_days(1)
    expect all_marks(ms_okafor) == [from_letters("....."), from_letters(".....")]
  })
}

test "a day that hasn't come can only be excused, up to next week" {
  play(() => {
    ms_okafor = class_of(["Ann"])
    early =
      Server.register.set_mark(square(ms_okafor, "Ann", :tuesday), each(Mark.present, Mark.absent))
    expect ms_okafor.send(early) fails e and e.message.contains("Tuesday hasn't come yet")
    expect ms_okafor.send(Server.register.mark_rest_present(first_week, :tuesday)) fails e
      and e.kind is :invalid
    mark_week(ms_okafor, [("Ann", "....E")], week: first_week + 1)
    expect mark_week(ms_okafor, [("Ann", "E....")], week: first_week + 2) fails e
      and e.message == "That week is too far ahead."
  })
}

test "the day changes at the school's midnight" {
  play(() => {
    ms_okafor = class_of(["Ann"], zone: "America/Los_Angeles")
    move_clock(22h)  // It's Tuesday in UTC, and 23:00 on Monday at the school.
    expect mark_week(ms_okafor, [("Ann", ".P...")]) fails _
    move_clock(1h)
    mark_week(ms_okafor, [("Ann", ".P...")])
  })
}

test "marking the rest present keeps an absence that someone else marks at the same time" {
  play(() => {
    (ms_okafor, lee) = (class_of(["Ann", "Bo", "Cy"]), invited("lee"))
    mark_week(ms_okafor, [("Cy", "E....")])
    at_once = [
      ms_okafor.new_call(Server.register.mark_rest_present(first_week, :monday)),
      lee.new_call(Server.register.set_mark(square(ms_okafor, "Bo", :monday), :absent)),
    ]

    simulate(only: [], () => {
      expect tasks.map_index(2, i => at_once[i].send().status()) == [200, 200]
      expect all_marks(lee) == [from_letters("P...."), from_letters("A...."), from_letters("E....")]
    })
  })
}

test "a closed day's marks don't count, and come back if it's reopened" {
  play(() => {
    ms_okafor = class_of(["Ann"])
    mark_week(ms_okafor, [("Ann", "A....")])
    ms_okafor.send(Server.register.set_closed(first_week, :monday, true))
    expect mark_week(ms_okafor, [("Ann", "P....")]) fails e and e.message.contains("no school")
    skip_days(1)
    ms_okafor.send(Server.register.mark_rest_present(first_week, :tuesday))
    expect all_marks(ms_okafor) == [from_letters(".P...")]
    ms_okafor.send(Server.register.set_closed(first_week, :monday, false))
    expect all_marks(ms_okafor) == [from_letters("AP...")]
  })
}

test "a pupil who is added on a weekend isn't in the week that has ended" {
  play(() => {
    ms_okafor = class_of(["Ann"])
    skip_days(5)
    ms_okafor.send(Server.pupils.add("Bo"))
    expect all_marks(ms_okafor).size == 1 and all_marks(ms_okafor, week: first_week + 1).size == 2
    expect mark_week(ms_okafor, [("Bo", "P....")]) fails e
      and e.message == "Bo wasn't in the class that week."
  })
}

test "a pupil can't read or take the register" {
  play(() => {
    ms_okafor = class_of(["Ann"])
    ann = as_pupil(ms_okafor, "Ann")
    expect all_marks(ann) fails e and e.kind is :forbidden
    expect ann.send(Server.register.set_mark(square(ms_okafor, "Ann", :monday), :present)) fails e
      and e.kind is :forbidden
  })
}

test "removing a pupil deletes their marks, and nobody else's" {
  play(() => {
    ms_okafor = class_of(["Ann", "Bo"])
    mark_week(ms_okafor, [("Ann", "A...."), ("Bo", "P....")])
    anns = square(ms_okafor, "Ann", :monday)
    remove_pupil(ms_okafor, "Ann")
    expect stored_rows("marks").size == 1 and all_marks(ms_okafor) == [from_letters("P....")]
    expect ms_okafor.send(Server.register.set_mark(anns, :present)) fails e and e.kind is :not_found
  })
}

// ## The reminder of a forgotten week

test "a forgotten week is pointed out on Monday, and can still be drawn" {
  play(() => {
    ms_okafor = friday_class([("Ann", "PPPPP")])
    expect ms_okafor.send(Server.register.of_week(none)).forgotten_week is none
    skip_days(3)
    mark_week(ms_okafor, [("Ann", "A....")], week: first_week + 1)
    expect ms_okafor.send(Server.register.of_week(none)).forgotten_week == first_week
    ms_okafor.send(drawing(ms_okafor))
    expect result_of(ms_okafor)?.winner.tickets == 60
    expect ms_okafor.send(Server.register.of_week(none)).forgotten_week is none
  })
}

test "a week that can't be drawn isn't pointed out, and nor is one before the last with marks" {
  play(() => {
    ms_okafor = friday_class([("Ann", "PPPPP")])
    skip_days(10)
    mark_week(ms_okafor, [("Ann", "AAAAA")], week: first_week + 1)
    expect ms_okafor.send(Server.register.of_week(none)).forgotten_week is none
    close_week(ms_okafor, first_week + 1)
    expect ms_okafor.send(Server.register.of_week(none)).forgotten_week is none
  })
}
