// These tests break each rule in `State.rules` on purpose. The mutations never do, so nothing else
// would notice if a rule were weakened or removed.

import ../share/weight { from_letters }

// The week of Monday 2027-03-01.
const week = 2_983

// Returns whether the rules let someone in this role make the edit, on a day of that week. The
// class has one pupil, Ann. She has marks for the two weeks before, and won the earlier one.
fn is_allowed(
  role: Role,
  today: Day = :wednesday,
  is_sample: Bool = false,
  make_edit: fn(edit State),
) -> Bool {
  var before = State { is_sample }
  before.pupils.insert("ann", Pupil { name: "Ann", first_week: 0 })
  for past in week - 2..week { mark_ann(edit before, "PPPPA", in_week: past) }
  draw_for_ann(edit before, week - 2, 48)
  may_change(role, before, today, make_edit)
}

fn may_change(role: Role, before: State, today: Day, make_edit: fn(edit State)) -> Bool {
  now = calendar.date_of(week, today).start_of_day()
  var after = copy before, tx = saved_state.fake_tx("ann", now, role.rank)
  make_edit(edit after)
  saved_state.run_rules(before, after, edit tx)
  tx.broken_rule is none
}

fn mark_ann(edit db: State, letters: Str, in_week: Week = week) {
  db.marks.put((in_week, "ann"), Private("ann", from_letters(letters)))
}

fn draw_for_ann(edit db: State, in_week: Week, tickets: weight.Tickets, ticket: Int = 0) {
  entries: List<hat.Entry> = [hat.Entry { id: "ann", name: "Ann", tickets }]
  db.draws.put(in_week, Private(staff_room, Draw { entries, ticket, drawn_at: Moment.epoch() }))
}

fn remove_ann(edit db: State, kept_name: PupilName) {
  db.pupils.remove("ann")
  db.leavers.put("ann", kept_name)
}

test "only a teacher changes the class" {
  lower = each(Role.pupil, Role.substitute)
  expect is_allowed(:teacher, db => db.pupils.remove("ann"))
  expect not is_allowed(lower, db => db.pupils.remove("ann"))
  expect not is_allowed(lower, db => db.slip_makers.put("ann", "ann"))
  expect not is_allowed(lower, db => db.leavers.put("ann", "Ann"))
  expect not is_allowed(lower, db => { db.classroom = Classroom { name: "Mine", zone: "UTC" } })
}

test "a pupil isn't given a name that reads as a classmate's" {
  expect is_allowed(:teacher, db => db.pupils.insert("bo", Pupil { name: "Anne", first_week: 0 }))
  name = each("Ann", "ANN", "Ann\u{200b} ")
  expect not is_allowed(:teacher, db => db.pupils.insert("bo", Pupil { name, first_week: 0 }))
}

test "two saved names that read the same can stay, or be told apart" {
  var twins = State {}
  twins.pupils.insert("ann", Pupil { name: "Ann Lee", first_week: 0 })
  twins.pupils.insert("ann2", Pupil { name: "Ann  Lee", first_week: 0 })
  expect may_change(:teacher, twins, :monday, db => mark_ann(edit db, "P...."))
  renamed = Pupil { name: "Ann Lee B", first_week: 0 }
  expect may_change(:teacher, twins, :monday, db => db.pupils.put("ann2", renamed))
}

test "names that an earlier release let in can be marked, drawn and told apart" {
  var db = State {}
  for (id, name) in [("a", "İpek"), ("b", "ipek"), ("c", "\u{2800}")] {
    db.pupils.insert(id, Pupil { name: PupilName.of(name) else panic("too long"), first_week: 0 })
  }

  expect may_change(:teacher, db, :friday, after => {
    for id in ["a", "b", "c"] {
      after.marks.put((week, id), Private(id, from_letters("PPPPP")))
    }

    entries = hat.entries(after.sheet(week, id => private_rows.read_as(id)))
    expect entries.size == 3
    after.draws.put(week, Private(staff_room, Draw {
      entries,
      ticket: 0,
      drawn_at: Moment.epoch(),
    }))
  })

  renamed = Pupil { name: "İpek B", first_week: 0 }
  id = each("b", "c")
  expect may_change(:teacher, db, :monday, after => after.pupils.put(id, renamed))
}

test "a sample pupil's name never changes" {
  renamed = Pupil { name: each("Di", "ANN"), first_week: 0 }
  expect is_allowed(:teacher, db => db.pupils.put("ann", renamed))
  expect not is_allowed(:teacher, is_sample: true, db => db.pupils.put("ann", renamed))
  expect not is_allowed(:teacher, is_sample: true, db => {
    db.is_sample = false
    db.pupils.put("ann", renamed)
  })
}

test "only staff take the register" {
  expect is_allowed(:substitute, db => mark_ann(edit db, "P...."))
  expect not is_allowed(:pupil, db => mark_ann(edit db, "P...."))
  expect not is_allowed(:pupil, db => db.closed_days.put(week, [:monday]))
}

test "marks are private to their own pupil" {
  expect not is_allowed(:teacher, db => db.marks.put((week, "ann"), Private("bo", no_marks)))
}

// A note for Ann, for the whole of that week.
fn excuse_ann(edit db: State, in_week: Week, owner: Str = staff_room) {
  (first, last) = (calendar.date_of(in_week, :monday), calendar.date_of(in_week, :friday))
  db.notes.put(("ann", "flu"), Private(owner, Note { first, last, reason: "" }))
}

test "only a teacher changes the notes, which are private to the staff" {
  lower = each(Role.pupil, Role.substitute)
  expect is_allowed(:teacher, db => excuse_ann(edit db, week))
  expect not is_allowed(lower, db => excuse_ann(edit db, week))
  expect not is_allowed(:teacher, db => excuse_ann(edit db, week, owner: "ann"))

  var ill = State {}
  excuse_ann(edit ill, week)
  expect may_change(:teacher, ill, :monday, db => db.notes.remove(("ann", "flu")))
  expect not may_change(lower, ill, :monday, db => db.notes.remove(("ann", "flu")))
  expect not may_change(lower, ill, :monday, db => excuse_ann(edit db, week + 1))
}

test "a note excuses its pupil's blank and absent school days, and nothing else" {
  var db = State {}
  db.pupils.insert("ann", Pupil { name: "Ann", first_week: 0 })
  db.pupils.insert("anna", Pupil { name: "Anna", first_week: 0 })
  mark_ann(edit db, "PAE.A")
  db.closed_days.put(week, [:friday])
  excuse_ann(edit db, week)
  lines = db.sheet(week, id => private_rows.read_as(id)).lines
  expect lines.map(line => line.marks) == ["PEEE.", "....."].map(from_letters)
  expect lines.map(line => line.by_hand) == ["PAE..", "....."].map(from_letters)
  expect db.sheet(each(week - 1, week + 1), id => private_rows.read_as(id)).lines[0].marks
    == no_marks
}

test "nobody is marked present or absent ahead of the day" {
  expect is_allowed(:teacher, db => mark_ann(edit db, "PAPEE"))
  letters = each("...P.", "....A")
  expect not is_allowed(:teacher, db => mark_ann(edit db, letters))
}

test "a real draw is never changed or removed" {
  expect not is_allowed(:teacher, db => db.draws.remove(week - 2))
  expect not is_allowed(:teacher, db => draw_for_ann(edit db, week - 2, 48, ticket: 1))
}

test "a leaver keeps the name that they left with, until the sample is cleared" {
  expect is_allowed(:teacher, db => remove_ann(edit db, "Ann"))
  expect not is_allowed(:teacher, db => remove_ann(edit db, "Di"))

  var left = State { is_sample: each(false, true) }
  remove_ann(edit left, "Ann")
  expect not may_change(:teacher, left, :monday, db => db.leavers.put("ann", "Di"))
  expect not may_change(:teacher, left, :monday, db => db.leavers.remove("ann"))
  expect left.is_sample == may_change(:teacher, left, :monday, db => {
    db.is_sample = false
    db.leavers.remove("ann")
  })
}

test "pupils whom an earlier release renamed have their new names, unless it removed them too" {
  var db = State {}
  draw_for_ann(edit db, week, 60)
  saved = db.draw(week, private_rows.read_as(staff_room)) else panic("it wasn't saved")
  db.pupils.insert("ann", Pupil { name: "Ann Park", first_week: 0 })
  expect db.with_current_names(saved).winner().name == "Ann Park"
  db.pupils.remove("ann")
  expect db.with_current_names(saved).winner().name == "Ann"
}

test "a real class never becomes the sample" {
  expect not is_allowed(:teacher, db => { db.is_sample = true })
}

test "only a teacher turns an empty class into the sample, and a pupil or a draw prevents it" {
  expect may_change(:teacher, State {}, :monday, db => { db.is_sample = true })
  expect not may_change(:substitute, State {}, :monday, db => { db.is_sample = true })

  var with_pupil = State {}, with_draw = State {}
  with_pupil.pupils.insert("ann", Pupil { name: "Ann", first_week: 0 })
  draw_for_ann(edit with_draw, week - 1, 60)
  expect not may_change(:teacher, with_pupil, :monday, db => { db.is_sample = true })
  expect not may_change(:teacher, with_draw, :monday, db => { db.is_sample = true })
}

test "the sample's draws go only when it's cleared, and aren't drawn again even then" {
  expect not is_allowed(:teacher, is_sample: true, db => db.draws.remove(week - 2))
  expect is_allowed(:teacher, is_sample: true, db => {
    db.is_sample = false
    db.draws.remove(week - 2)
  })

  expect not is_allowed(:teacher, is_sample: true, db => {
    db.is_sample = false
    draw_for_ann(edit db, week - 2, 48, ticket: 1)
  })
}

test "a finished week can be drawn on its Friday, and not on its Thursday" {
  today = each(Day.thursday, Day.friday)
  is_drawn = is_allowed(:teacher, today: today, db => {
    mark_ann(edit db, "EEEEE")
    draw_for_ann(edit db, week, 60)
  })

  expect is_drawn == (today is :friday)
}

test "only staff draw a week, and never before its Friday" {
  expect is_allowed(:substitute, db => draw_for_ann(edit db, week - 1, 48))
  expect not is_allowed(:pupil, db => draw_for_ann(edit db, week - 1, 48))
  expect not is_allowed(:teacher, db => {
    mark_ann(edit db, "EEEEE")
    draw_for_ann(edit db, week, 60)
  })
}

test "a draw's tickets come from that week's finished register" {
  expect not is_allowed(:teacher, db => draw_for_ann(edit db, week - 1, 60))
  expect not is_allowed(:teacher, db => draw_for_ann(edit db, week - 3, 60))
}

test "a draw's tickets count the days that a note excuses" {
  tickets = each(48, 60)
  expect (tickets == 60) == is_allowed(:teacher, db => {
    excuse_ann(edit db, week - 1)
    draw_for_ann(edit db, week - 1, tickets)
  })
}

test "a week that had no school isn't drawn" {
  expect not is_allowed(:teacher, db => {
    db.closed_days.put(week - 1, Day.all.map(day => day))
    draw_for_ann(edit db, week - 1, 60)
  })
}

test "every ticket can come out, and about equally often" {
  entries: List<Entry> = [
    Entry { id: "ann", name: "Ann", tickets: 2 },
    Entry { id: "bo", name: "Bo", tickets: 1 },
  ]
  var counts = [0; 3], db = State {}
  for nth in 0..3_000 {
    db.pull_ticket(nth, entries, Moment.epoch())
    draw = db.draw(nth, private_rows.read_as(staff_room)) else panic("it wasn't saved")
    counts[draw.ticket] += 1
  }

  expect counts.all(count => 800 < count < 1_200)
}

test "the school's day turns at its midnight, on both sides of a change of clocks" {
  (zone, midnight, date) = each(
    ("America/New_York", "2027-03-12T05:00:00Z", "2027-03-12"),
    ("America/New_York", "2027-03-15T04:00:00Z", "2027-03-15"),
    ("Europe/London", "2027-10-28T23:00:00Z", "2027-10-29"),
    ("Europe/London", "2027-11-01T00:00:00Z", "2027-11-01"),
    ("Africa/Cairo", "2027-04-29T22:00:00Z", "2027-04-30"),  // That Friday begins at 01:00.
    ("Asia/Katmandu", "2027-03-04T18:15:00Z", "2027-03-05"),
    ("Pacific/Kiritimati", "2027-03-04T10:00:00Z", "2027-03-05"),
  )
  db = State { classroom: Classroom { name: "5B", zone } }
  moment = time.parse(midnight) else panic("not a time")
  expect "{db.today(moment)}" == date and db.today(moment - 1ms).plus_days(1) == db.today(moment)
}
