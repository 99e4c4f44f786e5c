import calls { ExportCall, Seen }
import server/access_test { Customer }
import server/scenarios { Reply, TestClient, anonymous }
import server/two_worlds
import ./colleagues
import ./helpers {
  as_pupil, class_of, class_with_ann, colleague_id, dates, drawing, excuse, friday_class, invited,
  listed, mark_week, notes_of, recording, remove_pupil, rename_pupil, renaming, skip_days, square,
  teacher,
}
import ./main { play }
import ./notes { ShownNote }
import ./pupil_names { PupilName }
import ./pupils
import ./register
import ./sample

// This fails if a pupil can see or change what's another's, or if anyone can use what's only for a
// higher role. It finds each export by itself.
test "each route keeps users apart" with scenarios {
  set_time_limit(5m)
  access_test.run(with_class, set_up_users, [
    :shared("/_calls/account/use_slip"),  // A code works for whoever holds the slip.
    :shared_input("/_calls/account/change_password", "new_password"),  // Any text will do.
    // A chance is a share of everyone's tickets. The tests below check that it's all that's shared.
    :shared_reply("/_calls/pupil_week/mine"),
  ])
}

fn with_class(scene: fn()) {
  play(() => {
    _ = class_of([])
    scene()
  })
}

// A route that's added later is refused to these roles until it's listed after `except`.
const not_for_pupils = """
  /_calls/* except /_calls/session /_calls/sign_out /_calls/account/me /_calls/account/has_accounts
  /_calls/account/sign_in /_calls/account/use_slip /_calls/account/change_password
  /_calls/classroom/settings /_calls/pupil_week/mine /_calls/draws/winners
  """

const not_for_substitutes = """
  /_calls/* except /_calls/account/* /_calls/session /_calls/sign_out /_calls/classroom/settings
  /_calls/classroom/zones /_calls/register/* /_calls/draws/* /_calls/pupil_week/*
  /_calls/absences/*
  """

// This is called for each of two pupils, on one server.
fn set_up_users(name: Str) -> Customer {
  ms_okafor = teacher()
  ms_okafor.send(Server.pupils.add("{name}\nnew {name}"))
  (substitute, leaver) = (invited("sub-{name}"), invited("left-{name}", :teacher))
  pupil = as_pupil(ms_okafor, name)
  _ = excuse(ms_okafor, name, dates(8, 9, reason: "{name}'s reason"))
  _ = ms_okafor.send(Server.pupils.new_slip(listed(ms_okafor, "new {name}").id, false))
  Customer {
    people: [pupil],
    staff: [copy ms_okafor, copy substitute],
    staff_only: [not_for_pupils],
    refused: [(substitute, not_for_substitutes)],
    leavers: [(leaver, ms_okafor.new_call(Server.colleagues.remove(colleague_id("left-{name}"))))],
  }
}

// Each of these plays a scene twice, changing only a secret, and fails if any route then sends Ann
// or a visitor something different.

test "a pupil can't tell which classmate was absent" with scenarios {
  set_time_limit(5m)
  two_worlds.run(play, worlds => {
    ms_okafor = friday_class([("Ann", "PPPPP"), ("Bo", "PPPPP"), ("Cy", "PPPPP")])
    (bos, cys) = (square(ms_okafor, "Bo", :monday), square(ms_okafor, "Cy", :friday))
    (outsiders, guess) = ([as_pupil(ms_okafor, "Ann"), anonymous()], drawing(ms_okafor))
    _ = worlds.secretly_either(
      owner: ms_okafor,
      outsiders: outsiders,
      () => ms_okafor.post_call(Server.register.set_mark(bos, :absent)),
      () => ms_okafor.post_call(Server.register.set_mark(cys, :absent)),
    )

    try_staff_calls(outsiders, guess)
  })
}

test "a pupil can't tell the winner's marks, or a classmate's name" with scenarios {
  set_time_limit(5m)
  two_worlds.run(play, worlds => {
    ms_okafor = friday_class([("Ann", "AAAAA"), ("Bo", "PPPP."), ("Cy", "AAAAA")])
    bos = square(ms_okafor, "Bo", :friday)
    (outsiders, guess) = ([as_pupil(ms_okafor, "Ann"), anonymous()], drawing(ms_okafor))
    _ = worlds.secretly_either(
      owner: ms_okafor,
      outsiders: outsiders,
      () => {
        rename_pupil(ms_okafor, "Cy", "Al")
        ms_okafor.post_call(Server.register.set_mark(bos, :absent))
      },
      () => {
        rename_pupil(ms_okafor, "Cy", "Di")
        ms_okafor.post_call(Server.register.set_mark(bos, :excused))
      },
    )

    ms_okafor.send(drawing(ms_okafor))
    try_staff_calls(outsiders, guess)
  })
}

test "a pupil can't tell the name that a renamed winner was drawn under" with scenarios {
  set_time_limit(5m)
  has_left = each(false, true)
  two_worlds.run(play, worlds => {
    ms_okafor = friday_class([("Ann", "AAAAA"), ("Bo", "PPPPP")])
    (outsiders, guess) = ([as_pupil(ms_okafor, "Ann"), anonymous()], drawing(ms_okafor))
    _ = worlds.secretly_either(
      owner: ms_okafor,
      outsiders: outsiders,
      () => draw_as(ms_okafor, "Al"),
      () => draw_as(ms_okafor, "Di"),
    )

    if has_left { remove_pupil(ms_okafor, "Bo") }
    try_staff_calls(outsiders, guess)
  })
}

// Bo has this name just for the draw.
fn draw_as(staff: TestClient, name: PupilName) -> Reply {
  rename_pupil(staff, "Bo", name)
  staff.send(drawing(staff))
  staff.post_call(renaming(staff, name, "Bo"))
}

// The others have 1,245 tickets or 1,240. Either way, Ann's chance rounds to 4.6% with 60 tickets,
// and to 3.7% with the 48 that she'd have if she missed Friday.
test "a pupil can't tell the hat's total before the draw" with scenarios {
  set_time_limit(5m)
  two_worlds.run(play, worlds => {
    ms_okafor = class_of(["Ann", "Bo"])
    for n in 0..20 { ms_okafor.send(Server.pupils.add("Pupil {n}")) }
    skip_days(4)
    mark_week(ms_okafor, [("Ann", "PPPP."), ("Bo", "PPAE.")])
    bos = square(ms_okafor, "Bo", :friday)
    (outsiders, guess) = ([as_pupil(ms_okafor, "Ann"), anonymous()], drawing(ms_okafor))
    _ = worlds.secretly_either(
      owner: ms_okafor,
      outsiders: outsiders,
      () => ms_okafor.post_call(Server.register.set_mark(bos, :present)),
      () => ms_okafor.post_call(Server.register.set_mark(bos, :excused)),
    )

    try_staff_calls(outsiders, guess)
  })
}

// Al has no tickets, so he makes no difference to anyone's chance.
test "a pupil can't tell the size of the class" with scenarios {
  set_time_limit(5m)
  is_drawn = each(false, true)
  two_worlds.run(play, worlds => {
    ms_okafor = friday_class([("Al", "AAAAA"), ("Ann", "PPAP."), ("Bo", "PPPPP")])
    al_id = listed(ms_okafor, "Al").id
    (outsiders, guess) = ([as_pupil(ms_okafor, "Ann"), anonymous()], drawing(ms_okafor))
    _ = worlds.secretly(
      owner: ms_okafor,
      outsiders: outsiders,
      () => ms_okafor.post_call(Server.pupils.remove(al_id)),
    )

    if is_drawn {
      mark_week(ms_okafor, [("Ann", "....P")])
      ms_okafor.send(drawing(ms_okafor))
    }

    try_staff_calls(outsiders, guess)
  })
}

test "a pupil can't tell a note from days that were excused by hand" with scenarios {
  set_time_limit(5m)
  two_worlds.run(play, worlds => {
    ms_okafor = class_with_ann("PAA")
    outsiders = [as_pupil(ms_okafor, "Ann"), as_pupil(ms_okafor, "Bo"), anonymous()]
    (thursday, guess) = (square(ms_okafor, "Ann", :thursday), drawing(ms_okafor))
    _ = worlds.secretly_either(
      owner: ms_okafor,
      outsiders: outsiders,
      () => ms_okafor.post_call(recording(ms_okafor, "Ann", dates(1, 4, reason: "Influenza"))),
      () => {
        mark_week(ms_okafor, [("Ann", ".EE..")])
        ms_okafor.post_call(Server.register.set_mark(thursday, :excused))
      },
    )

    try_staff_calls(outsiders, guess)
  })
}

test "a substitute can't tell a note's reason, or whether it has one" with scenarios {
  set_time_limit(5m)
  two_worlds.run(play, worlds => {
    ms_okafor = class_with_ann("PAAAA")
    lee = invited("lee")
    _ = worlds.secretly_either(
      owner: ms_okafor,
      outsiders: [lee],
      () => ms_okafor.post_call(recording(ms_okafor, "Ann", dates(1, 4, reason: "Influenza"))),
      () => ms_okafor.post_call(recording(ms_okafor, "Ann", dates(1, 4))),
    )

    guess = Seen.of(ShownNote { ..notes_of(lee)[0], reason: "Influenza" })
    expect lee.send(Server.notes.withdraw(guess)) fails _
    expect lee.send(Server.sample.load()) fails _
    expect lee.send(Server.sample.clear()) fails _
    lee.send(drawing(lee))
  })
}

// two_worlds can't make these work by itself, so it wouldn't compare their refusals.
fn try_staff_calls(outsiders: [TestClient], draw: ExportCall<()>) {
  for outsider in outsiders {
    expect outsider.send(draw) fails _
    expect outsider.send(Server.sample.load()) fails _
    expect outsider.send(Server.sample.clear()) fails _
  }
}
