import server/access_test { Customer }
import server/scenarios
import ./account { teacher }
import ./classroom { class_of }
import ./colleagues { colleague_id, invited }
import ./main { play }
import ./pupils { as_pupil, listed }

// This fails if a pupil can see or change what's another's, or if anyone can use what's only for a
// higher role. It finds each export by itself.
test "each route keeps users apart" with scenarios {
  set_time_limit(5m)
  access_test.run(with_class, set_up_users, [
    :shared("/_calls/account/use_slip"),  // A code works for whoever holds the slip.
    :shared_input("/_calls/account/change_password", "new_password"),  // Any text will do.
  ])
}

fn with_class(scene: fn()) {
  play(() => {
    _ = class_of([])
    scene()
  })
}

// A route that's added later is refused to these roles until it's listed after `except`.
const not_for_pupils = """
  /_calls/* except /_calls/account/* /_calls/session /_calls/sign_out /_calls/classroom/settings
  """

const not_for_substitutes = """
  /_calls/* except /_calls/account/* /_calls/session /_calls/sign_out /_calls/classroom/settings
  /_calls/classroom/zones /_calls/register/* /_calls/draws/*
  """

// This is called for each of two pupils, on one server.
fn set_up_users(name: Str) -> Customer {
  ms_okafor = teacher()
  ms_okafor.send(Server.pupils.add("{name}\nnew {name}"))
  (substitute, leaver) = (invited("sub-{name}"), invited("left-{name}"))
  pupil = as_pupil(ms_okafor, name)
  _ = ms_okafor.send(Server.pupils.new_slip(listed(ms_okafor, "new {name}").id, false))
  Customer {
    people: [pupil],
    staff: [copy ms_okafor, copy substitute],
    staff_only: [not_for_pupils],
    refused: [(substitute, not_for_substitutes)],
    leavers: [(leaver, ms_okafor.new_call(Server.colleagues.remove(colleague_id("left-{name}"))))],
  }
}
