import server/access_test { Customer }
import server/scenarios
import ./account { teacher }
import ./colleagues { colleague_id, invited }
import ./main { play }

// This fails if a user can see or change what's another's, or use what's only for a higher role. It
// finds each export by itself.
test "each route keeps users apart" with scenarios {
  set_time_limit(5m)
  access_test.run(play, set_up_users, [:shared("/_calls/account/use_slip")])
}

// This is called for each of two users, on one server.
fn set_up_users(name: Str) -> Customer {
  (admin, substitute, leaver) = (teacher(), invited("sub-{name}"), invited("left-{name}"))
  Customer {
    people: [copy substitute],
    staff: [copy admin],
    staff_only: ["/_calls/colleagues/*"],
    leavers: [(leaver, admin.new_call(Server.colleagues.remove(colleague_id("left-{name}"))))],
  }
}
