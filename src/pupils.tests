import server/scenarios { anonymous }
import ./account { teacher }
import ./main { play }

test "the class list starts empty, and a visitor can't read it" with scenarios {
  play(() => {
    expect teacher().send(Server.pupils.list()).is_empty()
    expect anonymous().send(Server.pupils.list()) fails e and e.kind is :signed_out
  })
}
