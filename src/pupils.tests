import server/scenarios
import ./account { joined, signed_in }
import ./main { play }

test "the class list starts empty, and only staff can read it" with scenarios {
  play(() => {
    expect signed_in("admin").send(Server.pupils.list()).is_empty()
    expect joined("ann").send(Server.pupils.list()) fails e and e.kind is :forbidden
  })
}
