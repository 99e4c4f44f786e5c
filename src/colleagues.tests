import tasks
import test_tabs { css }
import server/scenarios { wait }
import ./account
import ./helpers { class_of, colleague_id, invited, teacher, with_slip }
import ./main { play }
import ./pupils

test "a substitute can't list, invite or remove anyone" with scenarios {
  play(() => {
    (lee, _) = (invited("lee"), invited("kim"))
    expect lee.send(Server.colleagues.list()) fails e and e.kind is :forbidden
    expect lee.send(Server.colleagues.invite("mal", :substitute)) fails e and e.kind is :forbidden
    expect lee.send(Server.colleagues.remove(colleague_id("kim"))) fails e
      and e.message == "Only a teacher can do that."
  })
}

test "a teacher can remove another, even the first, but not themselves" with scenarios {
  play(() => {
    (first, kim) = (teacher(), invited("kim", :teacher))
    (first_id, kim_id) = (colleague_id("teacher@example.com"), colleague_id("kim"))
    kim.send(Server.colleagues.remove(first_id))
    expect first.send(Server.colleagues.list()) fails e and e.kind is :signed_out
    expect kim.send(Server.colleagues.remove(kim_id)) fails e and e.kind is :forbidden
  })
}

test "if two teachers remove each other at once, one is left" with scenarios {
  play(() => {
    both = [teacher(), invited("kim", :teacher)]
    ids = [colleague_id("kim"), colleague_id("teacher@example.com")]
    simulate(only: [], () => {
      _ = tasks.map_index(2, i => both[i].post_call(Server.colleagues.remove(ids[i])).status())
      expect both.count(it => it.post_call(Server.colleagues.list()).status() == 200) == 1
    })
  })
}

test "a removed adult's open register is sent nothing more" with scenarios, test_tabs {
  role = each(Role.substitute, Role.teacher)
  play(() => {
    ms_okafor = class_of(["Ann"])
    tab = invited("lee", role).open_tab("/register")
    ms_okafor.send(Server.pupils.add("Quentin"))
    wait(10s)
    ms_okafor.send(Server.colleagues.remove(colleague_id("lee")))
    ms_okafor.send(Server.pupils.add("Ximena"))
    wait(10s)
    expect tab.received_text().contains("Quentin") and not tab.received_text().contains("Ximena")
    expect tab.is_visible("Your session has ended.")
  })
}

test "a teacher who has been removed can't come back with a slip that they made" with scenarios {
  play(() => {
    code = invited("kim", :teacher).send(Server.colleagues.invite("spare", :teacher))
    teacher().send(Server.colleagues.remove(colleague_id("kim")))
    expect with_slip("spare", code) fails e and e.field == "code"
  })
}

test "a teacher gives a substitute a slip, and later removes them" with scenarios, test_tabs {
  play(() => {
    tab = teacher().open_tab("/class/settings")
    tab.type("Their username", "lee")
    tab.click("Make their slip")
    lee = with_slip("lee", tab.texts(css("dd.code"))[0])
    expect lee.send(Server.account.me()).role is :substitute

    tab.click("Done")
    tab.click("Remove lee")
    tab.click("Remove")
    expect lee.send(Server.account.me()) fails e and e.kind is :signed_out
  })
}
