import test_tabs { css, open_tab }
import server/scenarios { anonymous, becomes_true, move_clock, wait }
import ./account
import ./colleagues
import ./helpers {
  as_pupil, class_of, colleague_id, fill_in_slip, friday_class, invited, listed, remove_pupil,
  rename_pupil, renaming, teacher, with_slip,
}
import ./main { play }
import ./pupil_week { PupilWeek }

with scenarios

test "pupils are listed by name, each with a username of their own" {
  play(() => {
    ms_okafor = class_of(["Zoë Park", " Émile\tRoy ", "", "Zoe Adams", "李明"])
    expect ms_okafor.send(Server.pupils.list()).map(it => "{it.name}: {it.username}")
      == ["Émile Roy: emile", "Zoe Adams: zoe2", "Zoë Park: zoe", "李明: pupil"]
  })
}

test "a list with a mistake in it adds nobody" {
  play(() => {
    expect teacher().send(Server.pupils.add("Ann")) fails e
      and e.message == "Set up the class first."
    ms_okafor = class_of(["Ann"])
    expect ms_okafor.send(Server.pupils.add("Bo\nANN")) fails e
      and e.message.contains("Add an initial")
    expect ms_okafor.send(Server.pupils.add("Bo\n{"x".repeat(41)}")) fails e
      and e.message.contains("40")
    expect ms_okafor.send(Server.pupils.add(" \n")) fails e and e.message.contains("at least one")
    expect ms_okafor.send(Server.pupils.list()).size == 1
  })
}

test "a pupil can be renamed, but not to a classmate's name" {
  play(() => {
    ms_okafor = class_of(["ann", "Bo"])
    expect rename_pupil(ms_okafor, "ann", "bo") fails e and e.kind is :invalid
    expect ms_okafor.send(renaming(ms_okafor, "ann", "Ann")) == "Ann"
  })
}

test "a renamed pupil keeps their username, their marks and their first week" {
  play(() => {
    ms_okafor = friday_class([("Ann", "PAEPP")])
    ann = as_pupil(ms_okafor, "Ann")
    before = ann.send(Server.pupil_week.mine(none))
    rename_pupil(ms_okafor, "Ann", "Di")
    expect ann.send(Server.pupil_week.mine(none)) == PupilWeek { ..before, name: "Di" }
    expect listed(ms_okafor, "Di").username == "ann"
  })
}

test "a new slip ends a password only when the teacher means it to" {
  play(() => {
    ms_okafor = class_of(["Ann"])
    (ann, id) = (as_pupil(ms_okafor, "Ann"), listed(ms_okafor, "Ann").id)
    expect ms_okafor.send(Server.pupils.new_slip(id, false)) fails e and e.code == "has_password"
    expect ann.send(Server.account.me()).role is :pupil

    code = ms_okafor.send(Server.pupils.new_slip(id, true))
    expect ann.send(Server.account.me()) fails e and e.kind is :signed_out
    expect anonymous().send(Server.account.sign_in("ann", "a-password")) fails e
      and e.message == "Those details don't match an account."
    expect with_slip("ann", code).send(Server.account.me()).username == "ann"
  })
}

test "a slip works for a week, or until a new one is made" {
  play(() => {
    ms_okafor = class_of(["Ann", "Bo"])
    (ann_id, bo_id) = (listed(ms_okafor, "Ann").id, listed(ms_okafor, "Bo").id)
    replaced = ms_okafor.send(Server.pupils.new_slip(ann_id, false))
    anns = ms_okafor.send(Server.pupils.new_slip(ann_id, false))
    bos = ms_okafor.send(Server.pupils.new_slip(bo_id, false))
    expect with_slip("ann", replaced) fails e and e.field == "code"
    move_clock(24h * 7 - 1m)
    expect with_slip("ann", anns).send(Server.account.me()).username == "ann"
    move_clock(2m)
    expect with_slip("bo", bos) fails e and e.field == "code"
  })
}

test "a removed pupil is signed out" {
  play(() => {
    ms_okafor = class_of(["Ann"])
    ann = as_pupil(ms_okafor, "Ann")
    remove_pupil(ms_okafor, "Ann")
    expect ann.send(Server.account.me()) fails e and e.kind is :signed_out
  })
}

test "pupils' accounts and adults' aren't mixed up" {
  play(() => {
    (ms_okafor, _) = (class_of(["Ann"]), invited("lee"))
    expect ms_okafor.send(Server.colleagues.invite("Ann", :teacher)) fails e and e.kind is :invalid
    expect ms_okafor.send(Server.colleagues.invite("kim", :pupil)) fails e and e.kind is :invalid
    expect ms_okafor.send(Server.colleagues.remove(listed(ms_okafor, "Ann").id)) fails e
      and e.kind is :invalid
    expect ms_okafor.send(Server.pupils.new_slip(colleague_id("lee"), true)) fails e
      and e.kind is :not_found
  })
}

// ## Through the page

test "the teacher adds, renames and removes pupils" with test_tabs {
  play(() => {
    tab = class_of([]).open_tab("/class")
    expect tab.is_visible("Who's in your class?")
    tab.type("Names, one on each line", "Cy\nAnn\nBo")
    tab.click("Add to the class")
    expect tab.is_visible("3 pupils in the draw")

    tab.click("Actions for Ann")
    tab.click("Rename")
    tab.type("Name", "Di")
    tab.click("Save")
    tab.click("Actions for Bo")
    tab.click("Remove from class")
    tab.click("Remove")
    expect tab.texts(css("td .name")) == ["Cy", "Di"]
  })
}

test "slips are made for those with no password, and let them in" with test_tabs {
  play(() => {
    ms_okafor = class_of(["Ann", "Bo", "Cy"])
    (bo, tab) = (as_pupil(ms_okafor, "Bo"), ms_okafor.open_tab("/class"))
    tab.click("Make 2 slips")
    expect tab.texts(css("dd.username")) == ["ann", "cy"]
    phone = open_tab("/", browser: "phone")
    phone.click("I have a sign-in slip")
    fill_in_slip(phone, "cy", tab.texts(css("dd.code"))[1])
    expect phone.is_visible("Sign out")

    tab.click("Done")
    tab.click("Actions for Bo")
    tab.click("New sign-in slip")
    expect bo.send(Server.account.me()).username == "bo"
    tab.click("Reset")
    expect tab.texts(css("dd.username")) == ["bo"]
  })
}

test "a pupil who chooses a password while slips are being made keeps it" with test_tabs {
  play(() => {
    ms_okafor = class_of(["Ann", "Bo", "Cy"])
    tab = ms_okafor.open_tab("/class")
    tab.set_network(:late_request(3s), only: "/_calls/pupils/new_slip")
    tab.click("Make 3 slips")
    bo = as_pupil(ms_okafor, "Bo")
    expect becomes_true(10s, () => tab.texts(css("dd.username")) == ["ann", "cy"])
    expect tab.is_visible("Bo has just chosen a password.")
    wait(10s)
    expect bo.send(Server.account.me()).username == "bo"
    expect with_slip("ann", tab.texts(css("dd.code"))[0]).send(Server.account.me()).username
      == "ann"
  })
}
