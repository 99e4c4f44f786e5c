import test_tabs { css, open_tab }
import server/scenarios { anonymous, becomes_true, move_clock, wait }
import ./account
import ./colleagues
import ./helpers {
  as_pupil, class_of, colleague_id, fill_in_slip, friday_class, invited, listed, remove_pupil,
  rename_pupil, renaming, teacher, with_slip,
}
import ./main { play }
import ./pupil_week { PupilWeek }

with scenarios

test "pupils are listed by name, each with a username of their own" {
  play(() => {
    ms_okafor = class_of(["Zoë Park", " Émile\tRoy ", "", "Zoe Adams", "李明"])
    expect ms_okafor.send(Server.pupils.list()).map(it => "{it.name}: {it.username}")
      == ["Émile Roy: emile", "Zoe Adams: zoe2", "Zoë Park: zoe", "李明: pupil"]
  })
}

test "a name that's written surname first gets its username from the word after the comma" {
  play(() => {
    pasted: [Str] = ["Smith, Ann", "Jones,Cy", "de la Cruz, Zoë Marie", "Eve,", "Dee Lee"]
    ms_okafor = class_of(["Ann", "Bo"])
    ms_okafor.send(Server.pupils.add(pasted.join("\n")))
    expect pasted.map(name => listed(ms_okafor, name).username)
      == ["ann2", "cy", "zoe", "eve", "dee"]

    // README.md gives this limit.
    ms_okafor.send(Server.pupils.add("Dee Lee, Jr."))
    expect listed(ms_okafor, "Dee Lee, Jr.").username == "jr"
  })
}

test "a username isn't an adult's, a number after a comma, or longer than 20 letters" {
  play(() => {
    pasted: [Str] = ["Lee Wong", "Park, 2", "Wolfeschlegelsteinhausen Bergerdorff"]
    ms_okafor = friday_class([("Ann", "PAAPP"), ("Bo", "PPPPP")])
    _ = invited("lee")
    ms_okafor.send(Server.pupils.add(pasted.join("\n")))
    expect pasted.map(name => listed(ms_okafor, name).username)
      == ["lee2", "park", "wolfeschlegelsteinha"]
  })
}

test "a pupil who has their surname for a username still signs in with it" {
  play(() => {
    ms_okafor = class_of(["Smith"])
    rename_pupil(ms_okafor, "Smith", "Smith, Bo")
    expect as_pupil(ms_okafor, "Smith, Bo").send(Server.account.me()).username == "smith"
  })
}

test "a list with a mistake in it adds nobody" {
  play(() => {
    expect teacher().send(Server.pupils.add("Ann")) fails e
      and e.message == "Set up the class first."
    ms_okafor = class_of(["Ann"])
    expect ms_okafor.send(Server.pupils.add("Bo\nANN")) fails e
      and e.message.contains("Add an initial")
    expect ms_okafor.send(Server.pupils.add("Bo\n{"x".repeat(41)}")) fails e
      and e.message.contains("40")
    expect ms_okafor.send(Server.pupils.add(" \n")) fails e and e.message.contains("at least one")
    expect ms_okafor.send(Server.pupils.list()).size == 1
  })
}

test "a stray or invisible space doesn't tell two names apart" {
  twin = each("Ann  Lee", "Ann\u{a0}Lee", "Ann \tLee", "Ann Lee\u{200b}")
  play(() => {
    ms_okafor = class_of(["Ann Lee"])
    expect ms_okafor.send(Server.pupils.add(twin)) fails e and e.message.contains("Add an initial")
  })
}

test "a Turkish i or a blank Braille cell doesn't tell two names apart, but another accent does" {
  twin = each("ipek", "ışık", "Ann\u{2800}")
  play(() => {
    ms_okafor = class_of(["Ann", "Bo", "İpek", "Işık", "Zoe", "Zoë"])
    expect ms_okafor.send(Server.pupils.add(twin)) fails e and e.message.contains("Add an initial")
    expect rename_pupil(ms_okafor, "Bo", twin) fails e and e.message.contains("Add an initial")
  })
}

test "a blank Braille cell is a space, so it isn't a name by itself" {
  play(() => {
    ms_okafor = class_of(["Kim\u{2800}Park", "\u{2800}"])
    expect ms_okafor.send(Server.pupils.list()).map(it => "{it.name}: {it.username}")
      == ["Kim Park: kim"]
    expect rename_pupil(ms_okafor, "Kim Park", "\u{2800}") fails e
      and e.message == "Enter a name that can be seen."
  })
}

table Gap   | text: Str {
  space     | " "
  tab       | "\t"
  no_break  | "\u{a0}"
  thin      | "\u{2009}"
  wide      | "\u{3000}"
  next_line | "\u{2028}"
  braille   | "\u{2800}"
}

table Unseen    | text: Str {
  nothing       | ""
  zero_width    | "\u{200b}"
  joiner        | "\u{200d}"
  soft_hyphen   | "\u{ad}"
  left_to_right | "\u{200e}"
  byte_order    | "\u{feff}"
  control       | "\u{1}"
}

table FirstName | text: Str    | reads_as: Str {
  plain         | "Zoe"        | "zoe"
  capitals      | "ZOE"        | "zoe"
  accented      | "Zo\u{eb}"   | "zoë"
  combined      | "Zoe\u{308}" | "zoë"
}

type Padding = List<(Unseen, Gap)> where it.size <= 2

// A way of typing or pasting a name, of which only the first name and the initial can be seen.
data Spelling {
  start: Padding,
  first_name: FirstName,
  middle: Padding,
  gap: Gap,
  has_initial: Bool,
  end: Padding,
  last: Unseen,
}

fn Spelling.text(self) -> Text {
  surname = if @has_initial { "Park B" } else { "Park" }
  first = "{padded(@start)}{@first_name.text}{padded(@middle)}"
  "{first}{@gap.text}{surname}{padded(@end)}{@last.text}"
}

fn padded(padding: Padding) -> Text {
  padding.map(((unseen, gap)) => "{unseen.text}{gap.text}").join("")
}

test "a name is refused just when it reads as a classmate's" (one: Spelling, other: Spelling) {
  set_time_limit(5m)
  are_twins =
    one.first_name.reads_as == other.first_name.reads_as and one.has_initial == other.has_initial
  play(() => {
    ms_okafor = class_of([one.text(), "Bo"])
    id = listed(ms_okafor, "Bo").id
    change = renaming(ms_okafor, "Bo", other.text())
    expect ms_okafor.post_call(change).status() == if are_twins { 400 } else { 200 }
    ms_okafor.send(Server.pupils.remove(id))
    adding = Server.pupils.add(other.text())
    expect ms_okafor.post_call(adding).status() == if are_twins { 400 } else { 200 }
  })
}

table GivenName | text: Str   | username: Str {
  short         | "Cy"        | "cy"
  accented      | "Zoë"       | "zoe"
  with_middle   | "Ann Marie" | "ann"
  hyphenated    | "Mary-Jo"   | "maryjo"
  no_latin      | "明"        | "pupil"
}

table Surname | text: Str {
  plain       | "Smith"
  three_words | "de la Cruz"
  apostrophe  | "O'Neil"
}

type Order = given_first | given_alone | stray_comma | surname_first | with_suffix

// A name as a school's list may have it, with any padding around its commas.
data ListEntry { given: GivenName, surname: Surname, order: Order, before: Padding, after: Padding }

fn ListEntry.text(self) -> Text {
  comma = "{padded(@before)},{padded(@after)}"
  match @order {
    :given_first => "{@given.text} {@surname.text}"
    :given_alone => "{@given.text}{comma}"
    :stray_comma => "{@given.text} {@surname.text}{comma}"
    :surname_first => "{@surname.text}{comma}{@given.text}"
    :with_suffix => "{@surname.text}{comma}{@given.text}{comma}Jr."
  }
}

test "a username comes from the first name, however the list is written" (entry: ListEntry) {
  set_time_limit(5m)
  play(() => {
    expect class_of([entry.text()]).send(Server.pupils.list()).map(it => it.username)
      == [entry.given.username]
  })
}

test "a name's spacing is tidied, and one with nothing to see isn't a name" {
  play(() => {
    ms_okafor = class_of(["Kim\u{a0} Park", "\u{200e}"])
    expect ms_okafor.send(Server.pupils.list()).map(it => "{it.name}: {it.username}")
      == ["Kim Park: kim"]
    expect rename_pupil(ms_okafor, "Kim Park", "\u{ad}") fails e
      and e.message == "Enter a name that can be seen."
  })
}

test "a pupil can be renamed, but not to a classmate's name" {
  play(() => {
    ms_okafor = class_of(["ann", "Bo"])
    expect rename_pupil(ms_okafor, "ann", "bo") fails e and e.kind is :invalid
    expect ms_okafor.send(renaming(ms_okafor, "ann", "Ann")) == "Ann"
  })
}

test "a renamed pupil keeps their username, their marks and their first week" {
  play(() => {
    ms_okafor = friday_class([("Ann", "PAEPP")])
    ann = as_pupil(ms_okafor, "Ann")
    before = ann.send(Server.pupil_week.mine(none))
    rename_pupil(ms_okafor, "Ann", "Di")
    expect ann.send(Server.pupil_week.mine(none)) == PupilWeek { ..before, name: "Di" }
    expect listed(ms_okafor, "Di").username == "ann"
  })
}

test "a new slip ends a password only when the teacher means it to" {
  play(() => {
    ms_okafor = class_of(["Ann"])
    (ann, id) = (as_pupil(ms_okafor, "Ann"), listed(ms_okafor, "Ann").id)
    expect ms_okafor.send(Server.pupils.new_slip(id, false)) fails e and e.code == "has_password"
    expect ann.send(Server.account.me()).role is :pupil

    code = ms_okafor.send(Server.pupils.new_slip(id, true))
    expect ann.send(Server.account.me()) fails e and e.kind is :signed_out
    expect anonymous().send(Server.account.sign_in("ann", "a-password")) fails e
      and e.message == "Those details don't match an account."
    expect with_slip("ann", code).send(Server.account.me()).username == "ann"
  })
}

test "a slip works for a week, or until a new one is made" {
  play(() => {
    ms_okafor = class_of(["Ann", "Bo"])
    (ann_id, bo_id) = (listed(ms_okafor, "Ann").id, listed(ms_okafor, "Bo").id)
    replaced = ms_okafor.send(Server.pupils.new_slip(ann_id, false))
    anns = ms_okafor.send(Server.pupils.new_slip(ann_id, false))
    bos = ms_okafor.send(Server.pupils.new_slip(bo_id, false))
    expect with_slip("ann", replaced) fails e and e.field == "code"
    move_clock(24h * 7 - 1m)
    expect with_slip("ann", anns).send(Server.account.me()).username == "ann"
    move_clock(2m)
    expect with_slip("bo", bos) fails e and e.field == "code"
  })
}

test "a removed pupil is signed out" {
  play(() => {
    ms_okafor = class_of(["Ann"])
    ann = as_pupil(ms_okafor, "Ann")
    remove_pupil(ms_okafor, "Ann")
    expect ann.send(Server.account.me()) fails e and e.kind is :signed_out
  })
}

test "pupils' accounts and adults' aren't mixed up" {
  play(() => {
    (ms_okafor, _) = (class_of(["Ann"]), invited("lee"))
    expect ms_okafor.send(Server.colleagues.invite("Ann", :teacher)) fails e and e.kind is :invalid
    expect ms_okafor.send(Server.colleagues.invite("kim", :pupil)) fails e and e.kind is :invalid
    expect ms_okafor.send(Server.colleagues.remove(listed(ms_okafor, "Ann").id)) fails e
      and e.kind is :invalid
    expect ms_okafor.send(Server.pupils.new_slip(colleague_id("lee"), true)) fails e
      and e.kind is :not_found
  })
}

// ## Through the page

test "the teacher adds, renames and removes pupils" with test_tabs {
  play(() => {
    tab = class_of([]).open_tab("/class")
    expect tab.is_visible("Who's in your class?")
    tab.type("Names, one on each line", "Cy\nAnn\nBo")
    tab.click("Add to the class")
    expect tab.is_visible("3 pupils in the draw")

    tab.click("Actions for Ann")
    tab.click("Rename")
    tab.type("Name", "Di")
    tab.click("Save")
    tab.click("Actions for Bo")
    tab.click("Remove from class")
    tab.click("Remove")
    expect tab.texts(css("td .name")) == ["Cy", "Di"]
  })
}

test "slips are made for those with no password, and let them in" with test_tabs {
  play(() => {
    ms_okafor = class_of(["Ann", "Bo", "Cy"])
    (bo, tab) = (as_pupil(ms_okafor, "Bo"), ms_okafor.open_tab("/class"))
    tab.click("Make 2 slips")
    expect tab.texts(css("dd.username")) == ["ann", "cy"]
    phone = open_tab("/", browser: "phone")
    phone.click("I have a sign-in slip")
    fill_in_slip(phone, "cy", tab.texts(css("dd.code"))[1])
    expect phone.is_visible("Sign out")

    tab.click("Done")
    tab.click("Actions for Bo")
    tab.click("New sign-in slip")
    expect bo.send(Server.account.me()).username == "bo"
    tab.click("Reset")
    expect tab.texts(css("dd.username")) == ["bo"]
  })
}

test "a pupil who chooses a password while slips are being made keeps it" with test_tabs {
  play(() => {
    ms_okafor = class_of(["Ann", "Bo", "Cy"])
    tab = ms_okafor.open_tab("/class")
    tab.set_network(:late_request(3s), only: "/_calls/pupils/new_slip")
    tab.click("Make 3 slips")
    bo = as_pupil(ms_okafor, "Bo")
    expect becomes_true(10s, () => tab.texts(css("dd.username")) == ["ann", "cy"])
    expect tab.is_visible("Bo has just chosen a password.")
    wait(10s)
    expect bo.send(Server.account.me()).username == "bo"
    expect with_slip("ann", tab.texts(css("dd.code"))[0]).send(Server.account.me()).username
      == "ann"
  })
}
