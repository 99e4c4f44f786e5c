// The Absences page.
import calls
import test_tabs { BrowserTab, css, open_blank_tab, role }
import server/scenarios { becomes_true, wait }
import ../share/weight { from_letters }
import ./helpers {
  all_marks, as_pupil, class_of, class_with_ann, dates, drawing, excuse, first_week, friday_class,
  headline, invited, mark_week, notes_of, result_of, skip_days,
}
import ./main { play }
import ./notes

with scenarios, test_tabs

fn fill_in(tab: BrowserTab, first: Str, last: Str, reason: Str = "") {
  tab.type("First day", first)
  tab.type("Last day", last)
  tab.type("Reason", reason)
}

fn record(tab: BrowserTab, name: Str, first: Str, last: Str, reason: Str = "") {
  tab.click("Record a note")
  tab.type("Pupil", name)
  fill_in(tab, first, last, reason: reason)
  tab.click("Save")
}

fn withdraw(tab: BrowserTab, note: Str) {
  tab.click("Withdraw {note}")
  tab.click(css("dialog button", text: "Withdraw"))
}

fn listed_notes(tab: BrowserTab) -> List<Text> {
  tab.texts(css(".notes :is(.name, .dates, .ended, .reason)"))
}

fn listed_days(tab: BrowserTab) -> List<Text> { tab.texts(css("#owed :is(.name, .dates)")) }
fn warnings(tab: BrowserTab) -> List<Text> { tab.texts(css("main .alert p")) }

test "one press on an absent day opens a note for it, which can be changed and withdrawn" {
  play(() => {
    ms_okafor = class_with_ann("PAA")
    mark_week(ms_okafor, [("Cy", ".A...")])
    tab = ms_okafor.open_tab("/")
    tab.click("Absences")
    expect tab.is_visible("3 days still count as absent") and tab.is_visible("No notes yet.")
    expect listed_days(tab)
      == ["Tue, Mar 2, 2027", "Ann", "Tue, Mar 2, 2027", "Cy", "Wed, Mar 3, 2027", "Ann"]

    tab.click("Add note for Cy on Mar 2, 2027")
    expect tab.value("First day") == "2027-03-02" and tab.value("Last day") == "2027-03-02"
    tab.click("Save")
    record(tab, "Ann", "2027-03-01", "2027-03-04", reason: "Influenza")
    expect listed_notes(tab)
      == ["Ann", "Mar 1 to Mar 4, 2027", "Influenza", "Cy", "Mar 2, 2027", "Ended"]
    expect tab.is_visible("Nobody owes a note") and listed_days(tab).is_empty()

    tab.click("Change Ann's note for Mar 1 to Mar 4, 2027")
    tab.type("First day", "2027-03-03")
    tab.click("Save")
    expect listed_notes(tab)[..3] == ["Ann", "Mar 3 to Mar 4, 2027", "Influenza"]
    expect tab.is_visible("1 day still counts as absent")
      and listed_days(tab) == ["Tue, Mar 2, 2027", "Ann"]

    withdraw(tab, "Ann's note for Mar 3 to Mar 4, 2027")
    expect all_marks(ms_okafor) == ["PAA..", "PPP..", "PEP.."].map(from_letters)
    expect warnings(tab).is_empty()
  })
}

test "each absent day has its weekday, in any time zone" {
  zone = each("Pacific/Honolulu", "Pacific/Kiritimati")
  play(() => {
    class_with_ann("PAAAA").open_tab("/", browser: "laptop").close()  // This signs that browser in.
    tab = open_blank_tab(browser: "laptop")
    tab.set_time_zone(zone)
    tab.visit("/absences")
    expect tab.texts(css("#owed .dates"))
      == ["Tue, Mar 2, 2027", "Wed, Mar 3, 2027", "Thu, Mar 4, 2027", "Fri, Mar 5, 2027"]
  })
}

test "a weekday and a long name leave room for the button, on a phone or a laptop" {
  set_time_limit(2m)
  play(() => {
    tab = friday_class([("Wolfeschlegelsteinhausen Bergerdorff Jr.", "PPAPP")])
      .open_tab("/absences")
    for width in [390, 1280] {
      tab.resize(width, 800)
      (list, button) = (tab.bounding_box(css("#owed")), tab.bounding_box(css("#owed td button")))
      expect button.x + button.width <= list.x + list.width
    }
  })
}

test "on a phone, a note has a labeled cell for its reason only while it has one" {
  set_time_limit(2m)
  play(() => {
    ms_okafor = class_of(["Ann"])
    _ = excuse(ms_okafor, "Ann", dates(1, 4))
    (tab, cell) = (ms_okafor.open_tab("/absences"), css(".notes td:nth-child(3)"))
    tab.resize(390, 800)
    expect not tab.is_visible(cell)
    for (reason, is_shown) in [("Flu", true), ("  ", false)] {
      tab.click("Change Ann's note for Mar 1 to Mar 4, 2027")
      fill_in(tab, "2027-03-01", "2027-03-04", reason: reason)
      tab.click("Save")
      expect tab.is_visible(cell) == is_shown
    }

    // A wide table keeps the cell, so that its columns line up.
    tab.resize(1280, 800)
    expect tab.bounding_box(cell).x == tab.bounding_box(css(".notes th:nth-child(3)")).x
  })
}

test "a refused note says why, and keeps what was typed" {
  (first, last, length, why) = each(
    ("2027-03-01", "2028-03-01", 3, "A note can't end more than 365 days after today."),
    ("2027-02-28", "2027-03-01", 3, "A note can't start before March 1, 2027"),
    ("2027-03-04", "2027-03-03", 3, "A note can't end before it starts."),
    ("2027-03-01", "2027-03-01", 201, "Keep the reason to 200 characters."),
  )
  play(() => {
    ms_okafor = class_of(["Ann"])
    (tab, reason) = (ms_okafor.open_tab("/absences"), "x".repeat(length))
    record(tab, "Ann", first, last, reason: reason)
    expect tab.has_text(css(".field-error"), why) and notes_of(ms_okafor).is_empty()
    expect ["First day", "Last day", "Reason"].map(it => tab.value(it)) == [first, last, reason]

    fill_in(tab, "2027-03-01", "2028-02-29")
    tab.click("Save")
    expect listed_notes(tab)[..2] == ["Ann", "Mar 1, 2027 to Feb 29, 2028"]
  })
}

test "a save that's lost or repeated leaves one note" {
  play(() => {
    ms_okafor = class_of(["Ann"])
    tab = ms_okafor.open_tab("/absences")
    tab.set_network(
      each(:lost_request(1), :lost_reply(1), :repeat(2s)),
      only: "/_calls/notes/record",
    )
    record(tab, "Ann", "2027-03-01", "2027-03-04")
    wait(1m)
    expect notes_of(ms_okafor).size == 1 and not tab.is_visible("Save")
  })
}

test "pressing Save again, after the page has given up on a reply, leaves one note" {
  play(() => {
    ms_okafor = class_of(["Ann"])
    tab = ms_okafor.open_tab("/absences")
    tab.set_network(:lost_reply(100), only: "/_calls/notes/record")
    record(tab, "Ann", "2027-03-01", "2027-03-04")
    wait(2m)
    tab.set_network(:ok)
    tab.click("Save")
    expect notes_of(ms_okafor).size == 1 and not tab.is_visible("Save")
  })
}

test "a change to a note that someone else has changed is refused, and she's shown theirs" {
  play(() => {
    (ms_okafor, kim) = (class_of(["Ann"]), invited("kim", :teacher))
    _ = excuse(ms_okafor, "Ann", dates(1, 4))
    (hers, kims) = (ms_okafor.open_tab("/absences"), kim.open_tab("/absences"))
    for tab in [hers, kims] { tab.click("Change Ann's note for Mar 1 to Mar 4, 2027") }
    hers.type("Last day", "2027-03-05")
    fill_in(kims, "2027-03-01", "2027-03-09", reason: "Flu")
    kims.click("Save")
    wait(10s)
    hers.click("Save")
    expect hers.has_text(css(".form-error"), "changed") and hers.value("Last day") == "2027-03-05"
    expect hers.is_visible("Saved as Mar 1 to Mar 9, 2027: Flu") and notes_of(kim)[0].last.day == 9

    hers.click("Save")
    expect notes_of(kim).map(it => (Int(it.last.day), it.reason)) == [(5, some("Flu"))]
  })
}

test "a change to a note that someone else has withdrawn is refused" {
  play(() => {
    (ms_okafor, kim) = (class_of(["Ann"]), invited("kim", :teacher))
    _ = excuse(ms_okafor, "Ann", dates(1, 4))
    hers = ms_okafor.open_tab("/absences")
    hers.click("Change Ann's note for Mar 1 to Mar 4, 2027")
    hers.type("Reason", "Flu")
    withdraw(kim.open_tab("/absences"), "Ann's note for Mar 1 to Mar 4, 2027")
    wait(10s)
    hers.click("Save")
    expect hers.is_visible("That note has been withdrawn.") and hers.value("Reason") == "Flu"
    expect notes_of(kim).is_empty()
  })
}

test "a note stays if she cancels its withdrawal, or if it changes while she's being asked" {
  play(() => {
    (ms_okafor, kim) = (class_of(["Ann"]), invited("kim", :teacher))
    _ = excuse(ms_okafor, "Ann", dates(1, 4))
    hers = ms_okafor.open_tab("/absences")
    hers.click("Withdraw Ann's note for Mar 1 to Mar 4, 2027")
    hers.click("Cancel")
    expect hers.count(css("dialog")) == 0 and notes_of(kim).size == 1

    hers.click("Withdraw Ann's note for Mar 1 to Mar 4, 2027")
    _ = kim.send(Server.notes.change(calls.Seen.of(notes_of(kim)[0]), dates(1, 9)))
    wait(10s)
    hers.click(css("dialog button", text: "Withdraw"))
    expect hers.has_text(role(:alert), "changed") and notes_of(kim).size == 1
  })
}

test "Escape closes the Withdraw question and leaves the note, and she can be asked again" {
  play(() => {
    ms_okafor = friday_class([("Ann", "PAAPP"), ("Bo", "PPPPP")])
    tab = ms_okafor.open_tab("/absences")
    record(tab, "Ann", "2027-03-02", "2027-03-03")
    tab.click("Withdraw Ann's note for Mar 2 to Mar 3, 2027")
    expect tab.count(css("dialog")) == 1
    tab.press("escape")
    expect tab.count(css("dialog")) == 0 and notes_of(ms_okafor).size == 1

    withdraw(tab, "Ann's note for Mar 2 to Mar 3, 2027")
    expect headline(tab) == "2 days still count as absent"
  })
}

test "a note stops an open draw screen once, and withdrawing it leaves the result" {
  play(() => {
    ms_okafor = class_with_ann("PAAAA")
    ann = as_pupil(ms_okafor, "Ann").open_tab("/week")
    expect ann.is_visible("Your chance in Friday's draw is 9.1%")
    (stage, tab) =
      (ms_okafor.open_tab("/register/draw/2027-03-01"), ms_okafor.open_tab("/absences"))
    before_the_note = stage.screen()
    record(tab, "Ann", "2027-03-02", "2027-03-05")
    wait(10s)
    expect stage.screen() == before_the_note and not before_the_note.lower_ascii().contains("absen")
    stage.click("Draw the winner")
    wait(10s)
    expect result_of(ms_okafor) is none
    stage.click("Draw the winner")
    wait(10s)
    expect result_of(ms_okafor)?.entries[0].tickets == 60 and warnings(tab).is_empty()

    withdraw(tab, "Ann's note for Mar 2 to Mar 5, 2027")
    expect warnings(tab)
      == ["The week of Mar 1 is already drawn. Its squares have changed, but its result stands."]
    expect becomes_true(10s, () => ann.count(css(".days .square.absent")) == 4)
    expect ann.is_visible("You had 60 tickets in the hat, for a chance of 33.3%.")
  })
}

test "recording or changing a note names each drawn week whose squares it changes" {
  play(() => {
    ms_okafor = class_with_ann("PAAAA")
    ms_okafor.send(drawing(ms_okafor))
    skip_days(7)
    mark_week(ms_okafor, [("Ann", "APPPP"), ("Bo", "PPPPP"), ("Cy", "PPPPP")], week: first_week + 1)
    ms_okafor.send(drawing(ms_okafor, week: first_week + 1))
    tab = ms_okafor.open_tab("/absences")
    record(tab, "Ann", "2027-03-02", "2027-03-09")
    expect warnings(tab) == [
      "The weeks of Mar 1 and Mar 8 are already drawn. Their squares have changed, but their results stand.",
    ]

    tab.click("Change Ann's note for Mar 2 to Mar 9, 2027")
    tab.type("Last day", "2027-03-05")
    tab.click("Save")
    expect warnings(tab).size == 1 and warnings(tab)[0].starts_with("The week of Mar 8 is already")
    tab.click("OK")
    expect warnings(tab).is_empty()
  })
}

test "a substitute sees the lists with no reasons or buttons, and a pupil doesn't see them" {
  play(() => {
    ms_okafor = class_with_ann("PAA")
    _ = excuse(ms_okafor, "Ann", dates(3, 4, reason: "Influenza"))
    lees = invited("lee").open_tab("/")
    lees.click("Absences")
    expect listed_notes(lees) == ["Ann", "Mar 3 to Mar 4, 2027"]
    expect listed_days(lees) == ["Tue, Mar 2, 2027", "Ann"]
    expect lees.count(css("main td button, main .primary")) == 0
    expect not lees.received_text().contains("Influenza")

    anns = as_pupil(ms_okafor, "Ann").open_tab("/absences")
    expect anns.is_visible("You don't have permission to do that.")
  })
}

test "every absent day can be reached, even if there are too many for one page" {
  set_time_limit(2m)
  play(() => {
    names = List.filled_by(101, n => "Pupil {n.zero_pad(3)}")
    ms_okafor = class_of(names.map(name => name[..]))
    skip_days(4)
    for name in names { mark_week(ms_okafor, [(name, "AAAAA")]) }
    tab = ms_okafor.open_tab("/absences")
    expect tab.is_visible("505 days still count as absent")
    tab.click("Next page")
    expect listed_days(tab).size == 10
      and listed_days(tab)[8..] == ["Fri, Mar 5, 2027", "Pupil 100"]
  })
}
