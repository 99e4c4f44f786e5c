// The draw's screen, and what the class can read on it.
import calls
import test_tabs { BrowserTab, css, role }
import server/scenarios { TestClient, becomes_true, wait }
import ./helpers { dates, excuse, friday_class, invited, mark_week, notes_of, remove_pupil }
import ./main { play }
import ./notes
import ./pupils

with scenarios, test_tabs

test "the teacher draws in front of the class, once, whatever the network does" {
  play(() => {
    ms_okafor = friday_class([("Ann", "AAAAA"), ("Bo", "PPAEP")])
    tab = ms_okafor.open_tab("/register/draw/2027-03-01")
    tab.set_network(each(:ok, :lost_request(1), :lost_reply(1), :repeat(2s)))
    tab.click("Draw the winner")
    expect not tab.is_visible("The winner is")
    expect becomes_true(45s, () => tab.is_visible("The winner is"))
    expect tab.texts(css(".ticket")) == ["Bo"] and not tab.is_visible("Draw the winner")
    expect not tab.screen().contains("%") and not tab.screen().contains("45")
  })
}

test "the class's screen looks the same whatever the marks, and rolls every name" {
  play(() => {
    ms_okafor = friday_class([("Ann", "PPPPP"), ("Bo", "PPPPP")])
    tab = ms_okafor.open_tab("/register/draw/2027-03-01")
    with_full_marks = tab.screen()
    mark_week(ms_okafor, [("Ann", "AAAAA"), ("Bo", "PPAEP")])
    tab.reload()
    expect tab.screen() == with_full_marks

    tab.click("Draw the winner")
    expect becomes_true(5s, () => tab.has_text(css(".ticket"), "Ann"))
    expect becomes_true(10s, () => tab.is_visible("The winner is"))
    expect not tab.screen().contains("Ann")
  })
}

test "a week that can't be drawn says why, and has no button" {
  (monday, why) = each(
    ("2027-03-01", "Nobody has a ticket, so there's nothing to draw."),
    ("2027-03-08", "The draw opens on Friday."),
  )
  play(() => {
    ms_okafor = friday_class([("Ann", "PAAPP"), ("Bo", "PPPPP")])
    mark_week(ms_okafor, [("Ann", "AAAAA"), ("Bo", "AAAAA")])
    tab = ms_okafor.open_tab("/register/draw/{monday}")
    expect tab.is_visible(why) and not tab.is_visible("Draw the winner")
  })
}

test "the draw's own refusals and delays are shown" {
  play(() => {
    ms_okafor = friday_class([("Ann", "PAAPP"), ("Bo", "PPPPP")])
    tab = ms_okafor.open_tab("/register/draw/2027-03-01")
    _ = excuse(ms_okafor, "Ann", dates(2, 3))
    wait(10s)
    tab.click("Draw the winner")
    expect tab.has_text(role(:alert), "changed")

    wait(1s)
    tab.set_network(:offline)
    tab.click("Draw the winner")
    wait(6s)
    expect tab.screen().contains("Waiting for the server.") and tab.count(role(:alert)) == 0
    wait(1m)
    expect tab.has_text(role(:alert), "The server can't be reached.")
  })
}

// ## After she has been busy with notes

const anns_note = "Ann's note for Mar 2 to Mar 3, 2027"

fn class_with_a_note() -> TestClient {
  ms_okafor = friday_class([("Ann", "PAAPP"), ("Bo", "PPPPP")])
  _ = excuse(ms_okafor, "Ann", dates(2, 3))
  ms_okafor
}

fn open_absences(staff: TestClient) -> BrowserTab {
  tab = staff.open_tab("/register")
  tab.click("Absences")
  tab
}

fn withdraw_notes(staff: TestClient) {
  for note in notes_of(staff) { _ = staff.send(Server.notes.withdraw(calls.Seen.of(note))) }
}

// Draws, and compares the screen with that of a browser in which nothing else has been done.
fn expect_a_clean_draw(tab: BrowserTab, staff: TestClient) {
  tab.click("Register")
  tab.click("Go to the draw")
  untouched = staff.open_tab("/register/draw/2027-03-01", browser: "projector")
  expect tab.screen() == untouched.screen()
  tab.click("Draw the winner")
  expect tab.is_disabled("Draw the winner")
  expect not tab.screen().contains("lice") and not tab.screen().contains("note")
  wait(10s)
  expect tab.is_visible("The winner is") and tab.screen() == untouched.screen()

  // She may well show this next.
  tab.click("Winners")
  expect not tab.screen().contains("lice") and not tab.screen().contains("note")
}

test "an unsaved reason doesn't reach the draw's screen" {
  set_time_limit(2m)
  (is_change, way) = (each(false, true), each("reload", "back", "close"))
  play(() => {
    ms_okafor = class_with_a_note()
    var tab = open_absences(ms_okafor)
    tab.click(if is_change { "Change {anns_note}" } else { "Record a note" })
    if not is_change { tab.type("Pupil", "Ann") }
    tab.type("Reason", "Ann has head lice")
    match way {
      "reload" => tab.reload()
      "back" => {
        tab.back()
        tab.click("Absences")
      }
      else => {
        tab.close()
        tab = ms_okafor.open_tab("/absences")
      }
    }

    expect_a_clean_draw(tab, ms_okafor)
  })
}

test "a Withdraw question that she leaves by Back doesn't reach the draw's screen" {
  play(() => {
    ms_okafor = class_with_a_note()
    tab = open_absences(ms_okafor)
    tab.click("Withdraw {anns_note}")
    expect tab.is_visible("Withdraw {anns_note}?")
    tab.back()
    expect_a_clean_draw(tab, ms_okafor)
    expect notes_of(ms_okafor).size == 1
  })
}

test "a Withdraw question doesn't reach the draw's screen if a colleague withdraws the note first" {
  play(() => {
    (ms_okafor, kim) = (class_with_a_note(), invited("kim", :teacher))
    tab = open_absences(ms_okafor)
    tab.click("Withdraw {anns_note}")
    withdraw_notes(kim)
    wait(10s)
    expect_a_clean_draw(tab, ms_okafor)
  })
}

test "a note's late refusal doesn't reach the draw's screen, and waits for her on the register" {
  play(() => {
    tab = class_with_a_note().open_tab("/register/draw/2027-03-01")
    tab.click("Back to the register")
    tab.click("Absences")
    tab.click("Change {anns_note}")
    tab.type("First day", "2027-02-01")
    tab.set_network(:late_reply(1s))
    tab.click("Save")
    tab.back()
    tab.back()
    wait(10s)
    expect tab.is_visible("Draw the winner") and not tab.screen().contains("Ann")
    expect tab.is_visible("A message from another page is waiting on the register.")
    tab.click("Back to the register")
    expect tab.screen().contains("A note can't start before March 1, 2027")
  })
}

// ## Whatever she did before

type Business = record | change | refused_save | save | ask | withdraw | mark | remove_pupil
type Network = ok | late_reply | lost_reply | offline
type Meddling = nothing | withdraws_note | removes_pupil
type Exit = back | back_and_forward | reload | close
data Detour { business: Business, network: Network, meddling: Meddling, exit: Exit }
type Detours = List<Detour> where 1 <= it.size <= 2

// Every line that the screen may have.
const fit_for_the_class: [Str] = [
  "at /register/draw/2027-03-01",
  "[The Friday Draw] [Register] [Winners] [Rules] [Class] [Your account: teacher@example.com] [Sign out]",
  "Room 12 · Week of Mar 1, 2027",
  "Whose ticket will it be?",
  "?",
  "Ann",
  "Bo",
  "[Draw the winner]",
  "[Draw the winner, disabled]",
  "A week is drawn once, and the result is final.",
  "The winner is",
  "Everyone starts fresh on Monday.",
  "[Back to the register]",
  "A message from another page is waiting on the register.",
  "Waiting for the server. Please keep this page open. [Dismiss]",
  "The change that this page was checking on was saved after all. [Dismiss]",
]

fn unfit_lines(tab: BrowserTab) -> List<Text> {
  tab.screen().lines().filter(line => not fit_for_the_class.has(line)).map(line => Text(line))
}

// She starts on something, and the network or a colleague may get in her way.
fn begin(tab: BrowserTab, detour: Detour, kim: TestClient) {
  tab.click(match detour.business {
    :mark => "Register"
    :remove_pupil => "Class"
    else => "Absences"
  })

  match detour.business {
    :record => {
      tab.click("Record a note")
      tab.type("Reason", "Ann has head lice")
    }
    :change | :refused_save | :save => {
      tab.click("Change {anns_note}")
      tab.type("Reason", "Ann has head lice")
      if detour.business is :refused_save { tab.type("First day", "2027-02-01") }
    }
    :ask | :withdraw => tab.click("Withdraw {anns_note}")
    :mark => {}
    :remove_pupil => {
      tab.click("Actions for Ann")
      tab.click("Remove from class")
    }
  }

  tab.set_network(
    match detour.network {
      :ok => :ok
      :late_reply => :late_reply(1s)
      :lost_reply => :lost_reply(100)
      :offline => :offline
    },
    optional: true,
  )

  match detour.business {
    :refused_save | :save => tab.click("Save")
    :withdraw => tab.click(css("dialog button", text: "Withdraw"))
    :mark => tab.click("Ann: Absent")
    else => {}
  }

  match detour.meddling {
    :nothing => {}
    :withdraws_note => withdraw_notes(kim)
    :removes_pupil => remove_pupil(kim, "Ann")
  }

  if detour.network is not :late_reply { wait(1m) }
  tab.set_network(:ok)
}

// Puts Ann and her note back as they were.
fn restore(kim: TestClient) {
  if kim.send(Server.pupils.list()).size == 1 { kim.send(Server.pupils.add("Ann")) }
  mark_week(kim, [("Ann", "PAAPP")])
  withdraw_notes(kim)
  _ = excuse(kim, "Ann", dates(2, 3))
}

test "the draw's screen has only its own words, whatever she did before" (detours: Detours) {
  set_time_limit(5m)
  play(() => {
    (ms_okafor, kim) = (class_with_a_note(), invited("kim", :teacher))
    var tab = ms_okafor.open_tab("/register/draw/2027-03-01")
    for detour in detours {
      tab.click("Back to the register")
      tab.click("Rules")
      begin(tab, detour, kim)
      match detour.exit {
        :back => tab.back()
        :back_and_forward => {
          tab.back()
          tab.forward()
          tab.back()
        }
        :reload => tab.reload()
        :close => {
          address = tab.address()
          tab.close()
          tab = ms_okafor.open_tab(address)
        }
      }

      wait(20s)
      restore(kim)
      wait(10s)
      tab.click("Register")
      tab.click("Go to the draw")
      expect unfit_lines(tab) == []
    }

    tab.click("Draw the winner")
    expect unfit_lines(tab) == []
    wait(10s)
    expect unfit_lines(tab) == [] and tab.is_visible("The winner is")
  })
}
