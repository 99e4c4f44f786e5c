import test_tabs { css }
import server/scenarios { stored_rows, wait }
import ./helpers {
  class_of, close_week, drawing, first_week, friday_class, listed, remove_pupil, rename_pupil,
  renaming, result_of, skip_days, teacher,
}
import ./main { play }
import ./register

with scenarios

test "on any day, the sample has earlier winners and a week that's ready to draw" {
  days = each(0, 4, 6)
  play(() => {
    ms_okafor = class_of([])
    skip_days(days)
    ms_okafor.send(Server.sample.load())
    register = ms_okafor.send(Server.register.of_week(none))
    expect register.sheet.unfinished_days().size == max(5 - days, 0)
    expect register.forgotten_week == first_week - 1
    expect result_of(ms_okafor, week: first_week - 2) is not none
    ms_okafor.send(drawing(ms_okafor, week: first_week - 1))
  })
}

test "README.md's example leads from signing in to the sample's winner" with test_tabs {
  days = each(0, 4, 6)
  play(() => {
    skip_days(days)
    tab = teacher().open_tab("/")
    tab.type("Name of the class", "Room 12")
    for label in [
      "Set up my class",
      "Load a sample class",
      "Register",
      "Open that week",
      "Go to the draw",
      "Draw the winner",
    ] {
      tab.click(label)
    }

    wait(10s)
    winner = result_of(teacher(), week: first_week - 1)?.winner.name else panic("it wasn't drawn")
    expect tab.is_visible("The winner is") and tab.texts(css(".ticket")) == [winner]
  })
}

test "the sample takes no real pupils, and leaves nothing behind" with test_tabs {
  play(() => {
    ms_okafor = class_of([])
    tab = ms_okafor.open_tab("/class")
    tab.click("Load a sample class")
    expect tab.is_visible("22 pupils in the draw")
    expect ms_okafor.send(Server.pupils.add("Ann")) fails e
      and e.message.contains("Clear the sample")

    ms_okafor.send(Server.register.set_closed(first_week, :tuesday, true))
    remove_pupil(ms_okafor, "Dev Patel")
    tab.click("Clear the sample class")
    tab.click("Clear it")
    expect tab.count(css("td .name")) == 0
    expect stored_rows("marks").is_empty() and stored_rows("draws").is_empty()
    expect stored_rows("closed_days").is_empty() and stored_rows("leavers").is_empty()
    ms_okafor.send(Server.pupils.add("Maya Stone"))
    expect listed(ms_okafor, "Maya Stone").username == "maya"
  })
}

test "the sample's pupils can't be renamed, but a real pupil of the same name can" with test_tabs {
  play(() => {
    ms_okafor = class_of([])
    tab = ms_okafor.open_tab("/class")
    tab.click("Load a sample class")
    tab.click("Actions for Amara Okoye")
    expect tab.is_visible("New sign-in slip") and tab.is_visible("Remove from class")
    expect not tab.is_visible("Rename")
    tab.press("escape")

    made_up = stored_rows("pupils")
    expect rename_pupil(ms_okafor, "Amara Okoye", "Ann Lee") fails e
      and e.message
        == "The sample's pupils can't be renamed. Clear the sample class, then add your own."
    expect stored_rows("pupils") == made_up

    tab.click("Clear the sample class")
    tab.click("Clear it")
    tab.type("Names, one on each line", "Amara Okoye")
    tab.click("Add to the class")
    tab.click("Actions for Amara Okoye")
    expect tab.is_visible("Rename")
    expect ms_okafor.send(renaming(ms_okafor, "Amara Okoye", "Ann Lee")) == "Ann Lee"
  })
}

test "the sample can't be used to erase a real draw" {
  play(() => {
    ms_okafor = friday_class([("Ann", "PPPPP")])
    ms_okafor.send(drawing(ms_okafor))
    remove_pupil(ms_okafor, "Ann")
    expect ms_okafor.send(Server.sample.load()) fails e and e.kind is :invalid
    expect ms_okafor.send(Server.sample.clear()) fails e and e.kind is :invalid
    expect result_of(ms_okafor)?.winner.name == "Ann"
  })
}

test "the sample has no draw for a week that had no school" {
  play(() => {
    ms_okafor = class_of([])
    close_week(ms_okafor, first_week - 3)
    ms_okafor.send(Server.sample.load())
    expect result_of(ms_okafor, week: first_week - 3) is none
    expect result_of(ms_okafor, week: first_week - 2) is not none
  })
}
