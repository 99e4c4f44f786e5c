import test_tabs { role }
import server/scenarios
import ./helpers { class_of, invited, teacher }
import ./main { play }

test "a class is set up once, by a teacher, in a real time zone" with scenarios {
  play(() => {
    setting_up = Server.classroom.set_up(Settings { name: "Room 12", zone: "Asia/Tokyo" })
    expect invited("lee").send(setting_up) fails e and e.kind is :forbidden
    expect class_of([], zone: "Mars/Olympus") fails e and e.message.contains("Choose a time zone")
    teacher().send(setting_up)
    expect teacher().send(setting_up) fails e and e.message.contains("already been set up")
  })
}

test "a change of settings doesn't overwrite one that it hasn't seen" with scenarios {
  play(() => {
    (ms_okafor, seen) = (class_of([]), Settings { name: "Room 12", zone: "UTC" })
    _ = ms_okafor.send(Server.classroom.update(Edit.of(seen, Settings { ..seen, name: "5B" })))
    late = Server.classroom.update(Edit.of(seen, Settings { ..seen, name: "5C" }))
    expect ms_okafor.send(late) fails _
    expect ms_okafor.send(Server.classroom.settings())?.name == "5B"
  })
}

test "the teacher sets up her class, and later moves it to another zone" with scenarios, test_tabs {
  play(() => {
    tab = teacher().open_tab("/")
    tab.type("Name of the class", "5B")
    tab.click("Set up my class")
    expect teacher().send(Server.classroom.settings()) == Settings { name: "5B", zone: "UTC" }

    tab.click("Settings and substitutes")
    tab.type("The school's time zone", "new york")
    tab.click(role(:option, "America/New York"))
    tab.click("Save")
    expect teacher().send(Server.classroom.settings())?.zone == "America/New_York"
  })
}
