// Scenes run the real main on a simulated network, disk and clock. Each starts on Monday
// 2027-03-01, just after 09:00 UTC.
import test_tabs { css, open_tab }
import server/scenarios
import ./helpers { teacher }  // so that stet eval has it

pub fn play(scene: fn()) {
  settings: [Str] = ["ADMIN_EMAIL=teacher@example.com", "ADMIN_PASSWORD=a-password"]
  scenarios.run(main, settings: settings, scene)
}

test "a server with no settings starts, and says how to add the teacher" with scenarios, test_tabs {
  scenarios.run(main, () => { expect open_tab("/").has_text(css("main"), "ADMIN_EMAIL") })
}

test "a visitor can see how marks become tickets, and try a week" with scenarios, test_tabs {
  play(() => {
    tab = open_tab("/")
    expect tab.texts(css(".examples b")) == [60, 60, 60, 48, 24].map(count => "{count} tickets")
    expect tab.is_visible("45 tickets, for coming on 3 of 4 days.")
    tab.click("Monday: Present")
    expect tab.is_visible("30 tickets, for coming on 2 of 4 days.")
      and tab.count(css(".held")) == 30
    tab.click("Monday: Absent")
    expect tab.is_visible("40 tickets, for coming on 2 of 3 days.")
  })
}
