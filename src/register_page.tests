// The register, through the page.
import test_tabs { BrowserTab, css, role }
import server/scenarios { becomes_true, wait }
import ../share/weight { from_letters }
import ./classroom { class_of }
import ./colleagues { invited }
import ./main { play }
import ./register { all_marks, first_week, mark_week, skip_days }

with scenarios, test_tabs

fn headline(tab: BrowserTab) -> Text { tab.texts(css("h1")).join("") }

test "the teacher marks the exceptions, and then everyone else" {
  play(() => {
    ms_okafor = class_of(["Ann", "Bo", "Cy", "Di"])
    tab = ms_okafor.open_tab("/")
    expect headline(tab) == "Who came on Monday?"
    tab.click("Bo: Absent")
    tab.click("Cy: Excused")
    expect headline(tab) == "2 left to mark for Monday"
    tab.click("Mark the other 2 present")
    expect headline(tab) == "2 of 4 came on Monday"
    expect all_marks(ms_okafor) == ["P....", "A....", "E....", "P...."].map(from_letters)
  })
}

test "the table and the tabs show the week's figures" {
  play(() => {
    ms_okafor = class_of(["Ann", "Bo", "Cy", "Di"])
    skip_days(3)
    mark_week(ms_okafor, [("Ann", "PPPP."), ("Bo", "PAEP."), ("Cy", "EEEEE"), ("Di", "AAE..")])
    tab = ms_okafor.open_tab("/register")
    expect tab.texts(css(".tickets")) == ["60", "40", "60", "0"]
    expect tab.texts(css(".figure")) == ["37.5%", "25.0%", "37.5%", "0.0%"]
    expect tab.texts(css(".tally")) == ["2 came", "1 came", "1 came", "1 to mark", "3 to mark"]
    expect tab.is_visible(
      role(:img, "Mon Present, Tue Absent, Wed Excused, Thu Present, Fri Not marked")
    )

    monday_bar = ["present", "excused", "absent"].map(mark => {
      tab.attribute(css("[role=tab]:first-child .split-bar .{mark}"), "style") else ""
    })

    expect monday_bar == ["width: 50%;", "width: 25%;", "width: 25%;"]
    expect tab.attribute(css("tr:first-child .track span"), "style") == "width: 100%;"
    expect tab.attribute(css("tr:last-child .track span"), "style") == "width: 0%;"

    tab.click(css("[role=tab]", showing: "Tue"))
    tab.click("No school")
    expect headline(tab) == "No school on Tuesday" and tab.is_disabled("Bo: Present")
    expect tab.texts(css(".tickets")) == ["60", "60", "60", "0"]
  })
}

test "a day that hasn't come can be excused, and the excuse taken back" {
  play(() => {
    ms_okafor = class_of(["Ann"])
    tab = ms_okafor.open_tab("/register")
    tab.click("Week after")
    expect tab.is_disabled("Ann: Present") and tab.is_disabled("Ann: Absent")
    tab.click("Ann: Excused")
    expect all_marks(ms_okafor, week: first_week + 1) == [from_letters("E....")]
    wait(1s)
    tab.click("Ann: Excused")
    expect all_marks(ms_okafor, week: first_week + 1) == [from_letters(".....")]
  })
}

test "a mark shows at once, and goes back if it can't be saved" {
  play(() => {
    tab = class_of(["Ann"]).open_tab("/register")
    tab.set_network(:offline)
    tab.click("Ann: Absent")
    expect tab.attribute("Ann: Absent", "aria-pressed") == "true"
    wait(1m)
    expect tab.attribute("Ann: Absent", "aria-pressed") == "false"
  })
}

test "a register that's left open overnight moves on to the new day" {
  play(() => {
    tab = class_of(["Ann"]).open_tab("/register")
    skip_days(1)
    expect becomes_true(10s, () => headline(tab) == "Who came on Tuesday?")
  })
}

test "a substitute takes the register, and isn't offered the class list" {
  play(() => {
    ms_okafor = class_of(["Ann", "Bo"])
    (hers, lees) = (ms_okafor.open_tab("/"), invited("lee").open_tab("/"))
    expect lees.texts(css(".masthead nav a")) == ["Register", "Absences", "Winners", "Rules"]
    lees.click("Mark everyone present")
    expect becomes_true(10s, () => headline(hers) == "Everyone came on Monday")
    lees.visit("/class")
    expect headline(lees) == "Only a teacher can do that."
  })
}

test "a week from before the class began has an empty register" {
  play(() => {
    tab = class_of(["Ann"]).open_tab("/register?week=1901-01-01")
    expect headline(tab) == "Nobody is on this week's register"
    tab.visit("/register?week=9999-12-31")
    expect headline(tab) == "That week is too far ahead."
  })
}
