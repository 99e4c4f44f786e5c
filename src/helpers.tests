// The helpers that the scenes share. `play`, which starts a scene, is in main.tests.
import calls { Edit, ExportCall, Seen }
import test_tabs { BrowserTab, css }
import time
import server/scenarios { TestClient, anonymous, as_user, move_clock }
import ../share/calendar { Day, Week }
import ../share/hat
import ../share/roles { Role }
import ../share/weight { Marks, from_letters }
import ./absences
import ./account
import ./classroom { Settings }
import ./colleagues
import ./draws
import ./notes { Details, Reason, ShownNote }
import ./pupil_names { PupilName }
import ./pupils { ListedPupil }
import ./register { Outcome, Square }

// ## Dates

// The week in which every scene starts.
pub const first_week = 2_983

expect "{calendar.date_of(first_week, :monday)}" == "2027-03-01"

pub fn march(day: Int) -> time.Date {
  calendar.date_of(first_week, :monday).plus_days(day - 1) else panic("not a date")
}

pub fn skip_days(count: Int) { move_clock(24h * count) }

// ## Signing in

pub fn teacher() -> TestClient { signed_in("teacher@example.com") }

pub fn signed_in(username: Str) -> TestClient {
  as_user(username)
    .with_login(anonymous().post_call(Server.account.sign_in(username, "a-password")))
}

// Chooses a password with a slip's code, and signs in.
pub fn with_slip(username: Str, code: Str) -> TestClient {
  anonymous().send(Server.account.use_slip(username, code, "a-password"))
  signed_in(username)
}

pub fn invited(username: Str, role: Role = :substitute) -> TestClient {
  with_slip(username, teacher().send(Server.colleagues.invite(username, role)))
}

pub fn colleague_id(username: Str) -> Text {
  everyone = teacher().send(Server.colleagues.list())
  copy (everyone.first_where(it => it.username == username) else panic("not listed")).id
}

// Gives a pupil their slip, and signs them in.
pub fn as_pupil(staff: TestClient, name: Str) -> TestClient {
  pupil = listed(staff, name)
  with_slip(pupil.username, staff.send(Server.pupils.new_slip(pupil.id, false)))
}

// ## Classes and their pupils

// Sets up a class with these pupils, and returns its teacher.
pub fn class_of(names: [Str], zone: Str = "UTC") -> TestClient {
  ms_okafor = teacher()
  ms_okafor.send(Server.classroom.set_up(Settings { name: "Room 12", zone }))
  if not names.is_empty() { ms_okafor.send(Server.pupils.add(names.join("\n"))) }
  ms_okafor
}

// Moves on to Friday, with these pupils and these marks. Returns their teacher.
pub fn friday_class(weeks: [(Str, Str)]) -> TestClient {
  ms_okafor = class_of(weeks.map(((name, _)) => name))
  skip_days(4)
  mark_week(ms_okafor, weeks)
  ms_okafor
}

// Ann has these marks, up to today. Bo and Cy have come every day.
pub fn class_with_ann(letters: Str) -> TestClient {
  ms_okafor = class_of(["Ann", "Bo", "Cy"])
  skip_days(letters.size - 1)
  (anns, others) = (letters.pad_end(5), "P".repeat(letters.size).pad_end(5))
  mark_week(ms_okafor, [("Ann", anns), ("Bo", others), ("Cy", others)])
  ms_okafor
}

pub fn listed(staff: TestClient, name: Str) -> ListedPupil {
  copy (staff.send(Server.pupils.list()).first_where(it => it.name == name)
    else panic("not listed"))
}

pub fn renaming(staff: TestClient, from: PupilName, to: PupilName) -> ExportCall<PupilName> {
  Server.pupils.rename(listed(staff, from).id, Edit.of(from, to))
}

pub fn rename_pupil(staff: TestClient, from: PupilName, to: PupilName) {
  _ = staff.send(renaming(staff, from, to))
}

pub fn remove_pupil(staff: TestClient, name: Str) {
  staff.send(Server.pupils.remove(listed(staff, name).id))
}

// ## The register

// Gives each named pupil a week of marks, such as "PAE..".
pub fn mark_week(staff: TestClient, weeks: [(Str, Str)], week: Week = first_week) {
  for (name, letters) in weeks {
    pupil_id = listed(staff, name).id
    for day in Day.all {
      mark = from_letters(letters)[Int(day)]
      if mark is not :unmarked {
        staff.send(Server.register.set_mark(Square { pupil_id, week, day }, mark))
      }
    }
  }
}

pub fn close_week(staff: TestClient, week: Week) {
  for day in Day.all { staff.send(Server.register.set_closed(week, day, true)) }
}

pub fn all_marks(staff: TestClient, week: Week? = none) -> List<Marks> {
  staff.send(Server.register.of_week(week)).sheet.lines.map(line => line.marks)
}

pub fn square(staff: TestClient, name: Str, day: Day, week: Week = first_week) -> Square {
  Square { pupil_id: listed(staff, name).id, week, day }
}

// ## Absence notes

// Dates are days of March 2027, and may run past either end of it.
pub fn dates(first: Int, last: Int, reason: Reason = "") -> Details {
  Details { first: march(first), last: march(last), reason }
}

pub fn recording(staff: TestClient, name: Str, details: Details) -> ExportCall<List<Week>> {
  Server.notes.record(listed(staff, name).id, details)
}

pub fn excuse(staff: TestClient, name: Str, details: Details) -> List<Week> {
  staff.send(recording(staff, name, details))
}

pub fn notes_of(staff: TestClient) -> List<ShownNote> {
  staff.send(Server.absences.all_notes()).map(it => it.note)
}

// Each is a name and a day of March.
pub fn owed(staff: TestClient) -> List<Text> {
  staff.send(Server.absences.absent_days()).map(it => "{it.name} {it.date.day}")
}

// ## The draw

// The call that a screen would make if it showed the week as it is now.
pub fn drawing(staff: TestClient, week: Week = first_week) -> ExportCall<()> {
  Server.draws.draw(week, Seen.of(hat.entries(staff.send(Server.register.of_week(week)).sheet)))
}

pub fn result_of(staff: TestClient, week: Week = first_week) -> Outcome? {
  staff.send(Server.register.of_week(week)).outcome
}

// Gives `number` when it's asked for one of `out_of`. Make that the hat's total, and choose a total
// that nothing else asks for.
pub shared type KnownNumber { pub number: Int, pub out_of: Int }

pub KnownNumber is Random {
  fn below(self, count: Int) -> Int {
    if count == @out_of { @number } else { Random.below(count) }
  }

  forward bytes
}

// ## The page

pub fn headline(tab: BrowserTab) -> Text { tab.texts(css("h1")).join("") }

pub fn fill_in_slip(tab: BrowserTab, username: Str, code: Str) {
  tab.type("Username", username)
  tab.type("Code", code)
  tab.type("Choose a password", "a-password")
  tab.click("Set my password")
}

// The line above the register's headline.
pub fn week_shown(tab: BrowserTab) -> Text { tab.texts(css("main .kicker")).join("") }
