import ./sheet { Line }
import ./weight { from_letters }

// Makes a sheet for the first week of 1970, whose pupils' ids and names are "0", "1" and so on.
pub fn sheet_of(weeks: [Str], closed_days: List<Day> = []) -> Sheet {
  lines = List.filled_by(weeks.size, i => {
    marks = from_letters(weeks[i])
    Line { id: "{i}", name: "{i}", marks, by_hand: marks }
  })

  Sheet { week: 1, lines, closed_days }
}

const friday = calendar.date_of(1, :friday)

test "drawing every ticket in turn gives each pupil as many wins as tickets" {
  hat = entries(sheet_of(["AAAAA", "PPPPP", "AEEEE", "PAAAA", "EEEEE", "PPAEP", "AAAAE"]))
  winners = List.filled_by(
    total(hat),
    ticket => Draw { entries: hat, ticket, drawn_at: Moment.epoch() }.winner().id,
  )
  expect hat.map(entry => winners.count(id => id == entry.id)) == [0, 60, 0, 12, 60, 45, 0]
}

expect obstacle(sheet_of(["PPPPP", "EEEEE"]), friday) is none
expect obstacle(sheet_of(["PP.PP"], closed_days: [:wednesday]), friday) is none
expect obstacle(sheet_of([]), friday) == :no_pupils
expect obstacle(sheet_of(["....."], closed_days: Day.all.map(day => day)), friday) == :no_school
expect obstacle(sheet_of(["EEEEE"]), calendar.date_of(1, :thursday)) == :too_early
expect obstacle(sheet_of(["AAAAA", "EEAEE"]), friday) == :no_tickets

expect obstacle(sheet_of([".PPPP", "PP.P."]), friday)?.message()
  == "Finish the register for Monday, Wednesday and Friday first, or mark a day as having no school."
