import ../share/hat { sheet_of }

// Pupil "0" has these marks, and two classmates have 120 tickets between them.
fn forecast_on(today: Day, letters: Str, closed_days: List<Day> = []) -> Forecast? {
  of(
    sheet_of([letters, "PPP..", "EEE.."], closed_days: closed_days),
    none,
    "0",
    calendar.date_of(1, today),
  )?.forecast
}

expect forecast_on(:wednesday, "PAE..") == Forecast {
  day: :thursday,
  if_present: Odds { tickets: 40, chance: 250 },
  if_excused: Odds { tickets: 30, chance: 200 },
  if_absent: Odds { tickets: 20, chance: 143 },
}

expect forecast_on(:monday, ".....")?.day == :tuesday
expect forecast_on(:monday, "PE...", closed_days: [:wednesday])?.day == :thursday
expect forecast_on(:friday, "PPPP.")?.day == :friday
expect forecast_on(:friday, "P.PPP") is none
expect of(sheet_of(["PPPPP"]), none, "a stranger", calendar.date_of(1, :friday)) is none
