fn on(text: Str) -> time.Date { time.Date.parse(text) else panic("not a date") }

test "a week runs from Monday to Sunday, even over New Year" {
  week = week_of(on("2026-12-28"))
  expect week_of(on("2027-01-03")) == week and week_of(on("2027-01-04")) == week + 1
  expect date_of(week, :friday) == on("2027-01-01")
}

test "each day of each week falls on the weekday that it's named for" (week: Week, day: Day) {
  date = date_of(week, day)
  expect date.weekday() == Int(day) + 1 and week_of(date) == week
}

test "Friday comes on Friday, and stays come" {
  week = week_of(on("2027-03-01"))
  expect not has_come(week, :friday, on("2027-03-04"))
  expect has_come(week, :friday, on(each("2027-03-05", "2027-03-07", "9999-12-31")))
}

test "the latest day is today, or else the nearest end of the week" {
  week = week_of(on("2027-03-01"))
  expect latest_day(week, on("2027-03-03")) is :wednesday
  expect latest_day(week, on("2027-03-06")) is :friday
  expect latest_day(week, on("2027-02-26")) is :monday
}

test "on a weekend, the school week is the next one" {
  expect school_week(on("2027-03-05")) == week_of(on("2027-03-01"))
  expect school_week(on(each("2027-03-06", "2027-03-07"))) == week_of(on("2027-03-08"))
}
