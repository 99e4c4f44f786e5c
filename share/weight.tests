expect tickets(from_letters("PPPPP")) == 60
expect tickets(from_letters("PPAPP")) == 48
expect tickets(from_letters("PEAPP")) == 45
expect tickets(from_letters("PAA..")) == 20
expect tickets(from_letters("PEEEE")) == 60
expect tickets(from_letters("EEEEE")) == 60
expect tickets(from_letters(".....")) == 60
expect tickets(from_letters("EEAEE")) == 0

// Correcting present to excused takes back a day in school, so it can cost tickets.
expect tickets(from_letters("PA...")) == 30 and tickets(from_letters("EA...")) == 0

expect chance(60, 120) == 333
expect chance(60, 30) == 667
expect chance(0, 0) == 0
expect chance(12, 0) == 1_000
expect chance(12, 1_000_000) == 1
