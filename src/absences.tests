import server/scenarios
import ./helpers {
  class_of, dates, drawing, excuse, first_week, friday_class, mark_week, owed, remove_pupil,
  skip_days,
}
import ./main { play }
import ./register

with scenarios

test "notes that haven't ended are listed by their start, and then the others by their end" {
  play(() => {
    ms_okafor = class_of(["Zoe", "Émile", "bo"])
    for (name, first, last) in [
      ("Zoe", 1, 2), ("Zoe", 8, 10), ("Zoe", 2, 9), ("Émile", 8, 30), ("Émile", 5, 9),
      ("bo", 20, 21), ("bo", 8, 12), ("bo", 3, 4), ("Zoe", 1, 11),
    ] {
      _ = excuse(ms_okafor, name, dates(first, last))
    }

    skip_days(9)
    expect ms_okafor.send(Server.absences.all_notes()).map(it => {
      "{it.name} {it.note.first.day}-{it.note.last.day}{if it.has_ended { " ended" } else { "" }}"
    })
      == [
        "Zoe 1-11", "bo 8-12", "Émile 8-30", "Zoe 8-10", "bo 20-21", "Émile 5-9 ended",
        "Zoe 2-9 ended", "bo 3-4 ended", "Zoe 1-2 ended",
      ]
  })
}

test "absent days are listed by date and name, from every undrawn week however old" {
  play(() => {
    ms_okafor = friday_class([("Zoe", "AAPPP"), ("Émile", "PAEPA"), ("Di", "AAAAA")])
    ms_okafor.send(Server.register.set_closed(first_week, :friday, true))
    remove_pupil(ms_okafor, "Di")
    skip_days(21)
    mark_week(ms_okafor, [("Zoe", "AAAAA"), ("Émile", "PPPPP")], week: first_week + 1)
    ms_okafor.send(drawing(ms_okafor, week: first_week + 1))
    mark_week(ms_okafor, [("Zoe", "A...A"), ("Émile", "..A.A")], week: first_week + 3)
    expect owed(ms_okafor)
      == ["Zoe 1", "Émile 2", "Zoe 2", "Zoe 22", "Émile 24", "Émile 26", "Zoe 26"]

    _ = excuse(ms_okafor, "Zoe", dates(2, 22))
    expect owed(ms_okafor) == ["Zoe 1", "Émile 2", "Émile 24", "Émile 26", "Zoe 26"]
    ms_okafor.send(drawing(ms_okafor))
    expect owed(ms_okafor) == ["Émile 24", "Émile 26", "Zoe 26"]
  })
}

test "a class with no marks owes no notes" {
  play(() => { expect owed(class_of(["Ann"])).is_empty() })
}
