// The Winners page. Every figure here was worked out by hand.
import test_tabs { css }
import server/scenarios { TestClient, kill, start }
import ./helpers {
  KnownNumber, as_pupil, class_of, class_with_ann, dates, drawing, excuse, first_week, friday_class,
  headline, invited, mark_week, remove_pupil, rename_pupil, skip_days, square,
}
import ./main { play }
import ./pupil_names { PupilName }
import ./pupils
import ./register
import ./sample

with scenarios, test_tabs

// Each stub's name, and then its odds if it has them.
fn stubs(reader: TestClient) -> List<Text> {
  tab = reader.open_tab("/winners")
  lines = tab.texts(css(".stubs :is(.name, .odds)"))
  tab.close()
  lines
}

// Ann came only on Monday, so she has 12 tickets. Bo and Cy have 60 each.
fn drawn_class() -> TestClient {
  ms_okafor = class_with_ann("PAAAA")
  ms_okafor.send(drawing(ms_okafor))
  ms_okafor
}

// A number that's pulled from that hat, its holder, and the line on their stub.
const outcomes: List<(Int, PupilName, Text)> = [
  (11, "Ann", "Won with 12 tickets, a 9.1% chance"),
  (12, "Bo", "Won with 60 tickets, a 45.5% chance"),
  (131, "Cy", "Won with 60 tickets, a 45.5% chance"),
]

test "winners are listed newest first, from the week in which a pupil joined" {
  play(() => {
    ms_okafor = friday_class([("Ann", "PPPPP")])
    ann = as_pupil(ms_okafor, "Ann")
    expect headline(ann.open_tab("/winners")) == "No winners yet"
    ms_okafor.send(drawing(ms_okafor))
    skip_days(7)
    ms_okafor.send(Server.pupils.add("Bo"))
    mark_week(ms_okafor, [("Ann", "AAAAA"), ("Bo", "EEEEP")], week: first_week + 1)
    ms_okafor.send(drawing(ms_okafor, week: first_week + 1))
    skip_days(3)

    tab = ann.open_tab("/week")
    expect tab.texts(css(".latest")) == ["Latest winner: Bo, in the week of Mar 8. All winners"]
    tab.click("All winners")
    expect tab.texts(css(".stubs .name")) == ["Bo", "Ann (you!)"]
    expect tab.texts(css(".stubs .week")) == ["Week of Mar 8, 2027", "Week of Mar 1, 2027"]
    tab.click(css(".stubs .mine"))
    expect headline(tab) == "You won the draw!"

    expect as_pupil(ms_okafor, "Bo").open_tab("/winners").texts(css(".stubs .name"))
      == ["Bo (you!)"]
    expect ms_okafor.open_tab("/winners").texts(css(".stubs .name")) == ["Bo", "Ann"]
  })
}

// README.md gives this limit.
test "the latest winner is the latest week's, even if an earlier week was drawn afterward" {
  play(() => {
    ms_okafor = friday_class([("Ann", "PAAPP"), ("Bo", "PPPPP")])
    mark_week(ms_okafor, [("Bo", "AAAAA")])
    skip_days(7)
    mark_week(ms_okafor, [("Ann", "AAAAA"), ("Bo", "PPPPP")], week: first_week + 1)
    for week in [first_week + 1, first_week] { ms_okafor.send(drawing(ms_okafor, week: week)) }
    expect headline(ms_okafor.open_tab("/winners")) == "Bo won the latest draw"
    expect stubs(ms_okafor)
      == ["Bo", "Won with 60 tickets, a 100% chance", "Ann", "Won with 36 tickets, a 100% chance"]

    skip_days(3)
    expect as_pupil(ms_okafor, "Ann").open_tab("/week").texts(css(".latest"))
      == ["Latest winner: Bo, in the week of Mar 8. All winners"]
  })
}

test "staff and the winner see the odds on a stub, and a classmate sees only the name" {
  (number, winner, line) = outcomes[each(0..3)]
  with Random = KnownNumber { number, out_of: 132 } {
    play(() => {
      ms_okafor = drawn_class()
      expect stubs(ms_okafor) == [winner, line] and stubs(invited("lee")) == [winner, line]
      expect stubs(as_pupil(ms_okafor, winner)) == ["{winner} (you!)", line]
      for classmate in ["Ann", "Bo", "Cy"].filter(name => name != winner) {
        expect stubs(as_pupil(ms_okafor, classmate)) == [winner]
      }
    })
  }
}

test "a later note, correction, closed day or new pupil leaves a stub as it was" {
  (number, winner, line) = outcomes[each(0..3)]
  with Random = KnownNumber { number, out_of: 132 } {
    play(() => {
      ms_okafor = drawn_class()
      _ = excuse(ms_okafor, "Ann", dates(2, 5))
      expect stubs(ms_okafor) == [winner, line]
      for name in ["Bo", "Cy"] {
        ms_okafor.send(Server.register.set_mark(square(ms_okafor, name, :monday), :absent))
        expect stubs(ms_okafor) == [winner, line]
      }

      ms_okafor.send(Server.register.set_closed(first_week, :wednesday, true))
      expect stubs(ms_okafor) == [winner, line]
      ms_okafor.send(Server.pupils.add("Dee"))
      expect stubs(ms_okafor) == [winner, line]
    })
  }
}

test "a winner who is renamed and removed keeps their odds, even after a restart" {
  (number, winner, line) = outcomes[each(0..3)]
  with Random = KnownNumber { number, out_of: 132 } {
    play(() => {
      ms_okafor = drawn_class()
      rename_pupil(ms_okafor, winner, "Zoe")
      for leaver in ["Zoe", if winner == "Bo" { "Cy" } else { "Bo" }] {
        remove_pupil(ms_okafor, leaver)
      }

      kill()
      start([])
      expect stubs(ms_okafor) == ["Zoe", line]
    })
  }
}

test "each stub has its own week's odds" {
  play(() => {
    ms_okafor = friday_class([("Ann", "PPPAE"), ("Bo", "AAAAA"), ("Cy", "AAAAA")])
    ms_okafor.send(drawing(ms_okafor))
    anns_line = "Won with 45 tickets, a 100% chance"
    expect stubs(as_pupil(ms_okafor, "Ann")) == ["Ann (you!)", anns_line]

    skip_days(7)
    mark_week(ms_okafor, [("Ann", "PPPPP"), ("Bo", "PPPPP"), ("Cy", "PPPPP")], week: first_week + 1)
    ms_okafor.send(drawing(ms_okafor, week: first_week + 1))
    expect stubs(ms_okafor)[1..] == ["Won with 60 tickets, a 33.3% chance", "Ann", anns_line]
  })
}

test "one of twelve had \"an\" 8.3% chance" {
  play(() => {
    names = List.filled_by(12, n => "Pupil {n}")
    ms_okafor = friday_class(names.map(name => (name[..], "PPPPP")))
    ms_okafor.send(drawing(ms_okafor))
    expect stubs(ms_okafor)[1..] == ["Won with 60 tickets, an 8.3% chance"]
  })
}

test "the sample's stubs have the odds that its registers give" {
  play(() => {
    ms_okafor = class_of([])
    ms_okafor.send(Server.sample.load())
    tab = ms_okafor.open_tab("/winners")
    lines = tab.texts(css(".stubs .odds"))
    expect lines.size == tab.count(css(".stubs a")) > 0
    for at, line in lines {
      ["Won", "with", tickets, "tickets,", "a", chance, "chance"] =
        line.words().list() else panic("not a stub's line")
      tab.click(css(".stubs li:nth-child({at + 1}) a"))
      expect tab.has_text(css(".draw-panel"), "held {tickets}, for a chance of {chance}.")
      tab.back()
    }
  })
}

test "before the first draw there's no stub" {
  play(() => {
    tab = class_with_ann("PAAAA").open_tab("/winners")
    expect tab.is_visible("No winners yet") and tab.count(css(".stubs li")) == 0
  })
}

test "on a phone, the odds stay inside their stub, under a name of 40 characters" {
  set_time_limit(2m)
  name = each("Wolfeschlegelsteinhausen Bergerdorff Jr.", "W".repeat(40))
  play(() => {
    ms_okafor = friday_class([("Ann", "AAAAA"), (name, "PPPPA")])
    ms_okafor.send(drawing(ms_okafor))
    for reader in [as_pupil(ms_okafor, name), copy ms_okafor] {
      tab = reader.open_tab("/winners")
      tab.resize(390, 800)
      [stub, above, line] =
        tab.bounding_boxes(css(".stubs :is(a, .name, .odds)")) else panic("not one stub")
      expect 0.0 <= stub.x < line.x and line.x + line.width < stub.x + stub.width <= 390.0
      expect above.y + above.height <= line.y and line.y + line.height < stub.y + stub.height
      expect not tab.overflows_horizontally(css(".stubs .odds"))
      expect not tab.overflows_horizontally(css("html"))
      tab.close()
    }
  })
}
