import json
import server/scenarios { anonymous }
import ../share/hat { Odds }
import ../share/weight { from_letters }
import ./account
import ./classroom
import ./draws
import ./helpers {
  as_pupil, drawing, first_week, friday_class, listed, mark_week, remove_pupil, skip_days,
}
import ./main { play }
import ./pupils
import ./standing { Verdict }

with scenarios

test "a pupil gets their own week, and can't ask for a classmate's" {
  play(() => {
    ms_okafor = friday_class([("Ann", "PPPPP"), ("Bo", "PAEA.")])
    (bo, ann_id) = (as_pupil(ms_okafor, "Bo"), listed(ms_okafor, "Ann").id)
    own = bo.send(Server.pupil_week.mine(none))
    expect own.standing.marks == from_letters("PAEA.")
    expect own.standing.odds == Odds { tickets: 20, chance: 250 }
    expect ms_okafor.send(Server.pupil_week.of_pupil(listed(ms_okafor, "Bo").id, none)) == own

    expect bo.send(Server.pupil_week.of_pupil(ann_id, none)) fails e and e.kind is :forbidden
    expect anonymous().send(Server.pupil_week.mine(none)) fails e and e.kind is :signed_out
    expect bo.send(Server.pupil_week.mine(first_week - 1)) fails e
      and e.message == "Bo wasn't in the class that week."
  })
}

// A typed reply would let a new field by. Before you add one here, see NOTES.md for what a pupil
// may know.
test "these are all the fields that a pupil is sent" {
  play(() => {
    ms_okafor = friday_class([("Ann", "AEEE."), ("Bo", "PPPPP")])
    ann = as_pupil(ms_okafor, "Ann")
    before_the_draw = `
      {
        "name": "Ann", "first_week": 2983, "today": "2027-03-05",
        "standing": {
          "week": 2983,
          "marks": ["absent", "excused", "excused", "excused", "unmarked"],
          "closed_days": [],
          "odds": {"tickets": 0, "chance": 0},
          "forecast": {
            "day": "friday",
            "if_present": {"tickets": 30, "chance": 333},
            "if_excused": {"tickets": 0, "chance": 0},
            "if_absent": {"tickets": 0, "chance": 0}
          }
        }
      }
      `
    expect json.equals(ann.post_call(Server.pupil_week.mine(none)).body, before_the_draw)

    mark_week(ms_okafor, [("Ann", "....A")])
    ms_okafor.send(drawing(ms_okafor))
    after_the_draw = `
      {
        "name": "Ann", "first_week": 2983, "today": "2027-03-05",
        "standing": {
          "week": 2983,
          "marks": ["absent", "excused", "excused", "excused", "absent"],
          "closed_days": [],
          "odds": {"tickets": 0, "chance": 0},
          "verdict": {"winner_name": "Bo", "is_mine": false}
        }
      }
      `
    expect json.equals(ann.post_call(Server.pupil_week.mine(none)).body, after_the_draw)
    expect ann.post_call(Server.draws.winners()).body
      == `[{"week":2983,"name":"Bo","is_mine":false}]`
    expect ann.post_call(Server.classroom.settings()).body == `{"name":"Room 12","zone":"UTC"}`
    expect ann.post_call(Server.account.me()).body == `{"username":"ann","role":"pupil"}`
  })
}

test "after the draw, a pupil has the winner's name and the odds that they were drawn with" {
  play(() => {
    ms_okafor = friday_class([("Ann", "PPPPP"), ("Bo", "AAAAA")])
    ms_okafor.send(drawing(ms_okafor))
    mark_week(ms_okafor, [("Bo", "PPPPP")])
    ms_okafor.send(Server.pupils.add("Cy"))
    weeks = ["Ann", "Bo", "Cy"].map(
      name => as_pupil(ms_okafor, name).send(Server.pupil_week.mine(none)).standing
    )
    expect weeks[0].verdict == Verdict { winner_name: "Ann", is_mine: true }
    expect weeks[1..].all(it => it.verdict == Verdict { winner_name: "Ann", is_mine: false })
    expect weeks[0].odds == Odds { tickets: 60, chance: 1_000 }
    expect weeks[1].odds == Odds { tickets: 0, chance: 0 } and weeks[2].odds is none
  })
}

test "once a week is drawn, a classmate's correction or leaving doesn't show in a pupil's reply" {
  is_leaving = each(false, true)
  play(() => {
    ms_okafor = friday_class([("Ann", "PPPPP"), ("Bo", "AAPAP"), ("Cy", "PPPPP")])
    ann = as_pupil(ms_okafor, "Ann")
    ms_okafor.send(drawing(ms_okafor))
    at_the_draw = ann.post_call(Server.pupil_week.mine(none)).body
    if is_leaving { remove_pupil(ms_okafor, "Bo") } else { mark_week(ms_okafor, [("Bo", "EE...")]) }

    expect ann.post_call(Server.pupil_week.mine(none)).body == at_the_draw
  })
}

test "on Monday, last week's winner and last week's absentee have the same chance" {
  play(() => {
    ms_okafor = friday_class([("Ann", "PPPPP"), ("Bo", "AAAAA")])
    ms_okafor.send(drawing(ms_okafor))
    skip_days(3)
    for name in ["Ann", "Bo"] {
      fresh = as_pupil(ms_okafor, name).send(Server.pupil_week.mine(none)).standing
      expect fresh.odds == Odds { tickets: 60, chance: 500 } and fresh.verdict is none
    }
  })
}

test "a pupil who is added on a weekend is shown their first week" {
  play(() => {
    ms_okafor = friday_class([("Ann", "PPPPP")])
    skip_days(2)
    ms_okafor.send(Server.pupils.add("Bo"))
    first = as_pupil(ms_okafor, "Bo").send(Server.pupil_week.mine(none)).standing
    expect first.week == first_week + 1 and first.forecast?.day == :monday
  })
}
