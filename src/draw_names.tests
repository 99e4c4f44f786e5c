// The names that past draws show, as pupils are renamed and removed.
import tasks
import test_tabs { css }
import server/scenarios { TestClient, becomes_true, kill, start, stored_rows }
import ../share/hat { Odds }
import ./draws { Win }
import ./helpers {
  as_pupil, drawing, first_week, friday_class, invited, listed, remove_pupil, rename_pupil,
  renaming, result_of, signed_in, skip_days,
}
import ./main { play }
import ./pupil_week
import ./pupils
import ./standing { Standing, Verdict }

with scenarios

// It's Friday, and Ann Lee has won with all 60 tickets in the hat. Returns her teacher.
fn class_that_ann_won() -> TestClient {
  ms_okafor = friday_class([("Ann Lee", "PPPPP"), ("Bo Chen", "AAAAA"), ("Cy Diaz", "AAAAA")])
  ms_okafor.send(drawing(ms_okafor))
  ms_okafor
}

fn drawn_week(pupil: TestClient) -> Standing {
  pupil.send(Server.pupil_week.mine(first_week)).standing
}

fn names_in_hat(staff: TestClient) -> List<Text>? {
  result_of(staff)?.entries.map(entry => entry.name)
}

test "every screen shows a renamed winner's new name, and none is sent the old one" with test_tabs {
  play(() => {
    ms_okafor = class_that_ann_won()
    bo = as_pupil(ms_okafor, "Bo Chen")
    rename_pupil(ms_okafor, "Ann Lee", "Zoe Park")
    bo_id = listed(ms_okafor, "Bo Chen").id

    expect_renamed(bo, "/winners", "Zoe Park won the latest draw")
    expect_renamed(bo, "/week", "Zoe Park won the draw")
    expect_renamed(ms_okafor, "/winners", "Zoe Park won the latest draw")
    expect_renamed(ms_okafor, "/register", "Zoe Park won")
    expect_renamed(ms_okafor, "/register/draw/2027-03-01", "Zoe Park")
    expect_renamed(ms_okafor, "/register/pupils/{bo_id}", "Zoe Park won the draw")
    skip_days(3)
    expect_renamed(bo, "/week", "Latest winner: Zoe Park, in the week of Mar 1. All winners")
  })
}

fn expect_renamed(reader: TestClient, address: Str, shown: Str) {
  tab = reader.open_tab(address)
  expect tab.is_visible(shown) and not tab.received_text().contains("Ann Lee")
  tab.close()
}

test "a winner who now sorts last keeps her ticket, her odds and her username" with test_tabs {
  play(() => {
    ms_okafor = class_that_ann_won()
    _ = as_pupil(ms_okafor, "Ann Lee")
    ticket = result_of(ms_okafor)?.ticket
    rename_pupil(ms_okafor, "Ann Lee", "Zoe Park")
    expect result_of(ms_okafor)?.ticket == ticket
    expect names_in_hat(ms_okafor) == ["Zoe Park", "Bo Chen", "Cy Diaz"]
    expect ms_okafor.open_tab("/register").texts(css(".draw-panel figcaption"))
      == ["Each block is one pupil's tickets, from A to Z by their names at the draw."]

    tab = signed_in("ann").open_tab("/week")
    expect tab.is_visible("You won the draw!")
    expect tab.is_visible("You had 60 tickets in the hat, for a chance of 100%.")
  })
}

test "a classmate who takes the winner's old name gains nothing" with test_tabs {
  play(() => {
    ms_okafor = class_that_ann_won()
    bo = as_pupil(ms_okafor, "Bo Chen")
    left_open = bo.open_tab("/week")
    rename_pupil(ms_okafor, "Ann Lee", "Ann Park")
    rename_pupil(ms_okafor, "Bo Chen", "Ann Lee")
    expect result_of(ms_okafor)?.winner.name == "Ann Park"
    expect drawn_week(bo).verdict == Verdict { winner_name: "Ann Park", is_mine: false }
    expect drawn_week(bo).odds == Odds { tickets: 0, chance: 0 }
    expect bo.send(Server.draws.winners())
      == [Win { week: first_week, name: "Ann Park", is_mine: false, odds: none }]
    expect becomes_true(10s, () => left_open.is_visible("Ann Park won the draw"))
  })
}

test "a removed winner keeps the name that she left with, and a namesake isn't her" {
  play(() => {
    ms_okafor = class_that_ann_won()
    rename_pupil(ms_okafor, "Ann Lee", "Ann Park")
    remove_pupil(ms_okafor, "Ann Park")
    kill()
    start([])
    expect result_of(ms_okafor)?.winner.name == "Ann Park"

    ms_okafor.send(Server.pupils.add("Ann Park"))
    newcomer = as_pupil(ms_okafor, "Ann Park")
    for is_renamed in [false, true] {
      if is_renamed { rename_pupil(ms_okafor, "Ann Park", "Di Ross") }
      expect names_in_hat(ms_okafor) == ["Ann Park", "Bo Chen", "Cy Diaz"]
      expect drawn_week(newcomer).verdict == Verdict { winner_name: "Ann Park", is_mine: false }
      expect newcomer.send(Server.draws.winners())
        == [Win { week: first_week, name: "Ann Park", is_mine: false, odds: none }]
    }
  })
}

test "a pupil can't tell that a classmate who didn't win was renamed or removed" {
  play(() => {
    ms_okafor = class_that_ann_won()
    bo = as_pupil(ms_okafor, "Bo Chen")
    at_the_draw = replies_to(bo)
    rename_pupil(ms_okafor, "Cy Diaz", "Cy Ford")
    expect replies_to(bo) == at_the_draw
    remove_pupil(ms_okafor, "Cy Ford")
    expect replies_to(bo) == at_the_draw
    expect names_in_hat(ms_okafor) == ["Ann Lee", "Bo Chen", "Cy Ford"]
  })
}

fn replies_to(pupil: TestClient) -> (Text, Text) {
  (
    pupil.post_call(Server.pupil_week.mine(first_week)).body,
    pupil.post_call(Server.draws.winners()).body,
  )
}

test "the name of a pupil who was in no draw isn't kept" {
  play(() => {
    ms_okafor = class_that_ann_won()
    ms_okafor.send(Server.pupils.add("Di Ross"))
    remove_pupil(ms_okafor, "Di Ross")
    expect stored_rows("leavers").is_empty()
  })
}

test "a rename that races with a removal is either shown or refused" {
  play(() => {
    ms_okafor = class_that_ann_won()
    id = listed(ms_okafor, "Ann Lee").id
    at_once = [
      ms_okafor.new_call(renaming(ms_okafor, "Ann Lee", "Ann Park")),
      invited("lee", :teacher).new_call(Server.pupils.remove(id)),
    ]

    simulate(only: [], () => {
      statuses = tasks.map_index(2, i => at_once[i].send().status())
      shown = result_of(ms_okafor)?.winner.name
      expect (statuses == [200, 200] and shown == "Ann Park")
        or (statuses == [404, 200] and shown == "Ann Lee")
    })
  })
}
