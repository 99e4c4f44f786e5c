// Makes, replaces and uses slips in generated orders, while the teachers who made them leave.
import server/scenarios { TestClient, anonymous, kill, start, stored_rows }
import ../share/roles { Role }
import ./account
import ./colleagues
import ./helpers { class_of, colleague_id, invited, listed, remove_pupil, teacher }
import ./main { play }
import ./pupils

type Maker = kim | lee
type Holder = pupil | substitute | new_teacher
type Step = make(Maker, Holder) | leave(Maker) | use(Holder) | restart
type Steps = List<Step> where it.size <= 8

data Slip { maker: Maker, code: Text }

fn make_slip(maker: TestClient, holder: Holder) -> Text {
  if holder is :pupil {
    return maker.send(Server.pupils.new_slip(listed(maker, "Pupil").id, true))
  }

  for adult in maker.send(Server.colleagues.list()) {
    if adult.username == holder.name { maker.send(Server.colleagues.remove(adult.id)) }
  }

  role = if holder is :substitute { Role.substitute } else { Role.teacher }
  maker.send(Server.colleagues.invite(holder.name, role))
}

fn opens_account(holder: Holder, slip: Slip) -> Bool {
  anonymous().send(Server.account.use_slip(holder.name, slip.code, "a-password")) catch refusal {
    expect refusal.field == "code"
    return false
  }

  true
}

fn check_slips(steps: [Step]) {
  _ = class_of(["Pupil"])
  var makers = Map.of(Maker.all, maker => (maker, invited(maker.name, :teacher)))
  var unused = Map<Holder, Slip>()
  for step in steps + Holder.all.map(holder => Step.use(holder)) {
    match step {
      :make(maker, holder) => if makers.get(maker) is some(client) {
        unused[holder] = Slip { maker, code: make_slip(client, holder) }
      }
      :leave(maker) => if makers.swap_remove(maker) is not none {
        teacher().send(Server.colleagues.remove(colleague_id(maker.name)))
      }
      :use(holder) => if unused.swap_remove(holder) is some(slip) {
        expect opens_account(holder, slip) == makers.has(slip.maker)
      }
      :restart => {
        kill()
        start([])
      }
    }
  }
}

test "a slip works just while its maker is still a teacher" (steps: Steps) with scenarios {
  set_time_limit(5m)
  opening: [Step] = [:make(:kim, :pupil), :make(:lee, :substitute), :make(:kim, :new_teacher)]
  play(() => check_slips(opening + steps))
}

test "a leaver's slip ends, but not one that a colleague made in its place" with scenarios {
  holder = each(Holder.pupil, Holder.substitute, Holder.new_teacher)
  play(() => check_slips([
    :make(:kim, holder), :make(:lee, holder), :leave(:kim), :use(holder),
    :make(:lee, holder), :leave(:lee), :restart,
  ]))
}

test "the record of who made a slip goes with its holder's account" with scenarios {
  play(() => {
    ms_okafor = class_of(["Pupil"])
    for holder in Holder.all { _ = make_slip(ms_okafor, holder) }
    remove_pupil(ms_okafor, "Pupil")
    ms_okafor.send(Server.colleagues.remove(colleague_id("substitute")))
    expect stored_rows("slip_makers").size == 1
  })
}
