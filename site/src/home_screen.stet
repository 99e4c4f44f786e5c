// The first screen after signing in, which sets up a new class or sends each person on to theirs.
import router
import ../../src/account
import ../../src/classroom
import ./layout { Headline, MemberLayout }
import ./settings_forms { SetUpForm }

view HomeScreen() at "/" in MemberLayout {
  live me = await Server.account.me()
  live settings = await Server.classroom.settings()
  var landing: Href = "/register"

  fn set_up(wanted: classroom.Settings) {
    @landing = "/class"
    await Server.classroom.set_up(wanted)
  }

  task move_on {
    run while @settings is not none

    if @me.role is :pupil { router.replace("/week") } else { router.replace(@landing) }
  }

  if @settings is none {
    <Headline
      kicker="First edition"
      deck="Take the register each morning and draw on Friday. The tickets count themselves. First, tell us about your class."
    >
      "Put away the scissors"
    </Headline>
    <SetUpForm on.submit={await set_up(value)}/>
  }
}
