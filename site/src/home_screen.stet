// The first screen after signing in, which sets up a new class or sends each person on to theirs.
import router
import ../../src/account
import ../../src/classroom
import ./layout { Headline, MemberLayout }
import ./settings_forms { SetUpForm }

view HomeScreen() at "/" in MemberLayout {
  live me = await Server.account.me()
  live settings = await Server.classroom.settings()
  var landing: Href = "/register"

  fn set_up(wanted: classroom.Settings) {
    @landing = "/class"
    await Server.classroom.set_up(wanted)
  }

  task move_on {
    run while @settings is not none

    if @me.role is :pupil { router.replace("/week") } else { router.replace(@landing) }
  }

  if @settings is none {
    <Headline
      kicker="First edition"
      deck="Take the register each morning and draw on Friday. The tickets count themselves."
    >
      "Put away the scissors"
    </Headline>
    <div class="halves">
      <section>
        <h2>"Your class"</h2>
        <SetUpForm on.submit={await set_up(value)}/>
      </section>
      <section>
        <h2>"What comes next"</h2>
        <ol>
          <li>"Paste in your pupils' names, or try a made-up class first."</li>
          <li>"Print a sign-in slip for each pupil. Nobody needs an email address."</li>
          <li>"Each morning, mark who's away, and then everyone else with one press."</li>
          <li>"On Friday, draw the winner in front of the class."</li>
        </ol>
      </section>
    </div>
  }
}
