// The teacher's class list, where she adds pupils and hands out their sign-in slips.
import widgets/dialog
import widgets/toasts
import ../../src/pupils { ListedPupil }
import ../../src/sample
import ./layout { Headline, MemberLayout }
import ./roster { Roster }
import ./slips { Slip, SlipSheet }

view ClassScreen() at "/class" in MemberLayout {
  live everyone = await Server.pupils.list()
  live sample_status = await Server.sample.status()
  live newcomers = @everyone.filter(pupil => not pupil.has_password)
  var slips: List<Slip> = []

  // Each slip is kept as soon as it's made, so a failure partway loses none of the earlier ones.
  action make_slips(wanted: List<ListedPupil>) {
    skip if running

    for pupil in wanted {
      code = await Server.pupils.new_slip(pupil.id, pupil.has_password) catch refusal {
        if refusal.code != "has_password" { fail refusal }
        toasts.show(refusal.message)
        continue
      }

      @slips.push(Slip { name: pupil.name, username: pupil.username, code })
    }
  }

  <title>"Class list"</title>
  <Headline kicker="Class list">
    if @everyone.is_empty() {
      "Who's in your class?"
    } else {
      "{@everyone.size.with_noun("pupil", "pupils")} in the draw"
    }
  </Headline>
  <div class="spread">
    <Roster
      everyone={@everyone}
      can_rename={@sample_status is not :loaded}
      on.slip={make_slips([value])}
    />
    <aside>
      if @sample_status is not :loaded { <AddForm/> }
      <SampleSection status={@sample_status}/>
      if not @newcomers.is_empty() {
        <section>
          <h2>"Sign-in slips"</h2>
          <p class="small-print">
            "Each pupil chooses a password with the code on their slip. New slips replace any that haven't been used."
          </p>
          <button disabled={make_slips.running} on.click={make_slips(@newcomers)}>
            "Make {@newcomers.size.with_noun("slip", "slips")}"
          </button>
        </section>
      }
      <section>
        <a href="/class/settings">"Settings and substitutes"</a>
      </section>
    </aside>
  </div>
  if not @slips.is_empty() and not make_slips.running {
    <SlipSheet slips={@slips} on.close={@slips = []}/>
  }
}

view AddForm() {
  <section>
    <h2>"Add pupils"</h2>
    <form
      on.submit={
        await Server.pupils.add(form)
        form.reset()
      }
    >
      <div>
        <label>
          "Names, one on each line" <textarea name="names" rows="4" required></textarea>
        </label>
      </div>
      <p class="small-print">
        "If someone joins midweek, excuse the days before they came. Pupils added on a weekend start on Monday."
      </p>
      <button class="primary">"Add to the class"</button>
    </form>
  </section>
}

view SampleSection(status: sample.Status) {
  action clear() {
    skip if running

    detail = "Its pupils, marks, notes and draws will be deleted."
    if await dialog.confirm(
      "Clear the sample class?",
      detail: detail,
      accept: "Clear it",
      is_destructive: true,
    ) {
      await Server.sample.clear()
    }
  }

  if status is :available {
    <section>
      <h2>"Just looking?"</h2>
      <p class="small-print">
        "Try it with 22 made-up pupils and a few weeks of marks. You can clear them afterward."
      </p>
      <button on.click={await Server.sample.load()}>"Load a sample class"</button>
    </section>
  } else if status is :loaded {
    <section>
      <h2>"These pupils are made up"</h2>
      <p class="small-print">
        "Take their "
        <a href="/register">"register"</a>
        ", draw a winner, or sign in with one of their slips. Clear them when you're ready to add your own."
      </p>
      <button on.click={clear()}>"Clear the sample class"</button>
    </section>
  }
}
