// The teacher's class list, where she adds pupils and hands out their sign-in slips.
import editing { Draft }
import icons { Icon }
import extra/data_table
import widgets/dialog
import widgets/menus
import widgets/toasts
import ../../src/pupils { ListedPupil }
import ../../src/sample
import ./layout { Field, Headline, MemberLayout }
import ./slips { Slip, SlipSheet }

view ClassScreen() at "/class" in MemberLayout {
  live everyone = await Server.pupils.list()
  live sample_status = await Server.sample.status()
  live newcomers = @everyone.filter(pupil => not pupil.has_password)
  var slips: List<Slip> = []

  // Each slip is kept as soon as it's made, so a failure partway loses none of the earlier ones.
  action make_slips(wanted: List<ListedPupil>) {
    skip if running

    for pupil in wanted {
      code = await Server.pupils.new_slip(pupil.id, pupil.has_password) catch refusal {
        if refusal.code != "has_password" { fail refusal }
        toasts.show(refusal.message)
        continue
      }

      @slips.push(Slip { name: pupil.name, username: pupil.username, code })
    }
  }

  <title>"Class list"</title>
  <Headline kicker="Class list">
    if @everyone.is_empty() {
      "Who's in your class?"
    } else {
      "{@everyone.size.with_noun("pupil", "pupils")} in the draw"
    }
  </Headline>
  <div class="spread">
    <Roster everyone={@everyone} on.slip={make_slips([value])}/>
    <aside>
      if @sample_status is not :loaded { <AddForm/> }
      <SampleSection status={@sample_status}/>
      if not @newcomers.is_empty() {
        <section>
          <h2>"Sign-in slips"</h2>
          <p class="note">
            "Each pupil chooses a password with the code on their slip. New slips replace any that haven't been used."
          </p>
          <button disabled={make_slips.running} on.click={make_slips(@newcomers)}>
            "Make {@newcomers.size.with_noun("slip", "slips")}"
          </button>
        </section>
      }
      <section>
        <a href="/class/settings">"Settings and substitutes"</a>
      </section>
    </aside>
  </div>
  if not @slips.is_empty() and not make_slips.running {
    <SlipSheet slips={@slips} on.close={@slips = []}/>
  }
}

view Roster(everyone: List<ListedPupil>, on.slip: ListedPupil) {
  live columns = [
    data_table.column("name", "Pupil"),
    data_table.column("username", "Username"),
    data_table.column("has_password", "Account"),
    data_table.actions_column("Actions"),
  ]
  var query = data_table.Query { page_size: 500 }  // The whole class is on one page.
  live table =
    data_table.table(everyone, pupil => pupil.id, @columns, @query, on.query: @query = value)

  <data_table.Table
    table={@table}
    label="Pupils"
    cards={false}
    empty="Nobody yet. Add your pupils by name."
  >
    view cell(pupil, field) {
      match field {
        "name" => <span class="name">{pupil.name}</span>
        "username" => "{pupil.username}"
        "has_password" => if pupil.has_password {
          "Has a password"
        } else {
          <span class="muted">"Needs a slip"</span>
        }
        else => <PupilMenu pupil={pupil} on.slip={on.slip(pupil)}/>
      }
    }
  </data_table.Table>
}

view PupilMenu(pupil: ListedPupil, on.slip) {
  var is_renaming = false

  action offer_slip() {
    skip if running

    question = "Reset {pupil.name}'s password?"
    detail = "They'll be signed out, and will choose a new one with the slip."
    if not pupil.has_password or await dialog.confirm(question, detail: detail, accept: "Reset") {
      await on.slip()
    }
  }

  action remove() {
    skip if running

    detail =
      "Their account and marks will be deleted. Weeks that have been drawn keep their result."
    if await dialog.confirm(
      "Remove {pupil.name}?",
      detail: detail,
      accept: "Remove",
      is_destructive: true,
    ) {
      await Server.pupils.remove(pupil.id)
    }
  }

  <menus.Menu class="ghost icon small" aria-label="Actions for {pupil.name}">
    view label() { <Icon name={icons.ellipsis}/> }
    <menus.MenuItem on.click={offer_slip()}>"New sign-in slip"</menus.MenuItem>
    <menus.MenuItem on.click={@is_renaming = true}>"Rename"</menus.MenuItem>
    <menus.MenuItem on.click={remove()}>"Remove from class"</menus.MenuItem>
  </menus.Menu>
  if @is_renaming {
    <RenameDialog pupil={pupil} on.close={@is_renaming = false}/>
  }
}

view RenameDialog(pupil: ListedPupil, on.close) {
  var draft = Draft.of(pupil.name)

  <dialog.Dialog aria-label="Rename {pupil.name}" on.close={on.close()}>
    <form
      edits={edit @draft}
      key={pupil.id}
      on.submit={
        await Server.pupils.rename(pupil.id, form)
        on.close()
      }
    >
      <Field label="Name" value={edit @draft} required autofocus/>
      <footer>
        <button type="button" on.click={on.close()}>"Cancel"</button>
        <button class="primary">"Save"</button>
      </footer>
    </form>
  </dialog.Dialog>
}

view AddForm() {
  <section>
    <h2>"Add pupils"</h2>
    <form
      on.submit={
        await Server.pupils.add(form)
        form.reset()
      }
    >
      <div>
        <label>
          "Names, one on each line" <textarea name="names" rows="4" required></textarea>
        </label>
      </div>
      <p class="note">
        "If someone joins midweek, excuse the days before they came. Pupils added on a weekend start on Monday."
      </p>
      <button class="primary">"Add to the class"</button>
    </form>
  </section>
}

view SampleSection(status: sample.Status) {
  action clear() {
    skip if running

    detail = "Its pupils, marks and draws will be deleted."
    if await dialog.confirm(
      "Clear the sample class?",
      detail: detail,
      accept: "Clear it",
      is_destructive: true,
    ) {
      await Server.sample.clear()
    }
  }

  if status is :available {
    <section>
      <h2>"Just looking?"</h2>
      <p class="note">
        "Try it with 22 made-up pupils and a few weeks of marks. You can clear them afterward."
      </p>
      <button on.click={await Server.sample.load()}>"Load a sample class"</button>
    </section>
  } else if status is :loaded {
    <section>
      <h2>"These pupils are made up"</h2>
      <p class="note">
        "Take their "
        <a href="/register">"register"</a>
        ", draw a winner, or sign in with one of their slips. Clear them when you're ready to add your own."
      </p>
      <button on.click={clear()}>"Clear the sample class"</button>
    </section>
  }
}
