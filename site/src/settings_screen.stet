// The class's settings, and the other adults who can sign in.
import widgets/dialog
import ../../share/roles { Role }
import ../../src/classroom
import ../../src/colleagues { Colleague, Username }
import ./layout { Field, Headline, MemberLayout }
import ./settings_forms { SettingsForm }
import ./slips { Slip, SlipSheet }

view SettingsScreen() at "/class/settings" in MemberLayout {
  live settings = await Server.classroom.settings()
  live adults = await Server.colleagues.list()

  <title>"Settings"</title>
  <Headline kicker="Settings">"The class, and who can take its register"</Headline>
  <div class="halves">
    if @settings is some(settings) {
      <section>
        <h2>"The class"</h2>
        <SettingsForm settings={settings}/>
      </section>
    }
    <section>
      <h2>"Teachers and substitutes"</h2>
      <p class="small-print">
        "A substitute takes the register and draws. A teacher can also change the class list and remove any other adult, including you."
      </p>
      <ul class="list">
        for adult in @adults { <ColleagueRow adult={adult}/> }
      </ul>
      <h3>"Add someone"</h3>
      <InviteForm/>
    </section>
  </div>
}

view ColleagueRow(adult: Colleague) {
  action remove() {
    skip if running

    question = "Remove {adult.username}?"
    detail = if adult.role is :teacher {
      "Any unused slips that they made will stop working."
    } else {
      ""
    }

    if await dialog.confirm(question, detail: detail, accept: "Remove", is_destructive: true) {
      await Server.colleagues.remove(adult.id)
    }
  }

  <li>
    <div>
      {adult.username}
      <small>
        {adult.role.title}
        if not adult.has_password { ", who hasn't used their slip yet" }
      </small>
    </div>
    if not adult.is_me {
      <button class="small" aria-label="Remove {adult.username}" on.click={remove()}>
        "Remove"
      </button>
    }
  </li>
}

view InviteForm() {
  var slip: Slip? = none

  fn invite(username: Username, role: Role) {
    code = await Server.colleagues.invite(username, role)
    @slip = Slip { name: role.title, username, code }
  }

  <form
    class="short-form"
    on.submit={
      await invite(form)
      form.reset()
    }
  >
    <Field label="Their username" name="username" required autocomplete="off"/>
    <label>
      "Their role"
      <select name="role">
        for role in [Role.substitute, Role.teacher] key role {
          <option value={role}>{role.title}</option>
        }
      </select>
    </label>
    <button>"Make their slip"</button>
  </form>
  if @slip is some(slip) { <SlipSheet slips={[slip]} on.close={@slip = none}/> }
}
