// The table of pupils, with a menu of what the teacher can do for each.
import editing { Draft }
import icons { Icon }
import extra/data_table
import widgets/dialog
import widgets/menus
import ../../src/pupils { ListedPupil }
import ./layout { Field }

pub view Roster(everyone: List<ListedPupil>, can_rename: Bool, on.slip: ListedPupil) {
  live columns = [
    data_table.column("name", "Pupil"),
    data_table.column("username", "Username"),
    data_table.column("has_password", "Account"),
    data_table.actions_column("Actions"),
  ]
  var query = data_table.Query { page_size: 500 }  // The whole class is on one page.
  live table =
    data_table.table(everyone, pupil => pupil.id, @columns, @query, on.query: @query = value)

  <data_table.Table
    table={@table}
    label="Pupils"
    cards={false}
    empty="Nobody yet. Add your pupils by name."
  >
    view cell(pupil, field) {
      match field {
        "name" => <span class="name">{pupil.name}</span>
        "username" => "{pupil.username}"
        "has_password" => if pupil.has_password {
          "Has a password"
        } else {
          <span class="muted">"Needs a slip"</span>
        }
        else => <PupilMenu pupil={pupil} can_rename={can_rename} on.slip={on.slip(pupil)}/>
      }
    }
  </data_table.Table>
}

view PupilMenu(pupil: ListedPupil, can_rename: Bool, on.slip) {
  var is_renaming = false

  action offer_slip() {
    skip if running

    question = "Reset {pupil.name}'s password?"
    detail = "They'll be signed out, and will choose a new one with the slip."
    if not pupil.has_password or await dialog.confirm(question, detail: detail, accept: "Reset") {
      await on.slip()
    }
  }

  action remove() {
    skip if running

    detail = "Their account, marks and notes will be deleted. Weeks that have been drawn keep their result."
    if await dialog.confirm(
      "Remove {pupil.name}?",
      detail: detail,
      accept: "Remove",
      is_destructive: true,
    ) {
      await Server.pupils.remove(pupil.id)
    }
  }

  <menus.Menu class="ghost icon small" aria-label="Actions for {pupil.name}">
    view label() { <Icon name={icons.ellipsis}/> }
    <menus.MenuItem on.click={offer_slip()}>"New sign-in slip"</menus.MenuItem>
    if can_rename {
      <menus.MenuItem on.click={@is_renaming = true}>"Rename"</menus.MenuItem>
    }
    <menus.MenuItem on.click={remove()}>"Remove from class"</menus.MenuItem>
  </menus.Menu>
  if @is_renaming {
    <RenameDialog pupil={pupil} on.close={@is_renaming = false}/>
  }
}

view RenameDialog(pupil: ListedPupil, on.close) {
  var draft = Draft.of(pupil.name)

  <dialog.Dialog aria-label="Rename {pupil.name}" on.close={on.close()}>
    <form
      edits={edit @draft}
      key={pupil.id}
      on.submit={
        await Server.pupils.rename(pupil.id, form)
        on.close()
      }
    >
      <Field label="Name" value={edit @draft} required autofocus/>
      <footer>
        <button type="button" on.click={on.close()}>"Cancel"</button>
        <button class="primary">"Save"</button>
      </footer>
    </form>
  </dialog.Dialog>
}
