// The dialogs that record and change a note. Each passes on the drawn weeks that its save touched.
import calls
import widgets/dialog
import ../../share/calendar { Week }
import ../../src/absences { AbsentDay, ListedNote }
import ../../src/notes
import ../../src/pupils
import ./layout { Field }
import ./words

// `day` fills in the pupil and the dates.
pub view RecordDialog(day: read AbsentDay?, on.saved: List<Week>, on.close) {
  live everyone = Server.pupils.list()

  if @everyone is some(pupils) {
    <dialog.AlertDialog aria-label="Record a note" on.close={on.close()}>
      // allow(unchecked-edit): this only adds a note, and the day is a suggestion.
      <form on.submit={await on.saved(await Server.notes.record(form))}>
        <h2>"Record a note"</h2>
        <div>
          <label>
            "Pupil"
            <select name="pupil_id" value={day?.pupil_id else ""} required>
              <option value="">"Choose a pupil"</option>
              for pupil in pupils { <option value={pupil.id}>{pupil.name}</option> }
            </select>
          </label>
        </div>
        <div class="date-fields">
          <Field label="First day" name="first" type="date" value={day?.date} required/>
          <Field label="Last day" name="last" type="date" value={day?.date} required/>
        </div>
        <Field label="Reason" hint={reason_hint} name="reason" autocomplete="off"/>
        <Buttons on.close={on.close()}/>
      </form>
    </dialog.AlertDialog>
  }
}

pub view ChangeDialog(listed: ListedNote, on.saved: List<Week>, on.close) {
  live note = listed.note
  live decision = calls.deciding_on(@note)

  <dialog.AlertDialog aria-label="Change {listed.name}'s note" on.close={on.close()}>
    <form
      key={@note.id}
      on.submit={await on.saved(await Server.notes.change(@decision.seen, form))}
    >
      <h2>"Change {listed.name}'s note"</h2>
      // This follows someone else's change, which a field that she has typed in doesn't.
      <p class="small-print as-saved">
        "Saved as {words.date_span(@note.first, @note.last)}"
        if @note.reason is some(reason) and not reason.is_blank() { ": {reason}" }
      </p>
      <div class="date-fields">
        <Field label="First day" name="first" type="date" value={@note.first} required/>
        <Field label="Last day" name="last" type="date" value={@note.last} required/>
      </div>
      <Field
        label="Reason"
        hint={reason_hint}
        name="reason"
        value={@note.reason else ""}
        autocomplete="off"
      />
      <Buttons on.close={on.close()}/>
    </form>
  </dialog.AlertDialog>
}

const reason_hint = "Optional, and up to 200 characters. Only teachers see it."

view Buttons(on.close) {
  <footer>
    <button type="button" on.click={on.close()}>"Cancel"</button>
    <button class="primary">"Save"</button>
  </footer>
}
