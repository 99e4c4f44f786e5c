// The two lists on the Absences page.
import calls
import locale
import extra/data_table
import widgets/dialog
import ../../share/calendar { Week }
import ../../src/absences { AbsentDay, ListedNote }
import ./words
import ../../src/notes

const page_size = 500

// The server has put the rows in order.
fn column(field: Str, label: Str) -> data_table.Column {
  data_table.column(field, label, has_data: false)
}

pub view NotesTable(
  notes: List<ListedNote>,
  can_edit: Bool,
  on.change: ListedNote,
  on.withdrawn: List<Week>,
) {
  live columns = [
    column("name", "Pupil"),
    column("dates", "Dates"),
    column("reason", "Reason"),
    data_table.actions_column("Actions", width: 180),
  ].filter(it => can_edit or it.field is "name" | "dates")
  var query = data_table.Query { page_size }
  live table = data_table.table(notes, it => it.note.id, @columns, @query, on.query: @query = value)

  <data_table.Table table={@table} label="Notes" empty="No notes yet.">
    view cell(listed, field) {
      match field {
        "name" => <span class="name">{listed.name}</span>
        "dates" => <span>
          <span class="dates">{words.date_span(listed.note.first, listed.note.last)}</span>
          if listed.has_ended { <span class="ended">"Ended"</span> }
        </span>
        // On a phone, the table leaves out an empty cell's label.
        "reason" => if listed.note.reason is some(reason) and not reason.is_blank() {
          <span class="reason">{reason}</span>
        }
        else => <NoteButtons
          listed={listed}
          on.change={on.change(listed)}
          on.withdrawn={on.withdrawn(value)}
        />
      }
    }
  </data_table.Table>
  if notes.size > page_size { <data_table.Footer table={@table} label="Pages of notes"/> }
}

view NoteButtons(listed: ListedNote, on.change, on.withdrawn: List<Week>) {
  live decision = calls.deciding_on(listed.note)
  live title = "{listed.name}'s note for {words.date_span(listed.note.first, listed.note.last)}"
  var is_asking = false

  action withdraw() {
    skip if running

    @is_asking = false
    drawn_weeks = await Server.notes.withdraw(@decision.seen)
    await on.withdrawn(drawn_weeks)
  }

  <span class="buttons">
    <button class="small" aria-label="Change {@title}" on.click={on.change()}>"Change"</button>
    <button class="small ghost" aria-label="Withdraw {@title}" on.click={@is_asking = true}>
      "Withdraw"
    </button>
  </span>

  // If she left it unanswered, dialog.confirm would quote this question on the next screens.
  if @is_asking {
    <dialog.AlertDialog
      class="question"
      aria-label="Withdraw {@title}?"
      on.close={@is_asking = false}
    >
      <h2>"Withdraw {@title}?"</h2>
      <p>"Each day's own mark, or its blank, will count again unless another note covers it."</p>
      <footer>
        <button autofocus on.click={@is_asking = false}>"Cancel"</button>
        <button class="danger" on.click={withdraw()}>"Withdraw"</button>
      </footer>
    </dialog.AlertDialog>
  }
}

pub view AbsentDaysTable(days: List<AbsentDay>, can_edit: Bool, on.excuse: AbsentDay) {
  live columns = [
    column("date", "Day"),
    column("name", "Pupil"),
    data_table.actions_column("Actions", width: 104),
  ].filter(it => can_edit or not it.is_actions)
  var query = data_table.Query { page_size }
  live table = data_table.table(
    days,
    it => "{it.date} {it.pupil_id}",
    @columns,
    @query,
    on.query: @query = value,
  )

  <data_table.Table
    table={@table}
    label="Days that count as absent"
    class="absent-days"
    cards={false}
    empty="No day counts as absent in an undrawn week."
  >
    view cell(day, field) {
      match field {
        "date" => <span class="dates">{words.with_weekday(day.date)}</span>
        "name" => <span class="name">{day.name}</span>
        else => <button
          class="small"
          aria-label="Add note for {day.name} on {locale.date(day.date)}"
          on.click={on.excuse(day)}
        >
          "Add note"
        </button>
      }
    }
  </data_table.Table>
  if days.size > page_size { <data_table.Footer table={@table} label="Pages of days"/> }
}
