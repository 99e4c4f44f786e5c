// Absence notes, and the days that still have none. A substitute sees them, and a teacher keeps
// them.
import locale
import ../../share/calendar { Week }
import ../../src/absences { AbsentDay, ListedNote }
import ../../src/account
import ./absence_tables { AbsentDaysTable, NotesTable }
import ./layout { Headline, MemberLayout }
import ./note_forms { ChangeDialog, RecordDialog }
import ./words

type Editor = closed | recording(AbsentDay?) | changing(ListedNote)

view AbsencesScreen() at "/absences" in MemberLayout {
  live me = await Server.account.me()
  live notes = await Server.absences.all_notes()
  live absent_days = await Server.absences.absent_days()
  live can_edit = @me.role is :teacher

  // A dialog isn't drawn by its row, so that what's typed outlasts someone else's removing the row.
  var editor = Editor.closed

  // These aren't told in a toast, which could follow her onto the draw's screen.
  var corrected_weeks: List<Week> = []

  fn finish(drawn_weeks: List<Week>) {
    @editor = :closed
    @corrected_weeks = drawn_weeks
  }

  <title>"Absences"</title>
  <Headline kicker="Absences">
    match @absent_days.size {
      0 => "Nobody owes a note"
      1 => "1 day still counts as absent"
      count => "{count} days still count as absent"
    }
  </Headline>
  <div>
    if not @corrected_weeks.is_empty() {
      <div class="alert warning" role="alert">
        <p>{results_stand(@corrected_weeks)}</p>
        <button class="small end" on.click={@corrected_weeks = []}>"OK"</button>
      </div>
    }
    <div class="spread">
      <section class="notes">
        <div class="row">
          <h2>"Notes"</h2>
          if @can_edit {
            <button class="primary end" on.click={@editor = :recording(none)}>
              "Record a note"
            </button>
          }
        </div>
        <NotesTable
          notes={@notes}
          can_edit={@can_edit}
          on.change={@editor = :changing(value)}
          on.withdrawn={@corrected_weeks = value}
        />
      </section>
      <section id="owed">
        <div class="row"><h2>"Who still owes a note"</h2></div>
        <AbsentDaysTable
          days={@absent_days}
          can_edit={@can_edit}
          on.excuse={@editor = :recording(value)}
        />
      </section>
    </div>
  </div>
  match @editor {
    :closed => {}
    :recording(day) => <RecordDialog
      day={day}
      on.saved={finish(value)}
      on.close={@editor = :closed}
    />
    :changing(opened) => <ChangeDialog
      listed={@notes.first_where(it => it.note.id == opened.note.id) else opened}
      on.saved={finish(value)}
      on.close={@editor = :closed}
    />
  }
}

fn results_stand(weeks: [Week]) -> Text {
  mondays = locale.list(weeks.map(week => words.short_date(week, :monday)))
  if weeks.size == 1 {
    "The week of {mondays} is already drawn. Its squares have changed, but its result stands."
  } else {
    "The weeks of {mondays} are already drawn. Their squares have changed, but their results stand."
  }
}
