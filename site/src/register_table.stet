// The class's marks, tickets and chances, with the buttons for marking one day.
import fields
import extra/data_table
import ../../share/calendar
import ../../share/calendar { Day }
import ../../share/hat
import ../../share/hat { Odds }
import ../../share/sheet { Line }
import ../../share/weight
import ../../share/weight { Chance, Mark }
import ../../src/register { Register, Square }
import ./register_place { PupilLink }
import ./squares { LineStrip }
import ./words

// A pupil who joined after the draw has no odds.
data Row { line: Line, odds: Odds? }

Row is fields.Fields

// Once the week is drawn, the figures are those that it was drawn with.
fn rows_of(register: Register) -> List<Row> {
  entries = register.outcome?.entries else hat.entries(register.sheet)
  register.sheet.lines.map(line => Row { line, odds: hat.odds_in(entries, line.id) })
}

fn Row.is_corrected(self) -> Bool {
  @odds is some(drawn_with) and drawn_with.tickets != weight.tickets(@line.marks)
}

pub view RegisterTable(register: Register, day: Day) {
  live sheet = register.sheet
  live rows = rows_of(register)
  live best = @rows.filter_map(row => row.odds?.chance).max() else 0
  live columns = [
    data_table.column("line.name", "Pupil"),
    data_table.column("mark", day.title, has_data: false),
    data_table.column("week", "The week", has_data: false),
    data_table.column("odds.tickets", "Tickets"),
    data_table.column("odds.chance", "Chance"),
  ]
  var query = data_table.Query { page_size: 500 }  // The whole class is on one page.
  live table =
    data_table.table(@rows, row => row.line.id, @columns, @query, on.query: @query = value)

  <data_table.Table table={@table} label="Register" class="register" cards={false}>
    view cell(row, field) {
      line = row.line
      match field {
        "line.name" => {
          <PupilLink class="name" id={line.id} week={@sheet.week} day={day}>{line.name}</PupilLink>
          // A phone has no room for the week's squares, so this says it for the chosen day.
          if line.under_note(day) is not none {
            <span class="by-note">"Excused by a note"</span>
          }
        }
        "mark" => <MarkButtons register={register} line={line} day={day}/>
        "week" => <LineStrip line={line} closed_days={@sheet.closed_days}/>
        "odds.tickets" => <span class="tickets">
          if row.odds is some(odds) { "{odds.tickets}" } else { "–" }
          if row.is_corrected() { "*" }
        </span>
        else => if row.odds is some(odds) { <ChanceBar chance={odds.chance} best={@best}/> }
      }
    }
  </data_table.Table>
  if @rows.any(row => row.is_corrected()) {
    <p class="small-print">
      "* Corrected since the draw. These are the tickets that were in the hat."
    </p>
  }
}

view ChanceBar(chance: Chance, best: Int) {
  <span class="chance">
    <span class="track"><span style.width="{words.share(chance, best)}%"></span></span>
    <span class="figure">{words.column_percent(chance)}</span>
  </span>
}

// These show the mark that staff made, even under a note. A press shows at once, and goes back with
// a notice if it isn't saved.
view MarkButtons(register: Register, line: Line, day: Day) {
  live week = register.sheet.week
  live square = Square { pupil_id: line.id, week: @week, day }
  live chosen = Server.register.set_mark.pending_for(@square)?.mark else line.by_hand[Int(day)]
  live has_come = calendar.has_come(@week, day, register.today)

  fn press(mark: Mark) {
    // No other mark can replace an excuse that was given ahead, so a second press takes it back.
    Server.register.set_mark(
      @square,
      if @chosen == mark and not @has_come { :unmarked } else { mark },
    )
  }

  <span class="marks">
    for mark in [Mark.present, Mark.absent, Mark.excused] key mark {
      <button
        class="plain {mark.name}"
        aria-label="{line.name}: {mark.title}"
        aria-pressed={@chosen == mark}
        disabled={register.sheet.closed_days.has(day) or (not @has_come and mark is not :excused)}
        on.click={press(mark)}
      >
        {mark.title.first_bytes(1)} <span class="rest">{mark.title[1..]}</span>
      </button>
    }
  </span>
}
