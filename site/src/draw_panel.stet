// What the register says about its week's draw.
import locale
import ../../share/calendar { Day, Week }
import ../../share/hat
import ../../share/hat { Entry }
import ../../share/sheet { Sheet }
import ../../src/register { Outcome, Register }
import ./register_place { WeeklyScreen, draw_address }
import ./words

pub view DrawPanel(register: Register) {
  live entries = hat.entries(register.sheet)
  live obstacle = hat.obstacle(register.sheet, register.today)

  <section class="draw-panel">
    if register.outcome is some(outcome) {
      <h2>"{outcome.winner.name} won"</h2>
      <HatChart entries={outcome.entries} outcome={outcome}/>
      <p class="small-print">{account_of(outcome)}</p>
      <a href={draw_address(register.sheet.week)}>"Show the class"</a>
    } else {
      <h2>"{words.ticket_count(hat.total(@entries))} in the hat"</h2>
      <HatChart entries={@entries} outcome={none}/>
      <p class="small-print">
        if @obstacle is some(obstacle) {
          "{obstacle.message()}"
        } else {
          "The register is finished. The draw's screen shows nobody's marks, so you can put it up for the class."
        }
      </p>
      // Once the week can be drawn, this is beside the button that leads there.
      if @obstacle is not none { <StillAbsent sheet={register.sheet}/> }
    }
  </section>
}

pub view StillAbsent(sheet: Sheet) {
  live count = Day.all.sum(day => sheet.count(day, :absent))

  if @count > 0 {
    <a class="still-absent" href="/absences#owed">
      "{@count.with_noun("day", "days")} still absent"
    </a>
  }
}

fn account_of(outcome: Outcome) -> Text {
  Outcome { winner, entries, ticket, drawn_at } = outcome
  odds = hat.odds_of(entries, winner)
  drawn = "Ticket {(ticket + 1).with_commas()} of {hat.total(entries).with_commas()} was drawn on {locale.date_time(drawn_at)}."
  "{drawn} The winner held {odds.tickets}, for a chance of {words.percent(odds.chance)}. Corrections won't change the result."
}

// Every ticket, laid end to end, with a pointer at the one that was drawn.
view HatChart(entries: List<Entry>, outcome: read Outcome?) {
  live total = hat.total(entries)

  if @total > 0 {
    <figure>
      <div class="hat" aria-hidden="true">
        for entry in entries if entry.tickets > 0 {
          <span
            class.winner={entry.id == outcome?.winner.id}
            style.width="{words.share(entry.tickets, @total)}%"
          ></span>
        }
        if outcome is some(drawn) {
          <i style.left="{words.share(2 * drawn.ticket + 1, 2 * @total)}%"></i>
        }
      </div>
      <figcaption class="small-print">
        "Each block is one pupil's tickets, from A to Z"
        if outcome is none { "." } else { " by their names at the draw." }
      </figcaption>
    </figure>
  }
}

pub view ForgottenWeek(week: Week) {
  <p class="alert warning">
    <span>
      "The week of {words.short_date(week, :monday)} hasn't been drawn. "
      <a href={WeeklyScreen.register.in_week(week)}>"Open that week"</a>
    </span>
  </p>
}
