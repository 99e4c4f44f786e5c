// The small charts under a pupil's week. Each has a heading that says what it shows.
import time
import ../../share/calendar
import ../../share/calendar { Week }
import ../../share/hat { Odds }
import ../../share/weight { Chance, Mark, Tickets, full_weight }
import ../../src/standing { Forecast }
import ./words

pub view ForecastChart(now: Odds, forecast: Forecast, week: Week, today: time.Date) {
  live when = match time.days_between(today, calendar.date_of(week, forecast.day)) {
    0 => "today"
    1 => "tomorrow"
    else => "on {forecast.day.title}"
  }

  live longest = forecast.if_present.chance
  live verb = if @longest > now.chance { "lifts your chance to" } else { "keeps your chance at" }

  <section class="forecast">
    <h2>"Coming {@when} {@verb} {words.percent(@longest)}"</h2>
    <div class="plot">
      <p class="now" style.width="{words.share(now.chance, @longest)}%">
        <span>"Now {words.percent(now.chance)}"</span>
      </p>
      <Bar label="If you come" mark={:present} odds={forecast.if_present} longest={@longest}/>
      <Bar label="If you're excused" mark={:excused} odds={forecast.if_excused} longest={@longest}/>
      <Bar label="If you're absent" mark={:absent} odds={forecast.if_absent} longest={@longest}/>
    </div>
    <p class="small-print">
      "That's if nothing else changes. Your classmates' days move it a little too."
    </p>
  </section>
}

view Bar(label: Str, mark: Mark, odds: Odds, longest: Chance) {
  <div class="outcome">
    <p>
      <span>
        "{label}: " <b>{words.percent(odds.chance)}</b> " with {words.ticket_count(odds.tickets)}"
      </span>
    </p>
    <div class="bar {mark.name}" style.width="{words.share(odds.chance, longest)}%"></div>
  </div>
}

// Six rows of ten, with the pupil's share filled in.
pub view TicketGrid(tickets: Tickets) {
  <svg
    class="tickets"
    viewBox="0 0 300 120"
    role="img"
    aria-label="{tickets} of {full_weight} tickets"
  >
    for n in 0..full_weight {
      <path
        class={if n < tickets { "held" } else { "empty-place" }}
        transform="translate({n % 10 * 30 + 1} {n / 10 * 20 + 1})"
        d="M0 0h26v5a3 3 0 0 0 0 6v5h-26v-5a3 3 0 0 0 0-6z"
      />
    }
  </svg>
}

pub view HundredDraws(chance: Chance) {
  live wins = (chance + 5) / 10

  <section class="hundred">
    <h2>"What {words.percent(chance)} looks like"</h2>
    <svg viewBox="0 0 300 120" role="img" aria-label="{@wins} of 100 dots are filled">
      for n in 0..100 {
        <circle
          class={if n < @wins { "held" } else { "other" }}
          cx={n % 20 * 15 + 7}
          cy={n / 20 * 24 + 9}
          r="6"
        />
      }
    </svg>
    <p class="small-print">
      "Each dot is one draw. If this one were held 100 times, you'd expect "
      if @wins == 0 { "less than one win." } else { "about {@wins.with_noun("win", "wins")}." }
    </p>
  </section>
}
