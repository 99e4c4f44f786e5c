// A pupil's own week, told as a newspaper would tell it.
import time
import ../../share/calendar
import ../../share/hat { Odds }
import ../../share/weight
import ../../share/weight { Marks, full_weight }
import ../../src/draws
import ../../src/pupil_week { PupilWeek }
import ../../src/standing { Standing }
import ./charts { ForecastChart, HundredDraws, TicketGrid }
import ./day_squares { DaySquares }
import ./layout { MemberLayout }
import ./register_place { WeeklyScreen, back_to_register }
import ./squares { Strip }
import ./week_nav { WeekNav }
import ./winners_screen { LatestWinner }
import ./words

view MyWeekScreen(week: time.Date? = none) at "/week" in MemberLayout {
  live shown = await Server.pupil_week.mine(week.map(calendar.week_of))
  live wins = await Server.draws.winners()

  <title>"My week"</title>
  <Story shown={@shown} screen={:my_week}/>
  if @wins.first() is some(latest) and latest.week != @shown.standing.week {
    <LatestWinner win={latest}/>
  }
}

// `from` is the day on the register that she came from.
view PreviewScreen(
  id: Text,
  week: time.Date? = none,
  from: time.Date? = none,
) at "/register/pupils/{id}" in MemberLayout {
  live shown = await Server.pupil_week.of_pupil(id, week.map(calendar.week_of))

  <title>"{@shown.name}'s week"</title>
  <p class="alert preview">
    <span>
      "This is the page that {@shown.name} sees. "
      <a href={back_to_register(from)}>"Back to the register"</a>
    </span>
  </p>
  <Story shown={@shown} screen={:pupil(id, from)}/>
}

view Story(shown: PupilWeek, screen: WeeklyScreen) {
  live standing = shown.standing

  <div class="story">
    <div class="lead" class.winner={@standing.verdict?.is_mine == true}>
      <WeekNav
        screen={screen}
        label={shown.name}
        week={@standing.week}
        today={shown.today}
        first_week={shown.first_week}
      />
      <h1>{headline(@standing)}</h1>
      <p class="deck">{deck(@standing)}</p>
    </div>
    <DaySquares standing={@standing} today={shown.today}/>
    <div class="halves">
      if @standing.odds is some(odds) {
        if @standing.forecast is some(forecast) {
          <ForecastChart now={odds} forecast={forecast} week={@standing.week} today={shown.today}/>
        }
        <section class="held-tickets">
          <h2>
            "You {if @standing.verdict is none { "hold" } else { "held" }} {odds.tickets} of {full_weight} tickets"
          </h2>
          <TicketGrid tickets={odds.tickets}/>
          <p class="small-print">{working(@standing, odds)}</p>
        </section>
        if odds.chance > 0 { <HundredDraws chance={odds.chance}/> }
      }
      if @standing.forecast is none { <FreshStart/> }
    </div>
  </div>
}

view FreshStart() {
  <section class="fresh-start">
    <h2>"Monday starts fresh"</h2>
    <Strip marks={weight.no_marks}/>
    <p class="small-print">
      "Whatever happened this week, everyone begins the next with five blank days and all {full_weight} tickets."
    </p>
  </section>
}

fn headline(standing: Standing) -> Text {
  if standing.verdict is some(verdict) {
    return if verdict.is_mine { "You won the draw!" } else { "{verdict.winner_name} won the draw" }
  }

  odds = standing.odds else return "No school, so no draw this week"
  "Your chance in Friday's draw is {words.percent(odds.chance)}"
}

fn deck(standing: Standing) -> Text {
  if standing.verdict is none {
    odds = standing.odds else return "A day with no school counts for nobody."
    return "{attendance(standing.marks)} {outlook(standing, odds)}"
  }

  odds =
    standing.odds else return "You joined the class after this draw. You'll be in the next one."
  "You had {words.ticket_count(odds.tickets)} in the hat, for a chance of {words.percent(odds.chance)}."
}

fn attendance(marks: Marks) -> Text {
  (came, possible) = (weight.days_came(marks), weight.days_possible(marks))
  if possible > 0 {
    "You came on {came} of the {possible.with_noun("day", "days")} you could have come."
  } else if marks.has(:excused) {
    "Excused days cost nothing, so you have every one of your tickets."
  } else {
    "Everyone starts the week with all {full_weight} tickets."
  }
}

fn outlook(standing: Standing, odds: Odds) -> Text {
  match odds.chance {
    0 if standing.forecast is none => "Next week you start again with everyone else."
    0 => "One day in school puts you back in the hat."
    // "1 in N" is too coarse for a large chance, where it would turn 40% into 1 in 3.
    chance if chance > 250 => ""
    chance => "That gives you about 1 chance in {(1_000 + chance / 2) / chance}."
  }
}

fn working(standing: Standing, odds: Odds) -> Text {
  (came, possible) = (weight.days_came(standing.marks), weight.days_possible(standing.marks))
  if odds.tickets != weight.tickets(standing.marks) {
    "Your marks were corrected after the draw. These are the tickets that were in the hat."
  } else if possible == 0 {
    "No day counts against you, so you have full weight."
  } else {
    "Your share of days is {came} out of {possible}, and the same share of {full_weight} tickets is {odds.tickets}."
  }
}
