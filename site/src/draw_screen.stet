// The draw, for the whole class to watch. So this screen shows nobody's marks or odds.
import calls
import time
import ../../share/calendar
import ../../share/hat
import ../../src/draws
import ../../src/register { Register }
import ./layout { MemberLayout }
import ./words

view DrawScreen(week: time.Date) at "/register/draw/{week}" in MemberLayout {
  live shown = await Server.register.of_week(calendar.week_of(week))

  <title>"The draw"</title>
  <div class="stage">
    <p class="kicker">"{@shown.class_name} · {words.week_title(@shown.sheet.week)}"</p>
    <Ceremony register={@shown}/>
    <a class="note" href="/register?week={week}">"Back to the register"</a>
  </div>
}

view Ceremony(register: Register) {
  live entries = hat.entries(register.sheet)
  live decision = calls.deciding_on(@entries)
  var passing_name = ""

  // The server has already chosen by the time the names roll. They're only for suspense, and
  // everyone's is among them, so they don't give away who has no tickets.
  action draw() {
    skip if running

    @passing_name = ""
    await Server.draws.draw(register.sheet.week, @decision.seen)
    if Window.matches_media("(prefers-reduced-motion: reduce)") { return }
    for step in 0..20 {
      @passing_name = @entries.get(Random.below(@entries.size))?.name else ""
      await sleep(70ms + 1ms * (step * step))
    }
  }

  live winner = if draw.running { none } else { register.outcome?.winner.name }
  live obstacle = hat.obstacle(register.sheet, register.today)

  <h1>
    if @winner is none { "Whose ticket will it be?" } else { "The winner is" }
  </h1>
  <div class="ticket ticket-shape" class.rolling={draw.running} class.won={@winner is not none}>
    <p role="status">{@winner else ""}</p>
    if @winner is none {
      <p aria-hidden="true">
        if draw.running and not @passing_name.is_empty() { "{@passing_name}" } else { "?" }
      </p>
    }
  </div>
  <div class="below">
    if @winner is not none {
      <p class="deck">"Everyone starts fresh on Monday."</p>
    } else if @obstacle is some(obstacle) {
      <p class="deck">{obstacle.message()}</p>
    } else {
      <button class="primary" disabled={draw.running} on.click={draw()}>"Draw the winner"</button>
      <p class="note">"A week is drawn once, and the result is final."</p>
    }
  </div>
}
