// The draw, for the whole class to watch. So this screen shows nobody's marks or odds.
import calls
import notices { Notices }
import time
import ../../share/calendar
import ../../share/hat
import ../../src/draws
import ../../src/register { Register }
import ./layout { MemberLayout }
import ./register_place { WeeklyScreen }
import ./words

view DrawScreen(week: time.Date) at "/register/draw/{week}" in MemberLayout {
  live shown = await Server.register.of_week(calendar.week_of(week))

  <title>"The draw"</title>
  <div class="stage">
    <DiscreetNotices/>
    <p class="kicker">"{@shown.class_name} · {words.week_title(@shown.sheet.week)}"</p>
    <Ceremony register={@shown}/>
    <a class="small-print" href={WeeklyScreen.register.address(week)}>"Back to the register"</a>
  </div>
}

// Stet's notices follow her from screen to screen, and may quote a note or name its pupil. So only
// those about the connection are shown here, and the others wait until she leaves.
view DiscreetNotices() {
  // Quoted typing may be a note's reason, which mustn't come back on Winners either.
  task drop_typing {
    restart on notices.all

    for notice in notices.all {
      if notice.kind is :text_removed { notice.choose(:dismiss) }
    }
  }

  // A Notices takes either errors and questions or, with `status`, status messages. Stet would show
  // the other kind by itself, so it takes two to withhold them all.
  <Notices>
    view show(_notice) { <Withheld/> }
  </Notices>
  <Notices status>
    view show(notice) {
      if notice.kind is :waiting | :out_of_date | :saved | :saved_but_out_of_date {
        <p class="alert">{notice.text} <notices.Buttons notice={notice}/></p>
      } else {
        <Withheld/>
      }
    }
  </Notices>
}

// A draw is final, so she has to know if there's word of a change that wasn't saved.
view Withheld() {
  <p class="alert">"A message from another page is waiting on the register."</p>
}

view Ceremony(register: Register) {
  live entries = hat.entries(register.sheet)
  live decision = calls.deciding_on(@entries)
  var passing_name = ""
  var refusal = ""  // As a notice, it would be withheld.

  // The server has already chosen by the time the names roll. They're only for suspense, and
  // everyone's is among them, so they don't give away who has no tickets.
  action draw() {
    skip if running

    @passing_name = ""
    @refusal = ""
    await Server.draws.draw(register.sheet.week, @decision.seen) catch error {
      @refusal = error.message
      return
    }

    if Window.matches_media("(prefers-reduced-motion: reduce)") { return }
    for step in 0..20 {
      @passing_name = @entries.get(Random.below(@entries.size))?.name else ""
      await sleep(70ms + 1ms * (step * step))
    }
  }

  live winner = if draw.running { none } else { register.outcome?.winner.name }
  live obstacle = hat.obstacle(register.sheet, register.today)

  <h1>
    if @winner is none { "Whose ticket will it be?" } else { "The winner is" }
  </h1>
  <div class="ticket ticket-shape" class.rolling={draw.running} class.won={@winner is not none}>
    <p role="status">{@winner else ""}</p>
    if @winner is none {
      <p aria-hidden="true">
        if draw.running and not @passing_name.is_empty() { "{@passing_name}" } else { "?" }
      </p>
    }
  </div>
  <div class="below">
    if @winner is not none {
      <p class="deck">"Everyone starts fresh on Monday."</p>
    } else if @obstacle is some(obstacle) {
      <p class="deck">{obstacle.message()}</p>
    } else {
      <button class="primary" disabled={draw.running} on.click={draw()}>"Draw the winner"</button>
      <p class="small-print">"A week is drawn once, and the result is final."</p>
      if not @refusal.is_empty() { <p class="alert warning" role="alert">{@refusal}</p> }
    }
  </div>
}
