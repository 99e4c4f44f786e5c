// The teacher's week, where she marks one day at a time.
import time
import widgets/tabs
import ../../share/calendar
import ../../share/calendar { Day }
import ../../share/hat
import ../../share/sheet { Sheet }
import ../../share/weight { Mark }
import ../../src/register { Register }
import ./draw_panel { DrawPanel, ForgottenWeek, StillAbsent }
import ./layout { MemberLayout }
import ./register_place
import ./register_table { RegisterTable }
import ./squares { Legend }
import ./week_nav { WeekNav }
import ./words

// register_place.stet says what `week` and `day` mean.
view RegisterScreen(
  edit week: time.Date? = none,
  edit day: time.Date? = none,
) at "/register" in MemberLayout {
  live shown = await Server.register.of_week(@week.map(calendar.week_of))
  live place = register_place.place(
    @week,
    @day,
    @shown.sheet.week,
    @shown.today,
    on.set_day: @day = value,
    on.clear_week: @week = none,
  )

  <title>"Register"</title>
  <RegisterWeek
    register={@shown}
    day={@place.shown_day}
    on.choose={@place.choose(value)}
    key={@shown.sheet.week}
  />
}

view RegisterWeek(register: Register, day: Day, on.choose: Day) {
  live sheet = register.sheet
  live has_come = calendar.has_come(@sheet.week, day, register.today)
  live can_draw = register.outcome is none and hat.obstacle(@sheet, register.today) is none

  <div>
    <WeekNav
      screen={:register}
      label={register.class_name}
      week={@sheet.week}
      today={register.today}
    />
    <h1>{headline(@sheet, day, @has_come)}</h1>
    if register.outcome is some(outcome) and not @sheet.lines.is_empty() {
      <p class="deck winner"><b>{outcome.winner.name}</b> " won the draw."</p>
    }
  </div>
  if register.forgotten_week is some(week) and week != @sheet.week { <ForgottenWeek week={week}/> }
  if @sheet.lines.is_empty() {
    <p class="deck">
      "Pupils appear here from the week in which they're added to the "
      <a href="/class">"class list"</a>
      ", or from Monday if that's on a weekend."
    </p>
    if register.outcome is not none {
      <div class="halves"><DrawPanel register={register}/></div>
    }
  } else {
    <div class="spread">
      <div class="days">
        <tabs.Tabs
          id="days"
          aria-label="Days"
          items={Day.all}
          selected={day}
          on.select={on.choose(value)}
        >
          view label(tab) { <DayTab sheet={@sheet} day={tab}/> }
        </tabs.Tabs>
        <tabs.Panel id="days" class="stack">
          <DayActions sheet={@sheet} day={day} has_come={@has_come} can_draw={@can_draw}/>
          <RegisterTable register={register} day={day}/>
        </tabs.Panel>
      </div>
      <aside>
        <DrawPanel register={register}/>
        <section>
          <h2>"Reading the table"</h2>
          <Legend has_notes={true}/>
          <p class="small-print">
            "A note excuses each day in it that's blank or marked absent. The buttons still show the day's own mark, which counts again if the note is withdrawn."
          </p>
          <p class="small-print">
            "Tickets are 60 times the share of days that a pupil came, out of the days they could have come. Excused days aren't counted. Choose a name to see that pupil's own page."
          </p>
        </section>
      </aside>
    </div>
  }
}

fn headline(sheet: Sheet, day: Day, has_come: Bool) -> Text {
  (size, blanks) = (sheet.lines.size, sheet.count(day, :unmarked))
  if size == 0 { return "Nobody is on this week's register" }
  if sheet.closed_days.has(day) { return "No school on {day.title}" }
  if not has_come { return "{day.title} is still to come" }
  if blanks == size { return "Who came on {day.title}?" }
  if blanks > 0 { return "{blanks} left to mark for {day.title}" }
  came = sheet.count(day, :present)
  if came == size { "Everyone came on {day.title}" } else { "{came} of {size} came on {day.title}" }
}

// Each tab is also a bar of the week's attendance chart.
view DayTab(sheet: Sheet, day: Day) {
  live blanks = sheet.count(day, :unmarked)

  <span class="day">
    <span><b>{day.short}</b> <span class="date">" {words.short_date(sheet.week, day)}"</span></span>
    <span class="split-bar" aria-hidden="true">
      for mark in [Mark.present, Mark.excused, Mark.absent] key mark {
        <span
          class={mark.name}
          style.width="{words.share(sheet.count(day, mark), sheet.lines.size)}%"
        ></span>
      }
    </span>
    <span class="tally">
      if sheet.closed_days.has(day) {
        "No school"
      } else if @blanks > 0 {
        "{@blanks} to mark"
      } else {
        "{sheet.count(day, :present)} came"
      }
    </span>
  </span>
}

view DayActions(sheet: Sheet, day: Day, has_come: Bool, can_draw: Bool) {
  live is_closed = sheet.closed_days.has(day)
  live blanks = sheet.count(day, :unmarked)

  <div class="row actions">
    if can_draw {
      <a class="button primary" href={register_place.draw_address(sheet.week)}>"Go to the draw"</a>
      <StillAbsent sheet={sheet}/>
    } else if @is_closed {
      <p class="small-print">"This day doesn't count for anyone."</p>
    } else if not has_come {
      <p class="small-print">"You can excuse someone ahead of time."</p>
    } else if @blanks > 0 {
      <button class="primary" on.click={await Server.register.mark_rest_present(sheet.week, day)}>
        if @blanks == sheet.lines.size {
          "Mark everyone present"
        } else {
          "Mark the other {@blanks} present"
        }
      </button>
    } else {
      <p class="small-print">"Everyone is marked. Corrections are saved as you make them."</p>
    }
    <button
      class="end"
      on.click={await Server.register.set_closed(sheet.week, day, not @is_closed)}
    >
      if @is_closed { "Reopen this day" } else { "No school" }
    </button>
  </div>
}
