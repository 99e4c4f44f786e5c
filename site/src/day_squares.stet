// A pupil's week as five large squares, each annotated with what it did to their tickets.
import time
import ../../share/calendar
import ../../share/calendar { Day, Week }
import ../../share/weight
import ../../share/weight { Mark, Marks }
import ../../src/standing { Standing }
import ./squares
import ./squares { Square }
import ./words

pub view DaySquares(standing: Standing, today: time.Date) {
  <ol class="days" aria-label="Your five days">
    for day in Day.all key day {
      mark = standing.marks[Int(day)]
      is_closed = standing.closed_days.has(day)
      is_today = calendar.date_of(standing.week, day) == today
      has_come = calendar.has_come(standing.week, day, today)
      <li class.today={is_today}>
        <p class="date">
          <b>{day.title}</b> " "
          <span>
            if is_today { "Today" } else { "{words.short_date(standing.week, day)}" }
          </span>
        </p>
        <Square mark={mark} is_closed={is_closed}/>
        <p class="annotation">
          if is_closed {
            <b>"No school."</b> " It counts for nobody."
          } else if mark is :unmarked and not has_come {
            <b>"Still to come."</b>
          } else {
            <b class={mark.name}>"{mark.title}."</b> " {effect(standing, day)}"
          }
        </p>
      </li>
    }
  </ol>
}

fn effect(standing: Standing, day: Day) -> Text {
  marks = standing.marks
  so_far = first_days(marks, Int(day) + 1)
  tally = "That makes {weight.days_came(so_far)} of {weight.days_possible(so_far).with_noun("day", "days")}"

  // Marks that were changed or given after the draw may not add up to what was in the hat.
  explains_tickets = standing.odds?.tickets == weight.tickets(marks)
  ending = if explains_tickets { ", so you {movement(marks, day)} tickets." } else { "." }
  match marks[Int(day)] {
    :unmarked => if standing.verdict is none { "It counts once the register is taken." } else { "" }
    :excused => "It costs nothing{ending}"
    :present | :absent => "{tally}{ending}"
  }
}

fn movement(marks: Marks, day: Day) -> Text {
  before = weight.tickets(first_days(marks, Int(day)))
  after = weight.tickets(first_days(marks, Int(day) + 1))
  verb = if after > before { "rise to" } else if after < before { "drop to" } else { "stay at" }
  "{verb} {after}"
}

fn first_days(marks: Marks, count: Int) -> Marks {
  var kept = marks
  for later in count..5 { kept[later] = :unmarked }
  kept
}
