// A pupil's week as five large squares, each with a note on what it did to their tickets.
import time
import ../../share/calendar
import ../../share/calendar { Day, Week }
import ../../share/weight
import ../../share/weight { Mark, Marks }
import ../../src/standing { Standing }
import ./squares
import ./squares { Square }
import ./words

pub view DaySquares(standing: Standing, today: time.Date) {
  <ol class="days" aria-label="Your five days">
    for day in Day.all key day {
      mark = standing.marks[Int(day)]
      is_closed = standing.closed_days.has(day)
      is_today = calendar.date_of(standing.week, day) == today
      has_come = calendar.has_come(standing.week, day, today)
      <li class.today={is_today}>
        <p class="date">
          <b>{day.title}</b> " "
          <span>
            if is_today { "Today" } else { "{words.short_date(standing.week, day)}" }
          </span>
        </p>
        <Square mark={mark} is_closed={is_closed}/>
        <p class="annotation">
          if is_closed {
            <b>"No school."</b> " It counts for nobody."
          } else if mark is :unmarked and not has_come {
            <b>"Still to come."</b>
          } else {
            <b class={mark.name}>"{mark.title}."</b> " {effect(standing.marks, day)}"
          }
        </p>
      </li>
    }
  </ol>
}

fn effect(marks: Marks, day: Day) -> Text {
  so_far = first_days(marks, Int(day) + 1)
  (before, after) = (weight.tickets(first_days(marks, Int(day))), weight.tickets(so_far))
  tally = "That makes {weight.days_came(so_far)} of {weight.days_possible(so_far).with_noun("day", "days")}"
  match marks[Int(day)] {
    :unmarked => "It counts once the register is taken."
    :excused => "It costs nothing, so you stay at {after} tickets."
    _ if after > before => "{tally}, so you rise to {after} tickets."
    _ if after < before => "{tally}, so you drop to {after} tickets."
    else => "{tally}, so you stay at {after} tickets."
  }
}

fn first_days(marks: Marks, count: Int) -> Marks {
  var kept = marks
  for later in count..5 { kept[later] = :unmarked }
  kept
}
