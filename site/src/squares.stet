// The square that stands for one day. Each kind has a sign of its own as well as a color.
import icons { Icon }
import ../../share/calendar { Day }
import ../../share/weight { Mark, Marks }

pub fn describe(mark: Mark, is_closed: Bool) -> Str {
  if is_closed { "No school" } else { mark.title }
}

pub view Square(mark: Mark, is_closed: Bool = false) {
  <span class="square {mark.name}" class.closed={is_closed} aria-hidden="true">
    match mark {
      :present => <Icon name={icons.check}/>
      :absent => <Icon name={icons.x}/>
      :excused => <Icon name={icons.minus}/>
      :unmarked => {}
    }
  </span>
}

// A week of small squares.
pub view Strip(marks: Marks, closed_days: List<Day> = []) {
  live in_words =
    Day.all.map(day => "{day.short} {describe(marks[Int(day)], closed_days.has(day))}")

  <span class="strip" role="img" aria-label={@in_words.join(", ")}>
    for day in Day.all key day {
      <Square mark={marks[Int(day)]} is_closed={closed_days.has(day)}/>
    }
  </span>
}

pub view Legend() {
  <ul class="legend">
    for mark in [Mark.present, Mark.absent, Mark.excused, Mark.unmarked] key mark {
      <li><Square mark={mark}/> {mark.title}</li>
    }
  </ul>
}
