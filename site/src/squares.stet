// The square that stands for one day. Each kind has a sign of its own as well as a color.
import icons { Icon }
import ../../share/calendar { Day }
import ../../share/sheet { Line }
import ../../share/weight { Mark, Marks }

table describe(mark: Mark, is_closed: Bool, under_note: Mark?) -> Str {
  _ | true | _             => "No school"
  _ | _    | some(:absent) => "Marked absent, but excused by a note"
  _ | _    | some(_)       => "Excused by a note"
  _ | _    | none          => mark.title
}

pub view Square(mark: Mark, is_closed: Bool = false, under_note: Mark? = none) {
  <span
    class="square {mark.name}"
    class.closed={is_closed}
    class.over-absence={under_note == :absent}
    aria-hidden="true"
  >
    match mark {
      :present => <Icon name={icons.check}/>
      :absent => <Icon name={icons.x}/>
      :excused if under_note is not none => <Icon name={icons.mail}/>
      :excused => <Icon name={icons.minus}/>
      :unmarked => {}
    }
  </span>
}

// A week of small squares.
pub view Strip(marks: Marks) {
  <SmallSquares marks={marks} closed_days={[]} under_notes={Day.all.map(_ => none)}/>
}

// The same for a line of the register, with its closed days and those that a note excuses.
pub view LineStrip(line: Line, closed_days: List<Day>) {
  <SmallSquares
    marks={line.marks}
    closed_days={closed_days}
    under_notes={Day.all.map(day => line.under_note(day))}
  />
}

view SmallSquares(marks: Marks, closed_days: List<Day>, under_notes: List<Mark?>) {
  live in_words = Day.all.map(day => {
    "{day.short} {describe(marks[Int(day)], closed_days.has(day), under_notes[Int(day)])}"
  })

  <span class="strip" role="img" aria-label={@in_words.join(", ")}>
    for day in Day.all key day {
      <Square
        mark={marks[Int(day)]}
        is_closed={closed_days.has(day)}
        under_note={under_notes[Int(day)]}
      />
    }
  </span>
}

pub view Legend(has_notes: Bool = false) {
  <ul class="legend">
    for mark in [Mark.present, Mark.absent, Mark.excused, Mark.unmarked] key mark {
      <li><Square mark={mark}/> {mark.title}</li>
    }
    for under in [Mark.unmarked, Mark.absent] if has_notes key under {
      <li><Square mark={:excused} under_note={under}/> {describe(:excused, false, under)}</li>
    }
  </ul>
}
