// The square that stands for one day. Each kind has a sign of its own as well as a color.
import icons { Icon }
import ../../share/calendar { Day }
import ../../share/weight { Mark, Marks }

// If a note excuses this day, returns the mark that's under it.
pub fn under_note(marks: Marks, by_hand: Marks, day: Day) -> Mark? {
  if marks[Int(day)] == by_hand[Int(day)] { none } else { by_hand[Int(day)] }
}

table describe(mark: Mark, is_closed: Bool, under_note: Mark?) -> Str {
  _ | true | _             => "No school"
  _ | _    | some(:absent) => "Marked absent, but excused by a note"
  _ | _    | some(_)       => "Excused by a note"
  _ | _    | none          => mark.title
}

pub view Square(mark: Mark, is_closed: Bool = false, under_note: Mark? = none) {
  <span
    class="square {mark.name}"
    class.closed={is_closed}
    class.over-absence={under_note == :absent}
    aria-hidden="true"
  >
    match mark {
      :present => <Icon name={icons.check}/>
      :absent => <Icon name={icons.x}/>
      :excused if under_note is not none => <Icon name={icons.mail}/>
      :excused => <Icon name={icons.minus}/>
      :unmarked => {}
    }
  </span>
}

// A week of small squares. Given the marks that staff made, it shows which days a note excuses.
pub view Strip(marks: Marks, closed_days: List<Day> = [], by_hand: Marks? = none) {
  live under_notes = Day.all.map(day => under_note(marks, by_hand else marks, day))
  live in_words = Day.all.map(day => {
    "{day.short} {describe(marks[Int(day)], closed_days.has(day), @under_notes[Int(day)])}"
  })

  <span class="strip" role="img" aria-label={@in_words.join(", ")}>
    for day in Day.all key day {
      <Square
        mark={marks[Int(day)]}
        is_closed={closed_days.has(day)}
        under_note={@under_notes[Int(day)]}
      />
    }
  </span>
}

pub view Legend(has_notes: Bool = false) {
  <ul class="legend">
    for mark in [Mark.present, Mark.absent, Mark.excused, Mark.unmarked] key mark {
      <li><Square mark={mark}/> {mark.title}</li>
    }
    for under in [Mark.unmarked, Mark.absent] if has_notes key under {
      <li><Square mark={:excused} under_note={under}/> {describe(:excused, false, under)}</li>
    }
  </ul>
}
