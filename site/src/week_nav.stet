// The line above a week's headline, with links to the weeks on either side.
import icons { Icon }
import time
import ../../share/calendar
import ../../share/calendar { Week }
import ./words

// `address` is the screen that the links lead to, and `from` is passed on to it.
pub view WeekNav(
  address: Href,
  label: Str,
  week: Week,
  today: time.Date,
  first_week: Week = 0,
  from: time.Date? = none,
) {
  live this_week = calendar.week_of(today)

  <nav aria-label="Weeks">
    <p class="kicker">"{label} · {words.week_title(week)}"</p>
    if week != @this_week and @this_week >= first_week {
      <a class="back" href={link(address, none, from)}>"This week"</a>
    }
    if week > first_week {
      <a
        class="button ghost icon small"
        href={link(address, calendar.date_of(week - 1, :monday), from)}
        aria-label="Week before"
      >
        <Icon name={icons.chevron_left}/>
      </a>
    }
    if week <= @this_week {
      <a
        class="button ghost icon small"
        href={link(address, calendar.date_of(week + 1, :monday), from)}
        aria-label="Week after"
      >
        <Icon name={icons.chevron_right}/>
      </a>
    }
  </nav>
}

table link(address: Href, week: time.Date?, from: time.Date?) -> Href {
  _ | none         | none       => address
  _ | some(monday) | none       => "{address}?week={monday}"
  _ | none         | some(date) => "{address}?from={date}"
  _ | some(monday) | some(date) => "{address}?week={monday}&from={date}"
}
