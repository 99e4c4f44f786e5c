// The line above a week's headline, with links to the weeks on either side.
import icons { Icon }
import time
import ../../share/calendar
import ../../share/calendar { Week }
import ./register_place { WeeklyScreen }
import ./words

pub view WeekNav(
  screen: WeeklyScreen,
  label: Str,
  week: Week,
  today: time.Date,
  first_week: Week = 0,
) {
  live this_week = calendar.week_of(today)

  <nav aria-label="Weeks">
    <p class="kicker">"{label} · {words.week_title(week)}"</p>
    if week != @this_week and @this_week >= first_week {
      <a class="back" href={screen.address(none)}>"This week"</a>
    }
    if week > first_week {
      <a class="button ghost icon small" href={screen.in_week(week - 1)} aria-label="Week before">
        <Icon name={icons.chevron_left}/>
      </a>
    }
    if week <= @this_week {
      <a class="button ghost icon small" href={screen.in_week(week + 1)} aria-label="Week after">
        <Icon name={icons.chevron_right}/>
      </a>
    }
  </nav>
}
