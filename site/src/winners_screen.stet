// Every week's winner, newest first.
import ../../src/account
import ../../src/draws { Win }
import ./layout { Headline, MemberLayout }
import ./register_place { WeeklyScreen }
import ./words

view WinnersScreen() at "/winners" in MemberLayout {
  live me = await Server.account.me()
  live wins = await Server.draws.winners()
  live screen: WeeklyScreen = if @me.role is :pupil { :my_week } else { :register }

  <title>"Winners"</title>
  if @wins.first() is some(latest) {
    <Headline
      kicker="Winners"
      deck="The hat has no memory. Winning one week makes the next no more or less likely."
    >
      <span class="news">"{latest.name} won the latest draw"</span>
    </Headline>
  } else {
    <Headline kicker="Winners" deck="The first name will appear here on Friday.">
      "No winners yet"
    </Headline>
  }
  <ol class="stubs">
    for win in @wins {
      <li>
        <a href={@screen.in_week(win.week)} class="ticket-shape" class.mine={win.is_mine}>
          <span class="week">{words.week_title(win.week)}</span>
          <span class="name">
            {win.name} if win.is_mine { " (you!)" }
          </span>
          if win.odds is some(odds) {
            <span class="odds">
              "Won with {words.ticket_count(odds.tickets)}, {words.a_chance(odds.chance)}"
            </span>
          }
        </a>
      </li>
    }
  </ol>
}

// On Monday a pupil's page starts fresh, so this keeps Friday's news on it.
pub view LatestWinner(win: Win) {
  <p class="latest">
    <b>"Latest winner: "</b>
    "{if win.is_mine { "you" } else { win.name[..] }}, in the week of {words.short_date(win.week, :monday)}. "
    <a href="/winners">"All winners"</a>
  </p>
}
