// Drawing a week's winner, and listing those who have won.
import calls { Seen }
import server/backend { Staff, Tx, User }
import server/private_rows { Private }
import ../share/calendar { Week }
import ../share/hat
import ../share/hat { Draw, Entry }
import ./access
import ./state { State }

pub type Win = access.Win

export query winners(user: User, db: State) -> List<Win> { access.winners(db, user) }

// `seen` is the hat as the caller's screen had it. It's only compared, since a draw can't be taken
// back. A second click finds the week drawn, and leaves it so.
export mutation draw(
  staff: Staff,
  edit db: State,
  edit tx: Tx,
  week: Week,
  seen: Seen<List<Entry>>,
) {
  if db.draws.has(week) { return }
  sheet = access.sheet(db, staff, week)
  if hat.obstacle(sheet, db.today(tx.now)) is some(obstacle) {
    fail calls.invalid(obstacle.message())
  }

  entries = hat.entries(sheet)
  seen.check_unchanged(
    entries,
    message: "The register has just changed. Look it over, then draw again.",
  )
  db.draws.insert(week, Private(state.staff_room, pull_ticket(entries, tx.now)))
}

pub fn pull_ticket(take entries: List<Entry>, now: Moment) -> Draw {
  require hat.total(entries) > 0

  // One number is drawn from all the tickets, and it's the one that's kept.
  claim Random.below.calls.size == 1
  claim before Random.below(count) { count == hat.total(entries) }
  claim after Random.below(_) returned number { result.ticket == number }
  claim result.entries == entries

  ticket = Random.below(hat.total(entries))
  Draw { entries, ticket, drawn_at: now }
}
