// Drawing a week's winner, and listing those who have won.
import calls { Seen }
import server/backend { Staff, Tx, User }
import ../share/calendar { Week }
import ../share/hat
import ../share/hat { Entry }
import ./access
import ./state { State }

pub type Win = access.Win

export query winners(user: User, db: State) -> List<Win> { access.winners(db, user) }

// `seen` is the hat as the caller's screen had it. It's only compared, since a draw can't be taken
// back. A second click finds the week drawn, and leaves it so.
export mutation draw(
  staff: Staff,
  edit db: State,
  edit tx: Tx,
  week: Week,
  seen: Seen<List<Entry>>,
) {
  // A new draw's ticket is the one random number that's pulled, from all the tickets in its hat.
  claim Random.below.calls.size == if succeeds and (old db).draws.row(week) is none { 1 } else { 0 }
  claim every Random.below(count) returned number {
    db.saved_draw(week) is some(saved)
      and saved.ticket == number
      and count == hat.total(saved.entries)
  }

  if db.draws.has(week) { return }
  sheet = access.sheet(db, staff, week)
  if hat.obstacle(sheet, db.today(tx.now)) is some(obstacle) {
    fail calls.invalid(obstacle.message())
  }

  entries = hat.entries(sheet)
  seen.check_unchanged(
    entries,
    message: "The register has just changed. Look it over, then draw again.",
  )
  db.pull_ticket(week, entries, tx.now)
}
