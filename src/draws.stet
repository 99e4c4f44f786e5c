// Drawing a week's winner, and listing those who have won.
import calls { Seen }
import server/backend { Staff, Tx, User }
import ../share/calendar
import ../share/calendar { Week }
import ../share/hat
import ../share/hat { Entry }
import ../share/roles { Role }
import ./access
import ./state { State }

pub type Win = access.Win

export query winners(user: User, db: State) -> List<Win> {
  // Staff and pupils always get the list.
  spec is_staff = user.role >= Role.substitute.rank
  claim succeeds == (is_staff or db.pupils.row(user.id) is not none)
  claim if succeeds { access.are_wins_for(db, user, result) }

  // A pupil is never sent a classmate's tickets or chance.
  claim if succeeds and not is_staff {
    every win in result {
      win.odds is none or db.saved_draw(win.week)?.winner().id == user.id
    }
  }

  // Nobody is said to have won with no tickets, or with no chance.
  claim if succeeds {
    every win in result { win.odds?.tickets != 0 and win.odds?.chance != 0 }
  }

  access.winners(db, user)
}

// `seen` is the hat as the caller's screen had it. It's only compared, since a draw can't be taken
// back. A second click finds the week drawn, and leaves it so.
export mutation draw(
  staff: Staff,
  edit db: State,
  edit tx: Tx,
  week: Week,
  seen: Seen<List<Entry>>,
) {
  spec is_new = (old db).draws.row(week) is none
  spec is_ready =
    (old db).is_fit_to_draw(week) and calendar.has_come(week, :friday, (old db).today((old tx).now))

  // A second click changes nothing, and a first draws just when the week is ready and is as seen.
  claim if not is_new { succeeds and identical(db, old db) }
  claim if is_new and succeeds { is_ready }
  claim if is_new and is_ready and fails { Seen.check_unchanged failed _ }

  // It touches no mark, and no other week's draw.
  claim db.differs_only_in_draws(old db) and db.draws.differs_only_at((old db).draws, week)

  // The hat has each pupil's tickets for that week, and nothing else.
  claim if is_new and succeeds {
    db.saved_draw(week) is some(saved) and is_permutation(saved.entries, (old db).hat(week))
  }

  // Its ticket is the one random number that's pulled, from all the tickets in the hat.
  claim Random.below.calls.size == if is_new and succeeds { 1 } else { 0 }
  claim every Random.below(count) returned number {
    db.saved_draw(week) is some(saved)
      and saved.ticket == number
      and count == hat.total(saved.entries)
  }

  if db.draws.has(week) { return }
  sheet = access.sheet(db, staff, week)
  if hat.obstacle(sheet, db.today(tx.now)) is some(obstacle) {
    fail calls.invalid(obstacle.message())
  }

  entries = hat.entries(sheet)
  proof state.the_hat_follows_the_register(db, sheet)
  seen.check_unchanged(
    entries,
    message: "The register has just changed. Look it over, then draw again.",
  )
  db.pull_ticket(week, entries, tx.now)
}
