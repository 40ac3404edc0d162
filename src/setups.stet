// Each person's own setups.
import calls
import server/backend { Tx, User }
import ../share/settings { Setup }
import ./access
import ./rules { max_setups }
import ./state { State }

export query mine(user: User, db: State) -> List<Setup> { access.own_setups(db, user) }

// allow(mass-assignment): the caller chooses all three settings, and a setup has nothing else.
export mutation add(user: User, edit db: State, edit tx: Tx, setup: Setup) {
  if not db.is_listed(setup) or setup.ids().any(id => db.settings.get(id)?.is_retired == true) {
    fail calls.invalid("One of those settings isn't on its list any more. Choose again.")
  }

  if db.setups.has((user.id, setup)) { fail calls.invalid("You already have that setup.") }
  if db.setups.count_under(user.id) >= max_setups {
    fail calls.invalid("You can have up to {max_setups} setups. Remove one first.")
  }

  db.setups.insert((user.id, setup), tx.now)
}

// The replies that were made on it stay, since they still say what happened there.
// allow(mass-assignment): it only names the row to remove.
export mutation remove(user: User, edit db: State, setup: Setup) {
  db.setups.remove((user.id, setup))
}
