// Each person's own setups.
import calls
import server/backend { Tx, User }
import ../share/settings { Setup }
import ./access
import ./promises
import ./rules { max_setups }
import ./state { AskKey, State }

export query mine(user: User, db: State) -> List<Setup> { access.own_setups(db, user) }

// allow(mass-assignment): the caller chooses all three settings, and a setup has nothing else.
export mutation add(user: User, edit db: State, edit tx: Tx, setup: Setup) {
  // Every valid setup is accepted, and it's the only one that changes.
  claim succeeds
    == (promises.is_on_offer(old db, setup)
      and not promises.has_setup(old db, user.id, setup)
      and (old db).setups.count_in(:under(user.id)) < 8)
  claim if succeeds { promises.has_setup(db, user.id, setup) }
  claim db.setups.differs_only_at((old db).setups, (user.id, setup))

  if not db.is_listed(setup) or setup.ids().any(id => db.settings.get(id)?.is_retired == true) {
    fail calls.invalid("One of those settings isn't on its list any more. Choose again.")
  }

  if db.setups.has((user.id, setup)) { fail calls.invalid("You already have that setup.") }
  if db.setups.count_under(user.id) >= max_setups {
    fail calls.invalid("You can have up to {max_setups} setups. Remove one first.")
  }

  db.setups.insert((user.id, setup), tx.now)
}

// The replies that were made on it stay, since they still say what happened there. Its asks end.
// allow(mass-assignment): it only names the row to remove.
export mutation remove(user: User, edit db: State, setup: Setup) {
  claim succeeds and not promises.has_setup(db, user.id, setup)
  claim db.setups.differs_only_at((old db).setups, (user.id, setup))
  claim identical(db, State { ..old db, setups: db.setups, asks: db.asks })
  claim every key: AskKey {
    db.asks.row(key)
      == if (key.0, key.1) == (user.id, setup) { none } else { (old db).asks.row(key) }
  }

  db.setups.remove((user.id, setup))
  _ = db.asks.remove_range(:under((user.id, setup)))
}
