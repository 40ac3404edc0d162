// Asking a colleague to try a fault on one of their setups.
import calls
import server/backend { Tx, User }
import ../share/settings { Setup }
import ../share/splits
import ./access
import ./account
import ./inquiry { Inquiry }
import ./promises
import ./state { Ask, AskKey, State }

// allow(mass-assignment): the setup is only accepted if it's one of that colleague's.
export mutation add(
  user: User,
  edit db: State,
  edit tx: Tx,
  number: Int,
  colleague_id: Text,
  setup: Setup,
) {
  spec about = (colleague_id, setup, number)

  // Every valid ask is accepted, and no other.
  claim succeeds
    == (promises.is_open(old db, number)
      and promises.is_poster_or_lead(old db, user.id, user.role, number)
      and colleague_id != user.id
      and promises.can_try(old db, colleague_id, setup)
      and promises.is_disputed(old db, number, setup))

  // It's saved in the caller's name, and asking again changes nothing.
  claim if succeeds {
    if (old db).asks.row(about) is none {
      db.asks.row(about)?.asker_id == user.id
    } else {
      identical(db, old db)
    }
  }

  claim db.asks.differs_only_at((old db).asks, about)
  claim promises.only_asks_differ(old db, db) and promises.keeps_findings(old db, db)

  access.check_may_ask(db, user, number, colleague_id, setup)
  inquiry = Inquiry(db, user)
  if splits.split(inquiry.lists, inquiry.remaining(db, user, number), setup) is none {
    fail calls.invalid("Trying that setup wouldn't tell the remaining explanations apart.")
  }

  key = (colleague_id, setup, number)
  if not db.asks.has(key) {
    db.asks.insert(key, Ask { id: tx.new_id(), asker_id: user.id })
  }
}

// It's no mistake to decline an ask that has already gone, as from a second tab. This goes by its
// id, so that such a tab can't end a newer ask for the same setup, which it hasn't shown.
export mutation decline(user: User, edit db: State, id: Text) {
  // Whoever was asked can always decline, and no other ask goes with it.
  claim every key: AskKey {
    if (old db).asks.row(key)?.id == id and key.0 == user.id {
      succeeds and db.asks.row(key) is none
    } else {
      db.asks.row(key) == (old db).asks.row(key)
    }
  }

  claim promises.only_asks_differ(old db, db) and promises.keeps_findings(old db, db)

  (key, _) = db.asks.find(it => it.id, id) else return
  if not access.may_decline(user, key) {
    fail calls.forbidden("Only the person who was asked can decline.")
  }

  db.asks.remove(key)
}

pub data ShownAsk { key id: Text, asker: Text, number: Int, title: Text, setup: Setup }

// Gives the oldest first. An ask only shows while its setup divides the remaining explanations,
// which it never does once there's a reply on it. So a withdrawal puts it back by itself.
export query mine(user: User, db: State) -> List<ShownAsk> {
  // No ask is about a fault that isn't there, but a proof starts from any rows at all.
  claim succeeds or any key: AskKey {
    db.asks.row(key) is not none and db.faults.row(key.2) is none
  }

  // The page has just the asks that are waiting, as they were saved.
  claim if succeeds {
    every it in result { is_true_ask(db, user.id, it) }
  }

  claim if succeeds {
    every key: AskKey {
      if key.0 == user.id and promises.is_waiting(db, key) {
        any it in result { (it.setup, it.number) == (key.1, key.2) }
      }
    }
  }

  claim if succeeds {
    every i in 1..result.size { result[i - 1].id <= result[i].id }
  }

  // Nobody is asked for a setup that anyone has replied on, themselves included.
  claim if succeeds {
    every it in result {
      every id: Text { not promises.has_replied(db, id, it.number, it.setup) }
    }
  }

  inquiry = Inquiry(db, user)
  var shown = List<ShownAsk>()
  saved = access.own_asks(db, user)
  for done, ((_, setup, number), ask) in saved {
    invariant every it in shown { is_true_ask(db, user.id, it) }
    invariant every (key, _) in saved[..done] {
      if promises.is_waiting(db, key) {
        any it in shown { (it.setup, it.number) == (key.1, key.2) }
      }
    }

    split = splits.split(inquiry.lists, inquiry.remaining(db, user, number), setup) else continue
    title = access.fault(db, user, number).title
    shown.push(ShownAsk {
      id: ask.id,
      asker: account.name_of(db, ask.asker_id),
      number,
      title,
      setup: split.setup,
    })
  }

  shown.sort_by(it => it.id)
  shown
}

spec fn is_true_ask(db: State, user_id: Text, shown: ShownAsk) -> Bool {
  key = (user_id, shown.setup, shown.number)
  promises.is_waiting(db, key)
    and db.asks.row(key) is some(saved)
    and (shown.id, shown.asker) == (saved.id, promises.name_of(db, saved.asker_id))
    and db.faults.row(shown.number)?.title == shown.title
}
