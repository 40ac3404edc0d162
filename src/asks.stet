// Asking a colleague to try a fault on one of their setups.
import calls
import server/backend { Tx, User }
import ../share/settings { Setup }
import ../share/splits
import ./access
import ./account
import ./inquiry { Inquiry }
import ./state { Ask, State }

// allow(mass-assignment): the setup is only accepted if it's one of that colleague's.
export mutation add(
  user: User,
  edit db: State,
  edit tx: Tx,
  number: Int,
  colleague_id: Text,
  setup: Setup,
) {
  access.check_may_ask(db, user, number, colleague_id, setup)
  inquiry = Inquiry(db, user)
  if splits.split(inquiry.lists, inquiry.remaining(db, user, number), setup) is none {
    fail calls.invalid("Trying that setup wouldn't tell the remaining explanations apart.")
  }

  key = (colleague_id, setup, number)
  if not db.asks.has(key) {
    db.asks.insert(key, Ask { id: tx.new_id(), asker_id: user.id })
  }
}

// It's no mistake to decline an ask that has already gone, as from a second tab. This goes by its
// id, so that such a tab can't end a newer ask for the same setup, which it hasn't shown.
export mutation decline(user: User, edit db: State, id: Text) {
  (key, _) = db.asks.find(it => it.id, id) else return
  if not access.may_decline(user, key) {
    fail calls.forbidden("Only the person who was asked can decline.")
  }

  db.asks.remove(key)
}

pub data ShownAsk { key id: Text, asker: Text, number: Int, title: Text, setup: Setup }

// Gives the oldest first. An ask only shows while its setup divides the remaining explanations,
// which it never does once there's a reply on it. So a withdrawal puts it back by itself.
export query mine(user: User, db: State) -> List<ShownAsk> {
  inquiry = Inquiry(db, user)
  var shown = List<ShownAsk>()
  for ((_, setup, number), ask) in access.own_asks(db, user) {
    split = splits.split(inquiry.lists, inquiry.remaining(db, user, number), setup) else continue
    title = access.fault(db, user, number).title
    shown.push(ShownAsk {
      id: ask.id,
      asker: account.name_of(db, ask.asker_id),
      number,
      title,
      setup: split.setup,
    })
  }

  shown.sort_by(it => it.id)
  shown
}
