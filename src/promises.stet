// What the app promises, in terms of the saved replies. The queries' claims use these, and no code
// does, so a slip in the code can't change them too.
import ../share/explanations { Explanation }
import ../share/settings { Lists, Setup }
import ./state { FaultNumber, ReplyKey, State }

// The explanation is made from the lists, and agrees with every saved reply to the fault.
pub spec fn fits(db: State, lists: Lists, number: FaultNumber, explanation: Explanation) -> Bool {
  explanation.is_from(lists) and every key: ReplyKey {
    if key.0 == number and db.replies.row(key) is some(reply) {
      explanation.predicts(reply.setup) == reply.is_seen
    }
  }
}

// One explanation that fits says that the fault would show on this setup, and another says that it
// wouldn't.
pub spec fn is_disputed(db: State, lists: Lists, number: FaultNumber, setup: Setup) -> Bool {
  (any it: Explanation { fits(db, lists, number, it) and it.predicts(setup) })
    and any it: Explanation { fits(db, lists, number, it) and not it.predicts(setup) }
}
