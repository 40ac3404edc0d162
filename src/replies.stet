// Saying whether a fault shows on a setup.
import calls { Seen }
import server/backend { Tx, User }
import ../share/explanations { Explanation }
import ../share/settings { Setup }
import ./access
import ./faults { Subject }
import ./inquiry { Inquiry }
import ./promises
import ./state { FaultNumber, Reply, State }

pub type Note = state.Note

// What a reply did to its fault's explanations.
pub data Effect { ruled_out: Int, left: Int }

// The reply is refused if the steps have changed since its author read them. It doesn't matter what
// others have replied meanwhile, since this still says what happened on that setup.
// allow(mass-assignment): the setup is only accepted if it's one of the caller's own.
export mutation add(
  user: User,
  edit db: State,
  edit tx: Tx,
  followed: Seen<Subject>,
  setup: Setup,
  is_seen: Bool,
  note: Note,
) -> Effect {
  spec about = followed.value.number
  spec report = followed.value.report

  // Every valid reply is accepted, and no other. It's saved just as it was sent.
  claim succeeds
    == (promises.may_reply(old db, user.id, about, setup)
      and (old db).faults.row(about) is some(fault)
      and (fault.title, fault.steps, fault.edit_id)
        == (report.title, report.steps, followed.value.edit_id))
  claim if succeeds {
    promises.adds_reply(old db, db, about, Reply {
      author_id: user.id,
      replied_at: tx.now,
      setup,
      is_seen,
      note,
    })
  }

  claim promises.only_replies_differ(old db, db)

  // A reply only ever shrinks the list, and loses no explanation that agrees with it.
  claim if succeeds {
    every it: Explanation {
      promises.fits(db, about, it)
        == (promises.fits(old db, about, it) and promises.predicts(db, it, setup) == is_seen)
    }
  }

  claim if succeeds {
    promises.leaves(db, about, result.left)
      and promises.leaves(old db, about, result.left + result.ruled_out)
  }

  number = followed.value.number
  followed.check_unchanged(Subject(number, access.fault(db, user, number)))
  inquiry = Inquiry(db, user)
  before = inquiry.remaining(db, user, number).size
  save(user, edit db, edit tx, number, setup, is_seen, note)
  left = inquiry.remaining(db, user, number).size
  Effect { ruled_out: before - left, left }
}

pub fn save(
  user: User,
  edit db: State,
  edit tx: Tx,
  number: FaultNumber,
  setup: Setup,
  is_seen: Bool,
  note: Note,
) {
  claim succeeds == promises.may_reply(old db, user.id, number, setup)
  claim if succeeds {
    promises.adds_reply(old db, db, number, Reply {
      author_id: user.id,
      replied_at: (old tx).now,
      setup,
      is_seen,
      note,
    })
  }

  claim promises.only_replies_differ(old db, db)

  access.check_may_reply(db, user, number, setup)
  reply = Reply { author_id: user.id, replied_at: tx.now, setup, is_seen, note }
  db.replies.insert((number, tx.new_id()), reply)
}

// It's no mistake to withdraw a reply that has already gone, as from a second tab.
export mutation withdraw(user: User, edit db: State, number: Int, id: Text) {
  // Its author can always withdraw a reply, and no other goes with it.
  claim if (old db).replies.row((number, id))?.author_id == user.id {
    succeeds and db.replies.row((number, id)) is none
  }

  claim db.replies.differs_only_at((old db).replies, (number, id))
  claim promises.only_replies_differ(old db, db)

  // That brings back what it alone had ruled out, and nothing else.
  claim if succeeds {
    every it: Explanation {
      promises.fits(db, number, it)
        == (promises.fits(old db, number, it)
          or promises.is_ruled_out_only_by(old db, (number, id), it))
    }
  }

  reply = db.replies.get((number, id)) else return
  if not access.may_withdraw(user, reply) {
    fail calls.forbidden("Only its author can withdraw a reply.")
  }

  db.replies.remove((number, id))
}
