// Everything that one fault's page shows. It's one query, so that the explanations and the replies
// that they come from are always of the same moment.
import server/backend { User }
import ../share/explanations { Explanation, Trial }
import ../share/settings { Lists, Setup }
import ./access
import ./account
import ./faults { Subject }
import ./state { State }

pub data ShownReply { key id: Text, author: Text, replied_at: Moment, trial: Trial, note: Text }

// One of the reader's setups, and what they've replied about it, if they have.
pub data OwnSetup { setup: Setup, was_seen: Bool? }

pub data FaultPage {
  subject: Subject,
  author: Text,
  posted_at: Moment,
  lists: Lists,
  candidate_count: Int,
  remaining: List<Explanation>,
  replies: List<ShownReply>,  // oldest first
  own_setups: List<OwnSetup>,
}

export query show(user: User, db: State, number: Int) -> FaultPage {
  fault = access.fault(db, user, number)
  lists = access.lists(db, user)
  candidates = explanations.candidates(lists)
  FaultPage {
    subject: Subject(number, fault),
    author: account.name_of(db, fault.author_id),
    posted_at: fault.posted_at,
    lists,
    candidate_count: candidates.size,
    remaining: explanations.remaining(candidates, access.trials(db, user, number)),
    replies: shown_replies(db, user, number),
    own_setups: access.own_setups(db, user).map(setup => OwnSetup {
      setup,
      was_seen: access.own_reply(db, user, number, setup)?.is_seen,
    }),
  }
}

fn shown_replies(db: State, user: User, number: Int) -> List<ShownReply> {
  access.replies(db, user, number).map(((id, reply)) => ShownReply {
    id,
    author: account.name_of(db, reply.author_id),
    replied_at: reply.replied_at,
    trial: reply.trial(),
    note: reply.note,
  })
}
