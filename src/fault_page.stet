// Everything that one fault's page shows. It's one query, so that the explanations and the replies
// that they come from are always of the same moment.
import server/backend { User }
import ../share/explanations { Explanation, Trial }
import ../share/settings { Lists, Setup }
import ../share/splits { Split }
import ./access
import ./account
import ./faults { Outcome, Subject, Version }
import ./inquiry { Inquiry }
import ./next_trials { NextTrial }
import ./promises
import ./state { Closure, Fault, State }

pub data ShownReply {
  key id: Text,
  author: Text,
  replied_at: Moment,
  trial: Trial,
  note: Text,
  ruled_out: List<Explanation>,  // of those that the earlier replies had left
  left: Int,                     // after this reply and the earlier ones
  would_restore: Int,            // if this reply were withdrawn
  is_before_edit: Bool,
  may_withdraw: Bool,
}

// One of the reader's setups. `was_seen` is what they've replied about it, if they have, and it has
// a split if it's worth trying.
pub data OwnSetup { setup: Setup, was_seen: Bool?, split: Split? }

pub data ShownClosure { closer: Text, closed_at: Moment, outcome: Outcome, note: Text }

pub data ShownReopening {
  key revision: Int,
  closure: ShownClosure,  // the one that this ended
  reopener: Text,
  reopened_at: Moment,
}

pub data FaultPage {
  reader_id: Text,
  subject: Subject,
  version: Version,
  author: Text,
  posted_at: Moment,
  edited_at: Moment?,
  reopenings: List<ShownReopening>,  // oldest first
  closure: ShownClosure?,
  may_change: Bool,
  screenshot_ids: List<Text>,
  lists: Lists,
  candidate_count: Int,
  remaining: List<Explanation>,
  replies: List<ShownReply>,  // oldest first
  own_setups: List<OwnSetup>,
  next_trials: List<NextTrial>,
}

export query show(user: User, db: State, number: Int) -> FaultPage {
  claim succeeds == (db.faults.row(number) is not none)

  // The page gets every explanation that agrees with all the current replies, and no other.
  claim if succeeds { promises.are_remaining(db, number, result.remaining) }
  claim if succeeds { promises.are_saved_lists(db, result.lists) }

  // Nobody is asked to try a setup on which they all agree.
  claim if succeeds {
    every own in result.own_setups {
      own.split is none or promises.is_disputed(db, number, own.setup)
    }
  }

  claim if succeeds {
    every next in result.next_trials { promises.is_disputed(db, number, next.split.setup) }
  }

  // The page hides a setup's button once it's said to have been tried.
  claim if succeeds {
    every own in result.own_setups {
      (own.was_seen is not none) == promises.has_replied(db, user.id, number, own.setup)
    }
  }

  // An open fault's page names the people who can tell most. A closed one asks nobody.
  claim if succeeds {
    if promises.is_open(db, number) {
      next_trials.are_most_telling(db, result.lists, result.remaining, result.next_trials)
        and are_own_setups(db, result.lists, user.id, result.remaining, result.own_setups)
    } else {
      result.next_trials.is_empty() and result.own_setups.is_empty()
    }
  }

  claim if succeeds {
    every next in result.next_trials {
      next_trials.has_true_asks(db, user, number, next.split.setup, next.owners)
    }
  }

  claim if succeeds { is_true_log(db, user.id, number, result.replies) }

  // The map fills each square that no reply is said to have ruled out, so none can be missed.
  claim if succeeds { rules_out_the_rest(db, number, result.replies) }

  // The page has every closing and reopening, as it was saved.
  claim if succeeds {
    are_true_reopenings(db, number, result.reopenings)
      and is_true_closure(db, db.faults.row(number)?.closure, result.closure)
  }

  fault = access.fault(db, user, number)
  inquiry = Inquiry(db, user)
  remaining = inquiry.remaining(db, user, number)
  is_open = fault.closure is none
  FaultPage {
    reader_id: user.id,
    subject: Subject(number, fault),
    version: Version { number, revision: fault.revision },
    author: account.name_of(db, fault.author_id),
    posted_at: fault.posted_at,
    edited_at: fault.edited_at,
    reopenings: shown_reopenings(db, user, number),
    closure: fault.closure.map(closure => shown_closure(db, closure)),
    may_change: access.may_change(user, fault),
    screenshot_ids: access.screenshot_ids(db, user, number),
    lists: inquiry.lists,
    candidate_count: inquiry.candidates.size,
    remaining,
    replies: shown_replies(db, user, number, fault, inquiry.lists, inquiry.candidates),
    own_setups: if is_open { own_setups(db, user, number, inquiry.lists, remaining) } else { [] },
    next_trials: if is_open {
      next_trials.best(db, user, number, fault, inquiry.lists, remaining)
    } else {
      []
    },
  }
}

// Each of the fault's saved reopenings comes once, as it was saved.
spec fn are_true_reopenings(db: State, number: Int, shown: [ShownReopening]) -> Bool {
  (every it in shown {
    db.reopenings.row((number, it.revision)) is some(saved)
      and (it.reopener, it.reopened_at)
        == (promises.name_of(db, saved.reopener_id), saved.reopened_at)
      and is_true_closure(db, saved.closure, it.closure)
  })
    and shown.all_distinct(it => it.revision)
    and every revision: Int {
      if db.reopenings.row((number, revision)) is not none {
        any it in shown { it.revision == revision }
      }
    }
}

spec fn is_true_closure(db: State, closure: Closure?, shown: ShownClosure?) -> Bool {
  saved = closure else return shown is none
  shown is some(it)
    and (it.closer, it.closed_at, it.outcome, it.note)
      == (promises.name_of(db, saved.closer_id), saved.closed_at, saved.outcome, saved.note)
}

fn shown_reopenings(db: State, user: User, number: Int) -> List<ShownReopening> {
  claim are_true_reopenings(db, number, result)

  access.reopenings(db, user, number).map((((_, revision), saved)) => ShownReopening {
    revision,
    closure: shown_closure(db, saved.closure),
    reopener: account.name_of(db, saved.reopener_id),
    reopened_at: saved.reopened_at,
  })
}

fn shown_closure(db: State, closure: Closure) -> ShownClosure {
  Closure { closer_id, closed_at, outcome, note } = closure
  ShownClosure { closer: account.name_of(db, closer_id), closed_at, outcome, note }
}

// These are just this person's setups, and each that would help has its true counts.
spec fn are_own_setups(
  db: State,
  lists: Lists,
  user_id: Text,
  left: [Explanation],
  shown: [OwnSetup],
) -> Bool {
  (every setup: Setup {
    promises.has_setup(db, user_id, setup) == any own in shown { own.setup == setup }
  })
    and every own in shown {
      if own.split is some(split) {
        split.setup == own.setup and splits.is_split_of(lists, left, split)
      } else {
        not splits.divides(lists, left, own.setup)
      }
    }
}

fn own_setups(
  db: State,
  user: User,
  number: Int,
  lists: Lists,
  remaining: [Explanation],
) -> List<OwnSetup> {
  claim are_own_setups(db, lists, user.id, remaining, result)
  claim every own in result {
    (own.was_seen is not none) == promises.has_replied(db, user.id, number, own.setup)
  }

  access.own_setups(db, user).map(setup => OwnSetup {
    setup,
    was_seen: access.own_reply(db, user, number, setup)?.is_seen,
    split: splits.split(lists, remaining, setup),
  })
}

// The log has each saved reply once, as it was saved. It offers Withdraw to just its author, and
// says how many explanations that would bring back. It's only said to rule out what it disagrees
// with.
spec fn is_true_log(db: State, user_id: Text, number: Int, log: [ShownReply]) -> Bool {
  log.all_distinct(it => it.id)
    and (every it in log { is_true_entry(db, user_id, number, it) })
    and every id: Text {
      if db.replies.row((number, id)) is not none {
        any it in log { it.id == id }
      }
    }
}

spec fn is_true_entry(db: State, user_id: Text, number: Int, shown: ShownReply) -> Bool {
  db.replies.row((number, shown.id)) is some(saved)
    and (shown.trial.setup, shown.trial.is_seen, shown.note, shown.replied_at)
      == (saved.setup, saved.is_seen, saved.note, saved.replied_at)
    and shown.author == promises.name_of(db, saved.author_id)
    and shown.may_withdraw == (saved.author_id == user_id)
    and promises.would_restore(db, (number, shown.id), shown.would_restore)
    and every it in shown.ruled_out { promises.predicts(db, it, saved.setup) != saved.is_seen }
}

spec fn rules_out_the_rest(db: State, number: Int, log: [ShownReply]) -> Bool {
  every it: Explanation {
    if promises.is_allowed(db, it) {
      promises.fits(db, number, it) != any reply in log { reply.ruled_out.has(it) }
    }
  }
}

// Tells the story of the current replies, as if no other had ever been made.
fn shown_replies(
  db: State,
  user: User,
  number: Int,
  fault: Fault,
  lists: Lists,
  candidates: [Explanation],
) -> List<ShownReply> {
  proved require promises.are_saved_lists(db, lists)
  proved require candidates.all_distinct(it => it)
  proved require every it: Explanation { candidates.has(it) == promises.is_allowed(db, it) }
  claim is_true_log(db, user.id, number, result)
  claim rules_out_the_rest(db, number, result)

  proof promises.predictions_follow_the_rows(db, lists)
  replies = access.replies(db, user, number)
  trials = replies.map(((_, reply)) => reply.trial())
  var shown = List<ShownReply>(), left: List<Explanation> = candidates
  for position, ((_, id), reply) in replies {
    invariant shown.map(it => it.id) == replies[..position].map(it => it.0.1)
    invariant every it in shown { is_true_entry(db, user.id, number, it) }
    invariant every it in candidates {
      left.has(it) or any earlier in shown { earlier.ruled_out.has(it) }
    }

    invariant left.all_distinct(it => it)
    invariant every it: Explanation {
      left.has(it)
        == (candidates.has(it) and every i in 0..position { it.agrees_with(lists, trials[i]) })
    }

    trial = trials[position]
    ruled_out = left.filter(explanation => not explanation.agrees_with(lists, trial))
    left = explanations.remaining(lists, left, [trial])
    restored = explanations.ruled_out_alone(lists, ruled_out, trials, position)
    prove every it: Explanation {
      restored.has(it) == promises.is_ruled_out_only_by(db, (number, id), it)
    }

    prove promises.would_restore(db, (number, id), restored.size)
    shown.push(ShownReply {
      id,
      author: account.name_of(db, reply.author_id),
      replied_at: reply.replied_at,
      trial,
      note: reply.note,
      left: left.size,
      would_restore: restored.size,
      ruled_out,
      is_before_edit: fault.was_edited_after(id, reply.replied_at),
      may_withdraw: access.may_withdraw(user, reply),
    })
  }

  shown
}
