// Who may see and do what. Everyone who is signed in was invited to the team, and may read all of
// its work. So the functions that read take a `User`, which a visitor can't supply.
import calls
import server/backend { User }
import ../share/explanations { Trial }
import ../share/settings { Lists, Setup }
import ./promises
import ./roles { Role }
import ./state {
  Ask, AskKey, Fault, FaultNumber, Reopening, ReopeningKey, Reply, ReplyKey, Screenshot, State,
}

pub fn lists(db: State, _reader: User) -> Lists { db.lists() }

pub fn own_setups(db: State, user: User) -> List<Setup> {
  claim every setup: Setup { result.has(setup) == promises.has_setup(db, user.id, setup) }

  db.setups.all().under(user.id).keys().map(key => key.1)
}

// Gives the ids of the people who have each setup, leaving out those who have left the team.
pub fn team_setups(db: State, _reader: User) -> Map<Setup, List<Text>> {
  claim every setup, ids in result {
    not ids.is_empty() and every id: Text { ids.has(id) == promises.can_try(db, id, setup) }
  }

  claim every setup: Setup {
    if promises.team_has(db, setup) { result.has(setup) }
  }

  var owners = Map<Setup, List<Text>>()
  keys = db.setups.all().keys()
  for done, (owner_id, setup) in keys {
    invariant every it, ids in owners {
      not ids.is_empty() and every id in ids { promises.can_try(db, id, it) }
    }

    invariant every (id, it) in keys[..done] {
      if promises.can_try(db, id, it) { owners.get(it) is some(ids) and ids.has(id) }
    }

    if not db.departures.has(owner_id) { owners.get_or_insert(setup, []).push(owner_id) }
  }

  owners
}

// Gives the oldest first.
pub fn faults(db: State, _reader: User) -> List<(FaultNumber, Fault)> { db.faults.all().to_list() }

pub fn own_faults(db: State, user: User) -> List<(FaultNumber, Fault)> {
  faults(db, user).filter(((_, saved)) => saved.author_id == user.id)
}

pub fn fault(db: State, _reader: User, number: FaultNumber) -> Fault {
  db.faults.get(number) else fail calls.not_found("There's no fault #{number}.")
}

pub fn may_change(user: User, saved: Fault) -> Bool {
  saved.author_id == user.id or user.role >= Role.lead.rank()
}

pub fn fault_to_change(db: State, user: User, number: FaultNumber) -> Fault {
  saved = fault(db, user, number)
  if not may_change(user, saved) {
    fail calls.forbidden("Only its poster or a lead can change a fault.")
  }

  saved
}

// Gives a fault's reopenings with their keys, oldest first.
pub fn reopenings(
  db: State,
  _reader: User,
  number: FaultNumber,
) -> List<(ReopeningKey, Reopening)> {
  db.reopenings.all().under(number).to_list()
}

pub fn screenshot_ids(db: State, _reader: User, number: FaultNumber) -> List<Text> {
  db.screenshots.all_with_key(it => it.fault, number).keys()
}

pub fn screenshot(db: State, _reader: User, id: Str) -> Screenshot {
  db.screenshots.get(id) else fail calls.not_found()
}

// Gives a fault's replies with their keys, oldest first.
pub fn replies(db: State, _reader: User, number: FaultNumber) -> List<(ReplyKey, Reply)> {
  claim every (key, reply) in result { key.0 == number and db.replies.row(key) == reply }
  claim every key: ReplyKey {
    if key.0 == number and db.replies.row(key) is some(reply) { result.has((key, reply)) }
  }

  claim result.all_distinct(it => it.0)

  db.replies.all().under(number).to_list()
}

// Gives what those replies say, in the same order.
pub fn trials(db: State, reader: User, number: FaultNumber) -> List<Trial> {
  replies(db, reader, number).map(((_, reply)) => reply.trial())
}

pub fn own_reply(db: State, user: User, number: FaultNumber, setup: Setup) -> Reply? {
  db.replies.find(it => it.attempt, (number, user.id, setup)).map(found => found.1)
}

pub fn check_may_reply(db: State, user: User, number: FaultNumber, setup: Setup) {
  if fault(db, user, number).closure is not none {
    fail calls.invalid("This fault has been closed, so it takes no more replies.")
  }

  if not db.setups.has((user.id, setup)) {
    fail calls.invalid("That isn't one of your setups any more.")
  }

  if own_reply(db, user, number, setup) is not none {
    fail calls.invalid(
      "You've already replied for that setup. To change your answer, withdraw it first."
    )
  }
}

pub fn may_withdraw(user: User, reply: Reply) -> Bool { reply.author_id == user.id }

pub fn check_may_ask(db: State, user: User, number: FaultNumber, colleague_id: Str, setup: Setup) {
  saved = fault(db, user, number)
  if not may_change(user, saved) {
    fail calls.forbidden("Only its poster or a lead can ask someone to try a fault.")
  }

  if saved.closure is not none {
    fail calls.invalid("This fault has been closed, so nobody can be asked to try it.")
  }

  if colleague_id == user.id { fail calls.invalid("You can't ask yourself.") }
  if db.departures.has(colleague_id) { fail calls.invalid("They've left the team.") }
  if not db.setups.has((colleague_id, setup)) { fail calls.invalid("They haven't got that setup.") }
}

// Gives all that this person has been asked, whether or not they've answered.
pub fn own_asks(db: State, user: User) -> List<(AskKey, Ask)> {
  db.asks.all().under(user.id).to_list()
}

pub fn may_ask(user: User, saved: Fault, colleague_id: Str) -> Bool {
  may_change(user, saved) and colleague_id != user.id
}

pub fn ask(db: State, _reader: User, key: AskKey) -> Ask? { db.asks.get(key) }

pub fn may_decline(user: User, key: AskKey) -> Bool { key.0 == user.id }

// A lead corrects a tester's name, and an admin anyone's, including their own.
pub fn may_correct_name(rank: Int, owners_rank: Int) -> Bool {
  rank >= Role.admin.rank() or (rank >= Role.lead.rank() and owners_rank < Role.lead.rank())
}
