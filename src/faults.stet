// Posting a fault, and editing, closing or reopening it.
import calls { Edit, Seen }
import server/backend { Tx, User }
import ../share/settings { Setup }
import ./access
import ./account
import ./names { shows_nothing }
import ./promises
import ./replies
import ./state { AskKey, Closure, Fault, FaultNumber, Note, Reopening, Reply, State }

pub type Title = state.Title
pub type Steps = state.Steps
pub type Outcome = state.Outcome

// What its poster says about a fault.
pub data Report { title: Title, steps: Steps }

pub fn Report.new(fault: Fault) -> Report { Report { title: fault.title, steps: fault.steps } }

fn Report.check_shown(self, saved: Report?) {
  names.check_shown(@title, saved?.title, refusal: "Say what goes wrong.")
  names.check_shown(@steps, saved?.steps, refusal: "Give the steps.")
}

// What a tester read before they tried a fault. Each edit has an id of its own, even one that
// undoes another.
pub data Subject { number: Int, report: Report, edit_id: Text? }

pub fn Subject.new(number: Int, fault: Fault) -> Subject {
  Subject { number, report: Report(fault), edit_id: fault.edit_id }
}

// What someone saw when they chose to close or reopen a fault.
pub data Version { number: Int, revision: Int }

// If its poster has seen the fault, that's saved as its first reply.
// allow(mass-assignment): the setup is only accepted if it's one of the caller's own.
export mutation post(
  user: User,
  edit db: State,
  edit tx: Tx,
  seen_on: Setup?,
  report: Report,
) -> FaultNumber {
  // The fault is saved as it was sent, under a new number, and so is the poster's sighting.
  claim if succeeds {
    (old db).faults.row(result) is none
      and db.faults.differs_only_at((old db).faults, result)
      and db.faults.row(result)
        == Fault { author_id: user.id, posted_at: tx.now, title: report.title, steps: report.steps }
  }

  claim if succeeds {
    if seen_on is some(setup) {
      promises.adds_reply(old db, db, result, Reply {
        author_id: user.id,
        replied_at: tx.now,
        setup,
        is_seen: true,
        note: "",
      })
    } else {
      identical(db.replies, (old db).replies)
    }
  }

  // Only a blank or a sighting can be refused. No reply is to a fault that hasn't been posted yet,
  // but a proof starts from any rows at all.
  claim fails
    == (shows_nothing(report.title)
      or shows_nothing(report.steps)
      or (seen_on is some(setup)
        and (not promises.has_setup(old db, user.id, setup)
          or promises.has_replied(old db, user.id, (old db).faults.size() + 1, setup))))

  report.check_shown(saved: none)
  number = db.faults.size() + 1  // No fault is ever removed, so this is new.
  fault = Fault { author_id: user.id, posted_at: tx.now, title: report.title, steps: report.steps }
  db.faults.insert(number, fault)
  if seen_on is some(setup) {
    replies.save(user, edit db, edit tx, number, setup, is_seen: true, note: "")
  }

  number
}

pub data Editable { reader_id: Text, subject: Subject }

export query report_to_edit(user: User, db: State, number: Int) -> Editable {
  Editable {
    reader_id: user.id,
    subject: Subject(number, access.fault_to_change(db, user, number)),
  }
}

// The replies stay, and the page marks those that came before this.
export mutation update(
  user: User,
  edit db: State,
  edit tx: Tx,
  number: Int,
  change: Edit<Report>,
) -> Report {
  claim promises.keeps_findings(old db, db)

  saved = access.fault_to_change(db, user, number)
  report = change.over(Report(saved))
  report.check_shown(Report(saved))
  if report != Report(saved) {
    revise(edit db, number, Fault {
      ..saved,
      title: report.title,
      steps: report.steps,
      edited_at: tx.now,
      edit_id: tx.new_id(),
    })
  }

  report
}

// A reply that sees the fault.
pub data Sighting { key id: Text, author: Text, setup: Setup }

pub type Closing = closed | stopped(new_sightings: List<Sighting>)

// A fault isn't closed as not reproduced over a sighting that its closer doesn't know of. That's an
// answer and not a refusal, so that the page can show them just those, and then count them as
// known.
export mutation close(
  user: User,
  edit db: State,
  edit tx: Tx,
  seen: Seen<Version>,
  known_reply_ids: List<Text>,
  outcome: Outcome,
  note: Note,
) -> Closing {
  spec about = seen.value.number

  claim if succeeds {
    (result is :stopped(_))
      == (outcome == :not_reproduced and any id: Text {
        db.replies.row((about, id))?.is_seen == true and not known_reply_ids.has(id)
      })
  }

  claim if succeeds {
    if result is :closed {
      db.faults.row(about)?.closure
        == Closure { closer_id: user.id, closed_at: tx.now, outcome, note }
    } else {
      identical(db, old db)
    }
  }

  // That ends the fault's asks, and no other.
  claim if succeeds and result is :closed {
    every key: AskKey {
      db.asks.row(key) == if key.2 == about { none } else { (old db).asks.row(key) }
    }
  }

  claim promises.keeps_findings(old db, db)

  number = seen.value.number
  saved = unchanged_fault(db, user, seen)
  if saved.closure is not none { fail calls.invalid("This fault is already closed.") }
  if outcome is :not_reproduced {
    sightings = new_sightings(db, user, number, known_reply_ids)
    if not sightings.is_empty() { return :stopped(sightings) }
  }

  closure = Closure { closer_id: user.id, closed_at: tx.now, outcome, note }
  revise(edit db, number, Fault { ..saved, closure })
  end_asks(edit db, number)
  :closed
}

fn end_asks(edit db: State, number: FaultNumber) {
  claim promises.only_asks_differ(old db, db) and db.asks.count_by(it => it.fault, number) == 0
  claim every key: AskKey {
    db.asks.row(key) == if key.2 == number { none } else { (old db).asks.row(key) }
  }

  keys = db.asks.all_with_key(it => it.fault, number).keys()
  for done, ended in keys {
    invariant promises.only_asks_differ(old db, db)
    invariant every key: AskKey {
      db.asks.row(key) == if keys[..done].has(key) { none } else { (old db).asks.row(key) }
    }

    db.asks.remove(ended)
  }
}

fn new_sightings(db: State, user: User, number: FaultNumber, known_ids: [Text]) -> List<Sighting> {
  known = Set.of(known_ids)
  access.replies(db, user, number)
    .filter((((_, id), reply)) => reply.is_seen and not known.has(id))
    .map((((_, id), reply)) => Sighting {
      id,
      author: account.name_of(db, reply.author_id),
      setup: reply.setup,
    })
}

export mutation reopen(user: User, edit db: State, edit tx: Tx, seen: Seen<Version>) {
  claim promises.keeps_findings(old db, db)

  number = seen.value.number
  saved = unchanged_fault(db, user, seen)
  closure = saved.closure else fail calls.invalid("This fault is already open.")
  reopening = Reopening { closure, reopener_id: user.id, reopened_at: tx.now }
  db.reopenings.insert((number, saved.revision), reopening)
  revise(edit db, number, Fault { ..saved, closure: none })
}

fn unchanged_fault(db: State, user: User, seen: Seen<Version>) -> Fault {
  number = seen.value.number
  saved = access.fault_to_change(db, user, number)
  seen.check_unchanged(Version { number, revision: saved.revision })
  saved
}

fn revise(edit db: State, number: FaultNumber, take fault: Fault) {
  fault.revision += 1
  db.faults.put(number, fault)
}
