// Posting a fault, and editing, closing or reopening it.
import calls { Edit, Seen }
import server/backend { Tx, User }
import ../share/settings { Setup }
import ./access
import ./replies
import ./state { Closure, Fault, FaultNumber, Note, State }

pub type Title = state.Title
pub type Steps = state.Steps
pub type Outcome = state.Outcome

// What its poster says about a fault.
pub data Report { title: Title, steps: Steps }

pub fn Report.new(fault: Fault) -> Report { Report { title: fault.title, steps: fault.steps } }

// What a tester read before they tried a fault.
pub data Subject { number: Int, report: Report }

pub fn Subject.new(number: Int, fault: Fault) -> Subject {
  Subject { number, report: Report(fault) }
}

// What someone saw when they chose to close or reopen a fault.
pub data Version { number: Int, revision: Int }

// If its poster has seen the fault, that's saved as its first reply.
// allow(mass-assignment): the setup is only accepted if it's one of the caller's own.
export mutation post(
  user: User,
  edit db: State,
  edit tx: Tx,
  seen_on: Setup?,
  report: Report,
) -> FaultNumber {
  number = db.faults.size() + 1  // No fault is ever removed, so this is new.
  fault = Fault { author_id: user.id, posted_at: tx.now, title: report.title, steps: report.steps }
  db.faults.insert(number, fault)
  if seen_on is some(setup) {
    replies.save(user, edit db, edit tx, number, setup, is_seen: true, note: "")
  }

  number
}

export query report_to_edit(user: User, db: State, number: Int) -> Report {
  Report(access.fault_to_change(db, user, number))
}

// The replies stay, so the page says when the report was last edited.
export mutation update(
  user: User,
  edit db: State,
  edit tx: Tx,
  number: Int,
  change: Edit<Report>,
) -> Report {
  saved = access.fault_to_change(db, user, number)
  report = change.over(Report(saved))
  if report != Report(saved) {
    revise(edit db, number, Fault {
      ..saved,
      title: report.title,
      steps: report.steps,
      edited_at: tx.now,
    })
  }

  report
}

export mutation close(
  user: User,
  edit db: State,
  edit tx: Tx,
  seen: Seen<Version>,
  outcome: Outcome,
  note: Note,
) {
  saved = unchanged_fault(db, user, seen)
  if saved.closure is not none { fail calls.invalid("This fault is already closed.") }
  closure = Closure { closer_id: user.id, closed_at: tx.now, outcome, note }
  revise(edit db, seen.value.number, Fault { ..saved, closure })
}

export mutation reopen(user: User, edit db: State, seen: Seen<Version>) {
  saved = unchanged_fault(db, user, seen)
  if saved.closure is none { fail calls.invalid("This fault is already open.") }
  revise(edit db, seen.value.number, Fault { ..saved, closure: none })
}

fn unchanged_fault(db: State, user: User, seen: Seen<Version>) -> Fault {
  number = seen.value.number
  saved = access.fault_to_change(db, user, number)
  seen.check_unchanged(Version { number, revision: saved.revision })
  saved
}

fn revise(edit db: State, number: FaultNumber, take fault: Fault) {
  fault.revision += 1
  db.faults.put(number, fault)
}
