// Posting a fault.
import server/backend { Tx, User }
import ../share/settings { Setup }
import ./replies
import ./state { Fault, FaultNumber, State }

pub type Title = state.Title
pub type Steps = state.Steps

// What its poster says about a fault.
pub data Report { title: Title, steps: Steps }

pub fn Report.new(fault: Fault) -> Report { Report { title: fault.title, steps: fault.steps } }

// What a tester read before they tried a fault.
pub data Subject { number: Int, report: Report }

pub fn Subject.new(number: Int, fault: Fault) -> Subject {
  Subject { number, report: Report(fault) }
}

// If its poster has seen the fault, that's saved as its first reply.
// allow(mass-assignment): the setup is only accepted if it's one of the caller's own.
export mutation post(
  user: User,
  edit db: State,
  edit tx: Tx,
  seen_on: Setup?,
  report: Report,
) -> FaultNumber {
  number = db.faults.size() + 1  // No fault is ever removed, so this is new.
  fault = Fault { author_id: user.id, posted_at: tx.now, title: report.title, steps: report.steps }
  db.faults.insert(number, fault)
  if seen_on is some(setup) {
    replies.save(user, edit db, edit tx, number, setup, is_seen: true, note: "")
  }

  number
}
