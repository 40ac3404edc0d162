// Posting a fault.
import server/backend { Tx, User }
import ./state { Fault, FaultNumber, State }

pub type Title = state.Title
pub type Steps = state.Steps

// What its poster says about a fault.
pub data Report { title: Title, steps: Steps }

pub fn Report.new(fault: Fault) -> Report { Report { title: fault.title, steps: fault.steps } }

// What a tester read before they tried a fault.
pub data Subject { number: Int, report: Report }

pub fn Subject.new(number: Int, fault: Fault) -> Subject {
  Subject { number, report: Report(fault) }
}

export mutation post(user: User, edit db: State, edit tx: Tx, report: Report) -> FaultNumber {
  number = db.faults.size() + 1  // No fault is ever removed, so this is new.
  fault = Fault { author_id: user.id, posted_at: tx.now, title: report.title, steps: report.steps }
  db.faults.insert(number, fault)
  number
}
