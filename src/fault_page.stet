// Everything that one fault's page shows.
import server/backend { User }
import ./access
import ./account
import ./faults { Report }
import ./state { State }

pub data FaultPage { number: Int, report: Report, author: Text, posted_at: Moment }

export query show(user: User, db: State, number: Int) -> FaultPage {
  fault = access.fault(db, user, number)
  FaultPage {
    number,
    report: Report(fault),
    author: account.name_of(db, fault.author_id),
    posted_at: fault.posted_at,
  }
}
