// Works out a fault's explanations from what's saved. They're never saved themselves, so they can't
// fall behind a reply, a withdrawal or a change to the lists.
import server/backend { User }
import ../share/explanations { Explanation }
import ../share/settings { Lists }
import ./access
import ./promises
import ./state { FaultNumber, State }

// The candidates are the same for every fault, so a query makes them once.
pub type Inquiry { pub readonly lists: Lists, pub readonly candidates: List<Explanation> }
  claim every it: Explanation { @candidates.has(it) == it.is_from(@lists) }

pub fn Inquiry.new(db: State, user: User) -> Inquiry {
  lists = access.lists(db, user)
  Inquiry { candidates: explanations.candidates(lists), lists }
}

pub fn Inquiry.remaining(self, db: State, user: User, number: FaultNumber) -> List<Explanation> {
  claim every it: Explanation { result.has(it) == promises.fits(db, @lists, number, it) }

  explanations.remaining(@candidates, access.trials(db, user, number))
}
