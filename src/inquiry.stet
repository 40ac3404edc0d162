// Works out a fault's explanations from what's saved. They're never saved themselves, so they can't
// fall behind a reply, a withdrawal or a change to the lists.
import server/backend { User }
import ../share/explanations { Explanation }
import ../share/settings { Lists, Setup }
import ../share/splits
import ./access
import ./promises
import ./state { FaultNumber, State }

// The candidates are the same for every fault, so a query makes them once.
pub type Inquiry { pub readonly lists: Lists, pub readonly candidates: List<Explanation> }
  claim every it: Explanation { @candidates.has(it) == it.is_from(@lists) }
  claim @candidates.all_distinct(it => it)

pub fn Inquiry.new(db: State, user: User) -> Inquiry {
  claim promises.are_saved_lists(db, result.lists)

  lists = access.lists(db, user)
  Inquiry { candidates: explanations.candidates(lists), lists }
}

pub fn Inquiry.remaining(self, db: State, user: User, number: FaultNumber) -> List<Explanation> {
  proved require promises.are_saved_lists(db, @lists)
  claim promises.are_remaining(db, number, result)
  claim every setup: Setup {
    splits.divides(@lists, result, setup) == promises.is_disputed(db, number, setup)
  }

  proof promises.predictions_follow_the_rows(db, @lists)
  explanations.remaining(@lists, @candidates, access.trials(db, user, number))
}
