// The faults that a tester is asked to try.
import server/backend { User }
import ../share/settings { Lists }
import ../share/splits { Split, Suggestion }
import ./access
import ./account
import ./inquiry { Inquiry }
import ./promises
import ./state { State }

const most_shown = 20

pub data Request { key number: Int, title: Text, author: Text, posted_at: Moment, split: Split }

// `requests` has the most even first, and `total` also counts those that didn't fit.
pub data Requests { requests: List<Request>, total: Int, lists: Lists, has_setups: Bool }

export query mine(user: User, db: State) -> Requests {
  // Nobody is asked to try a setup on which all remaining explanations agree.
  claim if succeeds {
    every it in result.requests { promises.is_disputed(db, it.number, it.split.setup) }
  }

  // The most even come first.
  claim if succeeds {
    every i in 1..result.requests.size {
      splits.is_as_even(result.requests[i - 1].split, result.requests[i].split)
    }
  }

  inquiry = Inquiry(db, user)
  ranked = splits.ranked(worth_trying(db, user, inquiry))
  Requests {
    requests: ranked[..min(ranked.size, most_shown)].map(it => request(db, user, it)),
    total: ranked.size,
    lists: inquiry.lists,
    has_setups: not access.own_setups(db, user).is_empty(),
  }
}

// Gives the oldest faults first, so that they win a tie and don't wait forever.
fn worth_trying(db: State, user: User, inquiry: Inquiry) -> List<Suggestion> {
  proved require promises.are_saved_lists(db, inquiry.lists)
  claim every it in result { promises.is_disputed(db, it.number, it.split.setup) }

  setups = access.own_setups(db, user)
  access.faults(db, user).filter_map(((number, fault)) => {
    if fault.closure is not none { return none }
    left = inquiry.remaining(db, user, number)
    Suggestion { number, split: try splits.best_split(left, setups) }
  })
}

fn request(db: State, user: User, suggestion: Suggestion) -> Request {
  fault = access.fault(db, user, suggestion.number)
  Request {
    number: suggestion.number,
    title: fault.title,
    author: account.name_of(db, fault.author_id),
    posted_at: fault.posted_at,
    split: suggestion.split,
  }
}
