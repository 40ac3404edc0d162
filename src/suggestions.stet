// The faults that the app suggests to a tester. What a colleague asks of them is in asks.stet.
import server/backend { User }
import ../share/settings { Lists, Setup }
import ../share/splits { Split, Suggestion }
import ./access
import ./account
import ./inquiry { Inquiry }
import ./promises
import ./state { State }

const most_shown = 20

pub data ShownSuggestion {
  key number: Int,
  title: Text,
  author: Text,
  posted_at: Moment,
  split: Split,
}

spec fn ShownSuggestion.suggestion(self) -> Suggestion {
  Suggestion { number: @number, split: @split }
}

pub data Suggestions {
  // The suggestions that fit on the page, the most even first. Callers read them by this name.
  requests: List<ShownSuggestion>,
  total: Int,  // including those that didn't fit
  lists: Lists,
  has_setups: Bool,
}

export query mine(user: User, db: State) -> Suggestions {
  claim succeeds and promises.are_saved_lists(db, result.lists)

  // Nobody is asked to try a setup on which all remaining explanations agree.
  claim if succeeds {
    every it in result.requests { promises.is_disputed(db, it.number, it.split.setup) }
  }

  // Each is an open fault, with the best of the tester's own setups and its true counts.
  claim if succeeds {
    every it in result.requests {
      promises.is_best_suggestion(db, result.lists, user.id, it.suggestion())
        and db.faults.row(it.number)?.title == it.title
    }
  }

  // The page has every fault that they can help with, or else 20, each once.
  claim if succeeds {
    result.total == db.faults.entries().count(entry => promises.can_help(db, user.id, entry.0))
      and result.requests.size == min(result.total, 20)
      and result.requests.all_distinct(it => it.number)
  }

  // One is only left out if the page is full of faults that go before it.
  claim if succeeds {
    every number: Int {
      if promises.can_help(db, user.id, number)
          and every it in result.requests { it.number != number } {
        result.requests.size == 20 and any left_out: Suggestion {
          left_out.number == number
            and promises.is_best_suggestion(db, result.lists, user.id, left_out)
            and every it in result.requests { splits.goes_before(it.suggestion(), left_out) }
        }
      }
    }
  }

  // The most even come first, and ties are broken as `goes_before` says.
  claim if succeeds {
    splits.are_in_turn(result.requests.map(it => it.suggestion()))
  }

  inquiry = Inquiry(db, user)
  found = worth_trying(db, user, inquiry)
  ranked = splits.ranked(found)
  prove found.all_distinct(it => it.number)
  prove ranked.all_distinct(it => it.number) by {
    permutation_distinct(ranked, found, it => it.number)
  }

  shown = ranked[..min(ranked.size, most_shown)].map(it => to_shown(db, user, it))
  prove every at in 0..shown.size { shown[at].suggestion() == ranked[at] }
  prove splits.are_in_turn(shown.map(it => it.suggestion()))
  prove every at in shown.size..ranked.size {
    promises.is_best_suggestion(db, inquiry.lists, user.id, ranked[at])
      and every it in shown { splits.goes_before(it.suggestion(), ranked[at]) }
  }

  prove every number: Int {
    if promises.can_help(db, user.id, number) and every it in shown { it.number != number } {
      any at in shown.size..ranked.size { ranked[at].number == number }
    }
  }

  Suggestions {
    requests: shown,
    total: ranked.size,
    lists: inquiry.lists,
    has_setups: not access.own_setups(db, user).is_empty(),
  }
}

// Gives the oldest faults first, so that they win a tie and don't wait forever.
fn worth_trying(db: State, user: User, inquiry: Inquiry) -> List<Suggestion> {
  proved require promises.are_saved_lists(db, inquiry.lists)
  claim every it in result { promises.is_disputed(db, it.number, it.split.setup) }
  claim every it in result { promises.is_best_suggestion(db, inquiry.lists, user.id, it) }
  claim every number: Int {
    if promises.can_help(db, user.id, number) {
      any it in result { it.number == number }
    }
  }

  claim result.size == db.faults.entries().count(entry => promises.can_help(db, user.id, entry.0))
  claim splits.are_oldest_first(result)

  setups = access.own_setups(db, user)
  faults = access.faults(db, user)
  var found = List<Suggestion>()
  for done, (number, fault) in faults {
    invariant found.map(it => it.number)
      == faults[..done].map(it => it.0).filter(it => promises.can_help(db, user.id, it))

    if fault.closure is not none { continue }
    found.push(best_suggestion(db, user, inquiry, setups, number) else continue)
  }

  found
}

fn best_suggestion(
  db: State,
  user: User,
  inquiry: Inquiry,
  setups: [Setup],
  number: Int,
) -> Suggestion? {
  proved require promises.are_saved_lists(db, inquiry.lists) and promises.is_open(db, number)
  proved require every setup: Setup { setups.has(setup) == promises.has_setup(db, user.id, setup) }
  claim (result is not none) == promises.can_help(db, user.id, number)
  claim if result is some(best) {
    best.number == number
      and promises.is_best_suggestion(db, inquiry.lists, user.id, best)
      and promises.is_disputed(db, number, best.split.setup)
  }

  left = inquiry.remaining(db, user, number)
  Suggestion { number, split: try splits.best_split(inquiry.lists, left, setups) }
}

fn to_shown(db: State, user: User, suggestion: Suggestion) -> ShownSuggestion {
  fault = access.fault(db, user, suggestion.number)
  ShownSuggestion {
    number: suggestion.number,
    title: fault.title,
    author: account.name_of(db, fault.author_id),
    posted_at: fault.posted_at,
    split: suggestion.split,
  }
}
