// The list of all faults.
import fields
import server/backend { User }
import ../share/explanations { Explanation }
import ../share/settings { Lists }
import ./access
import ./account
import ./faults { Outcome }
import ./inquiry { Inquiry }
import ./promises
import ./state { Fault, State }

pub type Progress = not_seen | narrowing | one_left | none_fit

pub data BoardRow {
  number: Int,
  reference: Text,  // such as "#12", since the table only searches a row's fields
  title: Text,
  author: Text,
  posted_at: Moment,
  progress: Progress,
  outcome: Outcome?,
  left: Int,
  cause: Text,  // the explanation, if just one is left
  reply_count: Int,
}

pub BoardRow is fields.Fields

// The row counts the explanations that remain, and says that nothing fits just when nothing does.
// If one is left, that's the one that it names.
spec fn is_true_row(db: State, row: BoardRow) -> Bool {
  promises.leaves(db, row.number, row.left)
    and (row.progress == :none_fit)
      == every it: Explanation { not promises.fits(db, row.number, it) }
    and if row.left == 1 { names_a_fit(db, row) } else { row.cause == "" }
}

spec fn names_a_fit(db: State, row: BoardRow) -> Bool {
  any lists: Lists {
    promises.are_saved_lists(db, lists) and any it: Explanation {
      promises.fits(db, row.number, it) and row.cause == it.describe(lists)
    }
  }
}

// Gives either the open faults or the closed ones, newest first.
export query rows(user: User, db: State, is_closed: Bool = false) -> List<BoardRow> {
  claim succeeds and every row in result { is_true_row(db, row) }
  claim succeeds and every number: Int {
    (any row in result { row.number == number })
      == (db.faults.row(number) is some(fault) and (fault.closure is not none) == is_closed)
  }

  to_rows(
    db,
    user,
    access.faults(db, user).filter(((_, fault)) => (fault.closure is not none) == is_closed),
  )
}

// The open faults that the user posted.
export query mine(user: User, db: State) -> List<BoardRow> {
  claim succeeds and every row in result { is_true_row(db, row) }
  claim succeeds and every number: Int {
    (any row in result { row.number == number })
      == (promises.is_open(db, number) and db.faults.row(number)?.author_id == user.id)
  }

  to_rows(db, user, access.own_faults(db, user).filter(((_, fault)) => fault.closure is none))
}

fn to_rows(db: State, user: User, wanted: [(Int, Fault)]) -> List<BoardRow> {
  claim every row in result { is_true_row(db, row) }
  claim every row in result {
    any (number, _) in wanted { row.number == number }
  }

  claim every (number, _) in wanted {
    any row in result { row.number == number }
  }

  inquiry = Inquiry(db, user)
  wanted.reversed().map(((number, fault)) => {
    trials = access.trials(db, user, number)
    left = inquiry.remaining(db, user, number)
    BoardRow {
      number,
      reference: "#{number}",
      title: fault.title,
      author: account.name_of(db, fault.author_id),
      posted_at: fault.posted_at,
      progress: progress(left.size, is_seen: trials.any(trial => trial.is_seen)),
      outcome: fault.closure?.outcome,
      left: left.size,
      cause: if left is [only] { only.describe(inquiry.lists) } else { "" },
      reply_count: trials.size,
    }
  })
}

table progress(left: Int, is_seen: Bool) -> Progress {
  0 | _     => :none_fit
  _ | false => :not_seen
  1 | true  => :one_left
  _ | true  => :narrowing
}
