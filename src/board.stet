// The list of all faults.
import fields
import server/backend { User }
import ./access
import ./account
import ./state { State }

pub data BoardRow { number: Int, title: Text, author: Text, posted_at: Moment }

pub BoardRow is fields.Fields

// Gives the newest faults first.
export query rows(user: User, db: State) -> List<BoardRow> {
  access.faults(db, user).reversed().map(((number, fault)) => BoardRow {
    number,
    title: fault.title,
    author: account.name_of(db, fault.author_id),
    posted_at: fault.posted_at,
  })
}
