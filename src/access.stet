// Who may see and do what. Everyone who is signed in was invited to the team, and may read all of
// its work. So the functions that read take a `User`, which a visitor can't supply.
import calls
import server/backend { User }
import ../share/settings { Lists, Setting, Setup }
import ./state { Fault, FaultNumber, State }

pub fn lists(db: State, _reader: User) -> Lists {
  settings = db.settings.all().map(row => {
    saved = row.value()
    Setting { id: row.key(), kind: saved.kind, name: saved.name }
  })

  Lists { settings }
}

pub fn own_setups(db: State, user: User) -> List<Setup> {
  db.setups.all().under(user.id).keys().map(key => key.1)
}

// Gives the oldest first.
pub fn faults(db: State, _reader: User) -> List<(FaultNumber, Fault)> {
  db.faults.all().map(row => (row.key(), row.value()))
}

pub fn fault(db: State, _reader: User, number: FaultNumber) -> Fault {
  db.faults.get(number) else fail calls.not_found("There's no fault #{number}.")
}
