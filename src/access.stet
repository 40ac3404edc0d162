// Who may see and do what. Everyone who is signed in was invited to the team, and may read all of
// its work. So the functions that read take a `User`, which a visitor can't supply.
import server/backend { User }
import ../share/settings { Lists, Setting, Setup }
import ./state { State }

pub fn lists(db: State, _reader: User) -> Lists {
  settings = db.settings.all().map(row => {
    saved = row.value()
    Setting { id: row.key(), kind: saved.kind, name: saved.name }
  })

  Lists { settings }
}

pub fn own_setups(db: State, user: User) -> List<Setup> {
  db.setups.all().under(user.id).keys().map(key => key.1)
}
