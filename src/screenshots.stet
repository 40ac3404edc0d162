// Pictures of a fault, so that a tester knows what to look for.
import calls
import server/backend { After, Request, Tx, User }
import server/backend_uploads { SavedFile }
import server/http
import ./access
import ./rules { max_screenshots }
import ./state { database, Screenshot, State }

data NewScreenshot { number: Int, picture: calls.Upload<5_000_000> }

NewScreenshot is backend_uploads.Change {
  fn save(self, user: User, edit db: State, edit tx: Tx, file: SavedFile) {
    _ = access.fault_to_change(db, user, @number)
    if not file.is_picture() {
      fail calls.invalid("Choose a PNG, JPEG, GIF or WebP picture.")
    }

    if db.screenshots.count_by(it => it.fault, @number) >= max_screenshots {
      fail calls.invalid("A fault can have up to {max_screenshots} screenshots.")
    }

    db.screenshots.insert(tx.new_id(), Screenshot { fault: @number, file })
  }
}

export mutation add(
  user: User,
  number: Int,
  picture: calls.Upload<5_000_000>,
) -> After<NewScreenshot, ()> {
  run in background

  After(NewScreenshot { number, picture })
}

export mutation remove(user: User, edit db: State, id: Text) {
  saved = db.screenshots.get(id) else return
  _ = access.fault_to_change(db, user, saved.fault)
  db.screenshots.remove(id)
}

pub fn send(caller: http.SignedIn<Text>, edit out: http.Stream, request: Request, id: Str) {
  folder = database.upload_folder()
  backend_uploads.send(request, caller, database.state(), folder, edit out, (db, user) => {
    access.screenshot(db, user, id).file
  })
}
