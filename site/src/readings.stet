// Which version of each fault's title and steps this tab's reader has read. A reply names that
// version, and the server stops it if there's a later one. This is kept in the tab's storage, since
// an edit has to be noticed after its dialog has closed, its page has been reloaded, or its reader
// has signed in again.
import calls { Seen }
import json { Json }
import storage
import ../../src/faults { Subject }

data Readings { edit_ids: Map<Text, Text?> = Map() }

Readings is Json

// The area `:session` would lose these at a sign-out.
live stored = storage.slot("readings", Readings {}, area: :tab, shows_notice: false)

// Someone else may sign in on this tab.
fn key_of(reader_id: Str, subject: Subject) -> Text { "{reader_id} #{subject.number}" }

// Draw this wherever a fault's steps are shown. Only the first version counts as read, since nobody
// can tell whether they noticed a later one.
pub view FirstReading(reader_id: Text, subject: Subject) {
  task count_as_read {
    run while not @stored.value.edit_ids.has(key_of(reader_id, subject))

    mark_as_read(reader_id, subject)
  }
}

pub fn mark_as_read(reader_id: Str, subject: Subject) {
  key = key_of(reader_id, subject)
  @stored.change(it => it.edit_ids[key] = subject.edit_id)
}

// What their reply is about.
pub fn followed(reader_id: Str, subject: Subject) -> Seen<Subject> {
  edit_id = @stored.value.edit_ids.get(key_of(reader_id, subject)) else subject.edit_id

  // allow(unchecked-edit): this has the id that they read, which no refresh changes.
  Seen.of(Subject { ..subject, edit_id })
}

// They know what they wrote, so their reading starts afresh, unless they had missed an earlier
// edit.
pub fn allow_own_edit(reader_id: Str, edited: Subject) {
  key = key_of(reader_id, edited)
  @stored.change(it => {
    if it.edit_ids.get(key) == some(edited.edit_id) { _ = it.edit_ids.swap_remove(key) }
  })
}
