// Closing a fault, reopening it, and the record of both.
import calls { Seen }
import icons { Icon }
import locale
import widgets/dialog
import widgets/relative_time { RelativeTime }
import ../../share/settings { Lists }
import ../../src/fault_page { FaultPage, ShownClosure }
import ../../src/faults { Outcome, Sighting, Version }
import ./chips { Chips }
import ./reply_log { Answer }

pub table outcome_label(outcome: Outcome) -> Str {
  :fixed          => "Fixed"
  :duplicate      => "Duplicate"
  :not_reproduced => "Not reproduced"
  :wont_fix       => "Won't fix"
}

// The buttons for a fault's poster, and for leads.
pub view FaultButtons(page: FaultPage) {
  live decision = calls.deciding_on(page.version)
  var is_closing = false

  <div class="row">
    <a class="button ghost" href="/faults/{page.subject.number}/edit">
      <Icon name={icons.pencil}/>"Edit"
    </a>
    if page.closure is none {
      <button on.click={@is_closing = true}><Icon name={icons.check}/>"Close"</button>
    } else {
      <button on.click={await Server.faults.reopen(@decision.seen)}>
        <Icon name={icons.rotate_ccw}/>"Reopen"
      </button>
    }
  </div>
  if @is_closing {
    <CloseDialog page={page} seen={@decision.seen} on.close={@is_closing = false}/>
  }
}

view CloseDialog(page: FaultPage, seen: Seen<Version>, on.close) {
  // The replies that the page had when this opened, and the sightings that it has shown since.
  var known_ids = page.replies.map(reply => reply.id)
  var new_sightings: List<Sighting> = []

  // A stray click would close a plain Dialog, and lose the note.
  <dialog.AlertDialog aria-label="Close this fault" on.close={on.close()}>
    <form
      on.submit={match await Server.faults.close(seen, @known_ids, form) {
        :closed => on.close()
        :stopped(sightings) => {
          @known_ids += sightings.map(sighting => sighting.id)
          @new_sightings = sightings
        }
      }}
    >
      <h2>"Close this fault"</h2>
      <p class="muted">
        "Nobody will be asked about it any more. Its replies stay, and it can be reopened."
      </p>
      <label>
        "Outcome"
        <select name="outcome">
          for outcome in Outcome.all {
            <option value={outcome.name}>{outcome_label(outcome)}</option>
          }
        </select>
      </label>
      <div><label>"Note (optional)" <input name="note" autocomplete="off"/></label></div>
      if not @new_sightings.is_empty() {
        <SightingWarning lists={page.lists} sightings={@new_sightings}/>
      }
      <footer>
        <button class="primary">"Close fault"</button>
        <button type="button" on.click={on.close()}>"Cancel"</button>
      </footer>
    </form>
  </dialog.AlertDialog>
}

view SightingWarning(lists: Lists, sightings: List<Sighting>) {
  <div class="alert warning" role="alert">
    <div class="stack">
      <p>"This fault is still open, because of a new sighting."</p>
      for sighting in sightings {
        <p class="reply-line">
          <strong>{sighting.author}</strong>
          <Answer is_seen={true}/>
          <Chips lists={lists} ids={sighting.setup.ids()}/>
        </p>
      }
      <p>"To close it anyway, press Close fault again."</p>
    </div>
  </div>
}

pub view ClosedNotice(closure: ShownClosure) {
  <div class="alert closed-notice">
    <p>
      <strong>"{outcome_label(closure.outcome)}."</strong>
      " Closed by {closure.closer} "
      <RelativeTime at={closure.closed_at} is_past={true}/>
      ". {closure.note}"
    </p>
  </div>
}

pub view ClosingRecord(page: FaultPage) {
  if page.reopenings.is_empty() and page.closure is none { return }

  <section class="card stack history">
    <h2>"Closings and reopenings"</h2>
    <ol class="list closings">
      for reopening in page.reopenings {
        <ClosingEntry closure={reopening.closure}/>
        <li>
          <div>
            <p><strong>{reopening.reopener}</strong>" reopened it"</p>
            <small>{locale.date_time(reopening.reopened_at)}</small>
          </div>
        </li>
      }
      if page.closure is some(closure) { <ClosingEntry closure={closure}/> }
    </ol>
  </section>
}

view ClosingEntry(closure: ShownClosure) {
  <li>
    <div>
      <p><strong>{closure.closer}</strong>" closed it as {outcome_label(closure.outcome)}"</p>
      if not closure.note.is_blank() { <p class="steps">{closure.note}</p> }
      <small>{locale.date_time(closure.closed_at)}</small>
    </div>
  </li>
}
