// Closing a fault, reopening it, and the record of both.
import calls
import icons { Icon }
import locale
import widgets/dialog
import widgets/relative_time { RelativeTime }
import ../../src/fault_page { FaultPage, ShownClosure }
import ../../src/faults { Outcome }

pub table outcome_label(outcome: Outcome) -> Str {
  :fixed          => "Fixed"
  :duplicate      => "Duplicate"
  :not_reproduced => "Not reproduced"
  :wont_fix       => "Won't fix"
}

// The buttons for a fault's poster, and for leads.
pub view FaultButtons(page: FaultPage) {
  live decision = calls.deciding_on(page.version)
  var is_closing = false

  <div class="row">
    <a class="button ghost" href="/faults/{page.subject.number}/edit">
      <Icon name={icons.pencil}/>"Edit"
    </a>
    if page.closure is none {
      <button on.click={@is_closing = true}><Icon name={icons.check}/>"Close"</button>
    } else {
      <button on.click={await Server.faults.reopen(@decision.seen)}>
        <Icon name={icons.rotate_ccw}/>"Reopen"
      </button>
    }
  </div>
  if @is_closing {
    // A stray click would close a plain Dialog, and lose the note.
    <dialog.AlertDialog aria-label="Close this fault" on.close={@is_closing = false}>
      <form
        on.submit={
          await Server.faults.close(@decision.seen, form)
          @is_closing = false
        }
      >
        <h2>"Close this fault"</h2>
        <p class="muted">
          "Nobody will be asked about it any more. Its replies stay, and it can be reopened."
        </p>
        <label>
          "Outcome"
          <select name="outcome">
            for outcome in Outcome.all {
              <option value={outcome.name}>{outcome_label(outcome)}</option>
            }
          </select>
        </label>
        <div><label>"Note (optional)" <input name="note" autocomplete="off"/></label></div>
        <footer>
          <button class="primary">"Close fault"</button>
          <button type="button" on.click={@is_closing = false}>"Cancel"</button>
        </footer>
      </form>
    </dialog.AlertDialog>
  }
}

pub view ClosedNotice(closure: ShownClosure) {
  <div class="alert closed-notice">
    <p>
      <strong>"{outcome_label(closure.outcome)}."</strong>
      " Closed by {closure.closer} "
      <RelativeTime at={closure.closed_at} is_past={true}/>
      ". {closure.note}"
    </p>
  </div>
}

pub view ClosingRecord(page: FaultPage) {
  if page.reopenings.is_empty() and page.closure is none { return }

  <section class="card stack history">
    <h2>"Closings and reopenings"</h2>
    <ol class="list closings">
      for reopening in page.reopenings {
        <ClosingEntry closure={reopening.closure}/>
        <li>
          <div>
            <p><strong>{reopening.reopener}</strong>" reopened it"</p>
            <small>{locale.date_time(reopening.reopened_at)}</small>
          </div>
        </li>
      }
      if page.closure is some(closure) { <ClosingEntry closure={closure}/> }
    </ol>
  </section>
}

view ClosingEntry(closure: ShownClosure) {
  <li>
    <div>
      <p><strong>{closure.closer}</strong>" closed it as {outcome_label(closure.outcome)}"</p>
      if not closure.note.is_blank() { <p class="steps">{closure.note}</p> }
      <small>{locale.date_time(closure.closed_at)}</small>
    </div>
  </li>
}
