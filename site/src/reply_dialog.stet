// The dialog in which a tester follows a fault's steps on one setup, and says what they saw.
import icons { Icon }
import widgets/dialog
import widgets/toasts
import ../../share/settings { Setup }
import ../../src/fault_page { FaultPage }
import ../../src/replies { Effect, Note }
import ./chips { Chips }
import ./readings { FirstReading }
import ./screenshot_strip { ScreenshotStrip }
import ./wording { count_explanations }

// For a screen that doesn't show the fault's steps, so that the tester first reads them here.
pub view LoadedReplyDialog(number: Int, setup: Setup, on.close) {
  live page = Server.fault_page.show(number)

  if @page is some(page) {
    <FirstReading reader_id={page.reader_id} subject={page.subject}/>
    <ReplyDialog page={page} setup={setup} on.close={on.close()}/>
  }
}

// The setup is fixed for as long as this is open. The page behind it follows other people's replies
// and may come to suggest another, which mustn't change what this reply is about.
pub view ReplyDialog(page: FaultPage, setup: Setup, on.close) {
  // A stray click would close a plain Dialog, and lose the note.
  <dialog.AlertDialog aria-label="Your reply" class="reply-dialog" on.close={on.close()}>
    <ReplyForm page={page} setup={setup} on.close={on.close()}/>
  </dialog.AlertDialog>
}

view ReplyForm(page: FaultPage, setup: Setup, on.close) {
  var is_newly_stopped = false

  // The steps that are shown beside the warning count as read. A task is given the latest, whereas
  // `send` keeps those from before the press.
  task count_as_read {
    run while @is_newly_stopped

    readings.mark_as_read(page.reader_id, page.subject)
    @is_newly_stopped = false
  }

  fn send(is_seen: Bool, note: Note) {
    followed = readings.followed(page.reader_id, page.subject)
    effect = await Server.replies.add(followed, setup, is_seen, note) catch error {
      @is_newly_stopped = error.code == "changed_elsewhere"
      fail error
    }

    toasts.show(describe(effect), kind: if effect.left == 0 { :warning } else { :success })
  }

  // This is outside the form, so that nothing in a screenshot's viewer can send a reply.
  <div class="stack brief">
    <h2><span class="fault-number">"#{page.subject.number} "</span>{page.subject.report.title}</h2>
    <p class="row">"On your" <Chips lists={page.lists} ids={setup.ids()}/></p>
    <p class="steps inset">{page.subject.report.steps}</p>
    <ScreenshotStrip ids={page.screenshot_ids}/>
  </div>

  // allow(unchecked-edit): this only adds a reply, and its fields start blank.
  <form
    on.submit={
      await send(form)
      form.reset()
      on.close()
    }
  >
    <div>
      <label>"Anything to add? (optional)" <textarea name="note" rows="2"></textarea></label>
    </div>
    <footer>
      <button name="is_seen" value="true" class="answer seen">
        <Icon name={icons.eye}/>"I see the fault"
      </button>
      <button name="is_seen" value="false" class="answer unseen">
        <Icon name={icons.eye_off}/>"I don't see the fault"
      </button>
      <button type="button" class="ghost" on.click={on.close()}>"Cancel"</button>
    </footer>
  </form>
}

fn describe(effect: Effect) -> Text {
  if effect.left == 0 {
    return "Your reply is saved. No explanation fits all the replies."
  }

  if effect.ruled_out == 0 { return "Your reply is saved. It agrees with the others." }
  "Your reply ruled out {count_explanations(effect.ruled_out)}, leaving {effect.left}."
}
