// Writing up a fault.
import drafts
import editing { Draft }
import icons { Icon }
import router
import ../../share/settings { Lists, Setup }
import ../../src/faults { Report }
import ../../src/lists
import ../../src/setups
import ./chips { Chips }
import ./layout { Field, Shell }
import ./readings

pub view PostLink() {
  <a class="button primary" href="/post"><Icon name={icons.plus}/>"Post a fault"</a>
}

// The tick is in the draft with the text, so that both are kept when the choice of setups changes.
data Posting { report: Report, seen_on: Setup? }

view PostScreen() at "/post" in Shell {
  live own = await Server.setups.mine()
  live all = await Server.lists.all()
  var draft = Draft<Posting>.blank()
  live is_setup_gone = @draft.seen_on.value() is some(setup) and not @own.has(setup)

  task untick_removed_setup {
    run while @is_setup_gone

    @draft.seen_on.set(none)
  }

  fn post(posting: Posting) -> Int { await Server.faults.post(posting.seen_on, posting.report) }

  <title>"Post a fault"</title>
  <h1>"Post a fault"</h1>
  <form
    class="card long-form"
    edits={edit @draft}
    key={1}
    on.submit={
      number = await post(form)
      form.reset()
      router.push("/faults/{number}")
    }
  >
    <ReportFields report={edit @draft.report}/>
    <SightingChoice all={@all} own={@own} chosen={edit @draft.seen_on}/>
    <drafts.Autosave name="post"/>
    <footer>
      <button class="primary">"Post"</button>
      <button
        type="button"
        on.click={
          form.reset()
          router.push("/faults")
        }
      >
        "Cancel"
      </button>
    </footer>
  </form>
}

view EditScreen(number: Int) at "/faults/{number}/edit" in Shell {
  live saved = await Server.faults.report_to_edit(number)
  var draft = Draft.of(@saved.subject.report)

  <title>"Edit #{number}"</title>
  <h1>"Edit #{number}"</h1>
  <form
    class="card long-form"
    edits={edit @draft}
    key={number}
    on.submit={
      edited = copy @saved
      await Server.faults.update(number, form)
      readings.allow_own_edit(edited.reader_id, edited.subject)
      router.push("/faults/{number}")
    }
  >
    <ReportFields report={edit @draft}/>
    <p class="muted">
      "Its replies will still count. If it's now a different fault, post a new one."
    </p>
    <footer>
      <button class="primary">"Save"</button>
      <button type="button" on.click={router.push("/faults/{number}")}>"Cancel"</button>
    </footer>
  </form>
}

view SightingChoice(all: Lists, own: List<Setup>, edit chosen: Draft<Setup?>) {
  <fieldset class="sighting">
    <legend>"Where did you see it?"</legend>
    for setup in own key setup {
      <label>
        <input
          type="radio"
          name="sighting"
          aria-label={all.describe(setup.ids())}
          checked={@chosen.value() == setup}
          on.change={@chosen.set(setup)}
        />
        <Chips lists={all} ids={setup.ids()}/>
      </label>
    }
    <label>
      <input
        type="radio"
        name="sighting"
        checked={@chosen.value() is none}
        on.change={@chosen.set(none)}
      />
      "Not on a setup of mine, as when a customer reported it"
    </label>
  </fieldset>
}

view ReportFields(edit report: Draft<Report>) {
  <Field label="What goes wrong" value={edit @report.title} required autofocus/>
  <div>
    <label>
      "Steps to reproduce"
      <textarea rows="6" value={edit @report.steps} required></textarea>
      <small>
        "Say what to do and what to look for. Use test accounts, never a customer's details. Add screenshots on the fault's page."
      </small>
    </label>
  </div>
}
