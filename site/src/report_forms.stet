// Writing up a fault.
import editing { Draft }
import icons { Icon }
import router
import ../../src/faults { Report }
import ./layout { Field, Shell }

pub view PostLink() {
  <a class="button primary" href="/post"><Icon name={icons.plus}/>"Post a fault"</a>
}

view PostScreen() at "/post" in Shell {
  var draft = Draft<Report>.blank()

  <title>"Post a fault"</title>
  <h1>"Post a fault"</h1>
  <form
    class="card long-form"
    edits={edit @draft}
    key={1}
    on.submit={
      number = await Server.faults.post(form)
      form.reset()
      router.push("/faults/{number}")
    }
  >
    <ReportFields report={edit @draft}/>
    <footer>
      <button class="primary">"Post"</button>
      <button type="button" on.click={router.push("/faults")}>"Cancel"</button>
    </footer>
  </form>
}

view ReportFields(edit report: Draft<Report>) {
  <Field label="What goes wrong" value={edit @report.title} required autofocus/>
  <div>
    <label>
      "Steps to reproduce"
      <textarea rows="6" value={edit @report.steps} required></textarea>
      <small>
        "Say what to do and what to look for. Use test accounts, never a customer's details."
      </small>
    </label>
  </div>
}
