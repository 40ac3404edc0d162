// One fault, with what's known about it and a way to reply.
import widgets/relative_time { RelativeTime }
import ../../share/settings { Setup }
import ../../src/fault_page { FaultPage }
import ./chips { Chips }
import ./layout { Shell }
import ./reply_dialog { ReplyDialog }
import ./reply_log { ReplyLog }
import ./verdict { Verdict }

view FaultScreen(number: Int) at "/faults/{number}" in Shell {
  live page = await Server.fault_page.show(number)
  live report = @page.subject.report
  var replying_on: Setup? = none

  <title>"#{number} {@report.title}"</title>
  <header>
    <hgroup>
      <h1><span class="fault-number">"#{number} "</span>{@report.title}</h1>
      <p>"Posted by {@page.author} " <RelativeTime at={@page.posted_at} is_past={true}/></p>
    </hgroup>
  </header>
  <div class="with-aside">
    <div class="stack">
      <Verdict page={@page}/>
      <ReplyLog page={@page}/>
    </div>
    <aside class="stack">
      <section class="card stack">
        <h2>"Steps to reproduce"</h2>
        <p class="steps">{@report.steps}</p>
      </section>
      <OwnSetups page={@page} on.choose={@replying_on = value}/>
    </aside>
  </div>
  if @replying_on is some(setup) {
    <ReplyDialog number={number} setup={setup} on.close={@replying_on = none}/>
  }
}

view OwnSetups(page: FaultPage, on.choose: Setup) {
  <section class="card stack">
    <h2>"Your setups"</h2>
    if page.own_setups.is_empty() {
      <p class="muted">"To reply, " <a href="/setups">"add a setup"</a> " first."</p>
    }
    <ul class="list own-setups">
      for own in page.own_setups key own.setup {
        <li>
          <div>
            <Chips lists={page.lists} ids={own.setup.ids()}/>
            if own.was_seen is some(was_seen) {
              <small>
                if was_seen { "You saw it here." } else { "You didn't see it here." }
              </small>
            }
          </div>
          if own.was_seen is none {
            <button
              class="small"
              aria-label="Reply for {page.lists.describe(own.setup.ids())}"
              on.click={on.choose(own.setup)}
            >
              "Reply"
            </button>
          }
        </li>
      }
    </ul>
  </section>
}
