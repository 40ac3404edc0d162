// One fault, with what's known about it and a way to reply.
import widgets/relative_time { RelativeTime }
import ../../share/settings { Setup }
import ../../src/fault_page
import ./closing { ClosedNotice, ClosingRecord, FaultButtons }
import ./explanation_map { ExplanationMap }
import ./layout { Shell }
import ./next_steps { OwnSetups, WhoCanHelp }
import ./readings { FirstReading }
import ./reply_dialog { ReplyDialog }
import ./reply_log { ReplyLog }
import ./screenshot_strip { ScreenshotStrip, ScreenshotUploader }
import ./verdict { Verdict }

view FaultScreen(number: Int) at "/faults/{number}" in Shell {
  live page = await Server.fault_page.show(number)
  live report = @page.subject.report
  var replying_on: Setup? = none

  <FirstReading reader_id={@page.reader_id} subject={@page.subject}/>
  <title>"#{number} {@report.title}"</title>
  <header>
    <hgroup>
      <h1><span class="fault-number">"#{number} "</span>{@report.title}</h1>
      <p>
        "Posted by {@page.author} " <RelativeTime at={@page.posted_at} is_past={true}/>
        if @page.edited_at is some(edited_at) {
          ", and edited " <RelativeTime at={edited_at} is_past={true}/>
        }
      </p>
    </hgroup>
    if @page.may_change { <FaultButtons page={@page}/> }
  </header>
  if @page.closure is some(closure) { <ClosedNotice closure={closure}/> }
  <div class="with-aside fault">
    <div class="stack">
      <Verdict page={@page}/>
      <ClosingRecord page={@page}/>
      <ReplyLog page={@page}/>
      if not @page.lists.settings.is_empty() { <ExplanationMap page={@page}/> }
    </div>
    <aside class="stack">
      <section class="card stack">
        <h2>"Steps to reproduce"</h2>
        <p class="steps">{@report.steps}</p>
        <ScreenshotStrip ids={@page.screenshot_ids} may_remove={@page.may_change}/>
        if @page.may_change { <ScreenshotUploader number={number}/> }
      </section>
      if @page.closure is none {
        <OwnSetups page={@page} on.choose={@replying_on = value}/>
        if @page.remaining.size > 1 { <WhoCanHelp page={@page}/> }
      }
    </aside>
  </div>
  if @replying_on is some(setup) {
    <ReplyDialog page={@page} setup={setup} on.close={@replying_on = none}/>
  }
}
