// One fault.
import widgets/relative_time { RelativeTime }
import ../../src/fault_page
import ./layout { Shell }

view FaultScreen(number: Int) at "/faults/{number}" in Shell {
  live page = await Server.fault_page.show(number)

  <title>"#{number} {@page.report.title}"</title>
  <header>
    <hgroup>
      <h1><span class="fault-number">"#{number} "</span>{@page.report.title}</h1>
      <p>"Posted by {@page.author} " <RelativeTime at={@page.posted_at} is_past={true}/></p>
    </hgroup>
  </header>
  <section class="card stack">
    <h2>"Steps to reproduce"</h2>
    <p class="steps">{@page.report.steps}</p>
  </section>
}
