// Each tester's own page, which suggests the faults that their setups would say most about,
// and has what their colleagues have asked of them.
import widgets/relative_time { RelativeTime }
import ../../share/settings { Lists, Setup }
import ../../src/asks
import ../../src/board { BoardRow }
import ../../src/suggestions { Request, Requests }
import ./ask_box { AskBox }
import ./chips { Chips }
import ./layout { Shell }
import ./progress { ProgressBadge, WhatIsLeft }
import ./reply_dialog { LoadedReplyDialog }
import ./report_forms { PostLink }
import ./split_bar { SplitBar }

view HomeScreen() at "/" in Shell {
  live asked = await Server.suggestions.mine()
  live waiting = await Server.asks.mine()
  live posted = await Server.board.mine()
  var trying: (Int, Setup)? = none

  <title>"For you"</title>
  <header>
    <hgroup>
      <h1>"Can you reproduce these?"</h1>
      <p>"Your setups would say most about these faults, whichever way you answer."</p>
    </hgroup>
    <PostLink/>
  </header>
  <div class="with-aside">
    <div class="stack">
      if not @waiting.is_empty() {
        <AskBox
          waiting={@waiting}
          lists={@asked.lists}
          on.accept={@trying = (value.number, value.setup)}
        />
      }
      if @asked.requests.is_empty() { <NothingToTry asked={@asked}/> }
      for request in @asked.requests {
        <RequestCard
          request={request}
          lists={@asked.lists}
          on.accept={@trying = (request.number, request.split.setup)}
        />
      }
      if @asked.total > @asked.requests.size {
        <p class="muted">"These are the best {@asked.requests.size} of {@asked.total}."</p>
      }
    </div>
    <PostedFaults rows={@posted}/>
  </div>
  if @trying is some((number, setup)) {
    <LoadedReplyDialog number={number} setup={setup} on.close={@trying = none}/>
  }
}

view RequestCard(request: Request, lists: Lists, on.accept) {
  <article class="card request">
    <div class="request-fault">
      <h2>
        <a href="/faults/{request.number}">
          <span class="fault-number">"#{request.number} "</span>{request.title}
        </a>
      </h2>
      <small class="muted">
        "{request.author}, " <RelativeTime at={request.posted_at} is_past={true}/>
      </small>
      <p class="row">"On your" <Chips lists={lists} ids={request.split.setup.ids()}/></p>
    </div>
    <SplitBar split={request.split}/>
    <button aria-label="Try #{request.number}" on.click={on.accept()}>"Try it"</button>
  </article>
}

view PostedFaults(rows: List<BoardRow>) {
  <aside class="card stack">
    <h2>"Your open faults"</h2>
    if rows.is_empty() {
      <p class="muted">"Post a fault, and you can follow it here."</p>
    }
    <ul class="trials posted">
      for row in rows key row.number {
        <li>
          <a href="/faults/{row.number}">
            <span class="fault-number">"#{row.number} "</span>{row.title}
          </a>
          <p class="row"><ProgressBadge progress={row.progress}/><WhatIsLeft row={row}/></p>
        </li>
      }
    </ul>
  </aside>
}

view NothingToTry(asked: Requests) {
  <div class="empty">
    if not asked.has_setups and not asked.lists.can_make_a_setup() {
      <h2>"First, the lists"</h2>
      <p>"A lead has to list the browsers, devices and languages that the team tests."</p>
      <a class="button" href="/lists">"See the lists"</a>
    } else if not asked.has_setups {
      <h2>"What can you test on?"</h2>
      <p>"Add your setups, and this page will show the faults where they'd help most."</p>
      <a class="button" href="/setups">"Add a setup"</a>
    } else {
      <h2>"Nothing to try right now"</h2>
      <p>"None of your setups would narrow down an open fault."</p>
      <a class="button" href="/faults">"See all faults"</a>
    }
  </div>
}
