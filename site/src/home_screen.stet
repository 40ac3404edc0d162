// Each tester's own page, which suggests the faults that their setups would say most about,
// and has what their colleagues have asked of them.
import widgets/relative_time { RelativeTime }
import ../../share/settings { Lists, Setup }
import ../../src/asks
import ../../src/board { BoardRow }
import ../../src/suggestions { ShownSuggestion, Suggestions }
import ./ask_box { AskBox }
import ./chips { Chips }
import ./layout { Shell }
import ./progress { ProgressBadge, WhatIsLeft }
import ./reply_dialog { LoadedReplyDialog }
import ./report_forms { PostLink }
import ./split_bar { SplitBar }

view HomeScreen() at "/" in Shell {
  live suggested = await Server.suggestions.mine()
  live asked = await Server.asks.mine()
  live posted = await Server.board.mine()
  var trying: (Int, Setup)? = none

  <title>"For you"</title>
  <header>
    <hgroup>
      <h1>"Can you reproduce these?"</h1>
      <p>"Your setups would say most about these faults, whichever way you answer."</p>
    </hgroup>
    <PostLink/>
  </header>
  <div class="with-aside">
    <div class="stack">
      if not @asked.is_empty() {
        <AskBox
          asked={@asked}
          lists={@suggested.lists}
          on.accept={@trying = (value.number, value.setup)}
        />
      }
      if @suggested.requests.is_empty() { <NothingToTry suggested={@suggested}/> }
      for suggestion in @suggested.requests {
        <SuggestionCard
          suggestion={suggestion}
          lists={@suggested.lists}
          on.accept={@trying = (suggestion.number, suggestion.split.setup)}
        />
      }
      if @suggested.total > @suggested.requests.size {
        <p class="muted">"These are the best {@suggested.requests.size} of {@suggested.total}."</p>
      }
    </div>
    <PostedFaults rows={@posted}/>
  </div>
  if @trying is some((number, setup)) {
    <LoadedReplyDialog number={number} setup={setup} on.close={@trying = none}/>
  }
}

view SuggestionCard(suggestion: ShownSuggestion, lists: Lists, on.accept) {
  <article class="card suggestion">
    <div class="to-try">
      <h2>
        <a href="/faults/{suggestion.number}">
          <span class="fault-number">"#{suggestion.number} "</span>{suggestion.title}
        </a>
      </h2>
      <small class="muted">
        "{suggestion.author}, " <RelativeTime at={suggestion.posted_at} is_past={true}/>
      </small>
      <p class="row">"On your" <Chips lists={lists} ids={suggestion.split.setup.ids()}/></p>
    </div>
    <SplitBar split={suggestion.split}/>
    <button aria-label="Try #{suggestion.number}" on.click={on.accept()}>"Try it"</button>
  </article>
}

view PostedFaults(rows: List<BoardRow>) {
  <aside class="card stack">
    <h2>"Your open faults"</h2>
    if rows.is_empty() {
      <p class="muted">"Post a fault, and you can follow it here."</p>
    }
    <ul class="trials posted">
      for row in rows key row.number {
        <li>
          <a href="/faults/{row.number}">
            <span class="fault-number">"#{row.number} "</span>{row.title}
          </a>
          <p class="row"><ProgressBadge progress={row.progress}/><WhatIsLeft row={row}/></p>
        </li>
      }
    </ul>
  </aside>
}

view NothingToTry(suggested: Suggestions) {
  <div class="empty">
    if not suggested.has_setups and not suggested.lists.can_make_a_setup() {
      <h2>"First, the lists"</h2>
      <p>"A lead has to list the browsers, devices and languages that the team tests."</p>
      <a class="button" href="/lists">"See the lists"</a>
    } else if not suggested.has_setups {
      <h2>"What can you test on?"</h2>
      <p>"Add your setups, and this page will show the faults where they'd help most."</p>
      <a class="button" href="/setups">"Add a setup"</a>
    } else {
      <h2>"Nothing to try right now"</h2>
      <p>"None of your setups would narrow down an open fault."</p>
      <a class="button" href="/faults">"See all faults"</a>
    }
  </div>
}
