// A fault's replies, in the order in which they came, and how each one shrank the list.
import avatar { Avatar }
import icons { Icon }
import widgets/dialog
import widgets/relative_time { RelativeTime }
import ../../share/explanations { Explanation, everywhere }
import ../../share/settings { Lists }
import ../../src/fault_page { FaultPage, ShownReply }
import ../../src/replies
import ./chips { Chips, GroupChip }
import ./wording { count_explanations }

// If a reply ruled out more than this, the log gives just their number.
const most_named = 6

pub view ReplyLog(page: FaultPage) {
  <section class="card stack history">
    <h2>"How the list shrank"</h2>
    <ol class="log">
      <li class="log-start">
        <p class="muted">"Before any reply, every possible explanation"</p>
        <Gauge
          left={page.candidate_count}
          before={page.candidate_count}
          whole={page.candidate_count}
        />
      </li>
      for position, reply in page.replies key reply.id {
        // allow(old-index): the position is only shown, and no handler uses it.
        <ReplyRow page={page} reply={reply} position={position}/>
      }
    </ol>
    if page.replies.is_empty() { <p class="empty">"Nobody has replied yet."</p> }
  </section>
}

view ReplyRow(page: FaultPage, reply: ShownReply, position: Int) {
  <li class="reply">
    <Avatar name={reply.author}/>
    <div class="reply-body">
      <p class="reply-line">
        <strong>{reply.author}</strong>
        <Answer is_seen={reply.trial.is_seen}/>
        <Chips lists={page.lists} ids={reply.trial.setup.ids()}/>
      </p>
      if not reply.note.is_blank() { <p class="steps">{reply.note}</p> }
      <RuledOut page={page} reply={reply}/>
      if page.remaining.is_empty() and reply.would_restore > 0 {
        <p class="suspect">
          "Without this reply, {count_explanations(reply.would_restore)} would fit."
        </p>
      }
      <p class="row reply-footer">
        <span>"Reply {position + 1}, " <RelativeTime at={reply.replied_at} is_past={true}/></span>
        if reply.is_before_edit { <span class="badge warning">"Before the last edit"</span> }
        if reply.may_withdraw { <WithdrawButton page={page} reply={reply}/> }
      </p>
    </div>
    <Gauge
      left={reply.left}
      before={reply.left + reply.ruled_out.size}
      whole={page.candidate_count}
    />
  </li>
}

view RuledOut(page: FaultPage, reply: ShownReply) {
  <p class="ruled-out">
    if reply.ruled_out.is_empty() {
      "Ruled out nothing new"
    } else if reply.ruled_out.size > most_named {
      "Ruled out {count_explanations(reply.ruled_out.size)}"
    } else {
      "Ruled out "
      <del>
        for i, explanation in reply.ruled_out key explanation {
          if i > 0 { ", " }
          <ExplanationName lists={page.lists} explanation={explanation}/>
        }
      </del>
    }
  </p>
}

// Plain words, apart from any group.
view ExplanationName(lists: Lists, explanation: Explanation) {
  if explanation == everywhere { {explanation.describe(lists)} }
  for i, part in explanation.parts() key part {
    if i > 0 { " + " }
    if part is :group(id) { <GroupChip lists={lists} id={id}/> } else { {part.describe(lists)} }
  }
}

// A bar for how many explanations were left, with a paler one for how many there were before.
view Gauge(left: Int, before: Int, whole: Int) {
  <div class="gauge">
    <p><strong>"{left}"</strong>" left"</p>
    <div class="bar" aria-hidden="true">
      <span class="bar-before" style.width="{percent(before, whole)}%"></span>
      <span class="bar-left" style.width="{percent(left, whole)}%"></span>
    </div>
  </div>
}

// This rounds up, so that one explanation in thousands still shows.
fn percent(part: Int, whole: Int) -> Int {
  if whole == 0 { 0 } else { (100 * part).ceil_div(whole) }
}

view WithdrawButton(page: FaultPage, reply: ShownReply) {
  live outcome = if reply.would_restore == 0 {
    "No explanation comes back, since it isn't the only reply against any."
  } else {
    "This brings back {count_explanations(reply.would_restore)} that it alone ruled out."
  }

  <button
    class="link"
    aria-label="Withdraw your reply for {page.lists.describe(reply.trial.setup.ids())}"
    on.click={
      if await dialog.confirm(
        "Withdraw your reply?",
        detail: @outcome,
        accept: "Withdraw it",
        is_destructive: true,
      ) {
        await Server.replies.withdraw(page.subject.number, reply.id)
      }
    }
  >
    "Withdraw"
  </button>
}

pub view Answer(is_seen: Bool) {
  if is_seen {
    <span class="said seen"><Icon name={icons.eye}/>"sees it on"</span>
  } else {
    <span class="said unseen"><Icon name={icons.eye_off}/>"doesn't see it on"</span>
  }
}
