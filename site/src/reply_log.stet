// A fault's replies, in the order in which they came.
import avatar { Avatar }
import icons { Icon }
import widgets/relative_time { RelativeTime }
import ../../src/fault_page { FaultPage, ShownReply }
import ./chips { Chips }

pub view ReplyLog(page: FaultPage) {
  <section class="card stack">
    <h2>"Replies"</h2>
    if page.replies.is_empty() { <p class="empty">"Nobody has replied yet."</p> }
    <ol class="log">
      for reply in page.replies { <ReplyRow page={page} reply={reply}/> }
    </ol>
  </section>
}

view ReplyRow(page: FaultPage, reply: ShownReply) {
  <li class="reply">
    <Avatar name={reply.author}/>
    <div class="reply-body">
      <p class="reply-line">
        <strong>{reply.author}</strong>
        <Answer is_seen={reply.trial.is_seen}/>
        <Chips lists={page.lists} ids={reply.trial.setup.ids()}/>
      </p>
      if not reply.note.is_blank() { <p class="steps">{reply.note}</p> }
      <small class="muted"><RelativeTime at={reply.replied_at} is_past={true}/></small>
    </div>
  </li>
}

view Answer(is_seen: Bool) {
  if is_seen {
    <span class="said seen"><Icon name={icons.eye}/>"sees it on"</span>
  } else {
    <span class="said unseen"><Icon name={icons.eye_off}/>"doesn't see it on"</span>
  }
}
