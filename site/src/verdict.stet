// The explanations that remain, which is the first thing on a fault's page.
import ../../share/explanations { everywhere }
import ../../share/third_part { may_need }
import ../../src/fault_page { FaultPage }
import ./chips { ExplanationChips }

// Until someone has seen a fault, its list is too long to be worth reading.
const most_at_first = 12

pub view Verdict(page: FaultPage) {
  live count = page.remaining.size
  live is_solved = @count == 1 and not page.lists.settings.is_empty()

  <section class="card stack verdict" class.solved={@is_solved} class.stuck={@count == 0}>
    <div role="status">
      <h2>
        match @count {
          0 => "No explanation fits all the replies"
          1 => "1 explanation remains"
          else => "{@count} explanations remain"
        }
      </h2>
      <p class="muted">{summary(page)}</p>
    </div>
    <RemainingList page={page}/>
    if may_need(page.lists, page.remaining, page.replies.map(reply => reply.trial)) is some(parts) {
      <p class="caveat">
        "It has only been seen on {parts.describe(page.lists)}, so it may need all three."
      </p>
    }
  </section>
}

view RemainingList(page: FaultPage) {
  var shows_all = false
  live shown_count = if @shows_all or is_seen(page) {
    page.remaining.size
  } else {
    min(page.remaining.size, most_at_first)
  }

  if @shown_count > 0 {
    <ul class="explanations">
      for explanation in page.remaining[..@shown_count] key explanation {
        <li><ExplanationChips lists={page.lists} explanation={explanation}/></li>
      }
    </ul>
  }
  if @shown_count < page.remaining.size {
    <button class="link" on.click={@shows_all = true}>"Show all {page.remaining.size}"</button>
  }
}

fn is_seen(page: FaultPage) -> Bool { page.replies.any(reply => reply.trial.is_seen) }

fn summary(page: FaultPage) -> Text {
  if page.lists.settings.is_empty() {
    return "The lists are empty, so there are no settings to blame yet."
  }

  if page.remaining.is_empty() {
    return "A reply may be mistaken, or a group may be missing from the lists. Or the fault may come and go, or depend on something other than one or two settings or groups."
  }

  if page.replies.is_empty() {
    return "Nobody has replied, so it could show everywhere, or depend on any one or two settings or groups."
  }

  ruled_out =
    "{page.candidate_count - page.remaining.size} of {page.candidate_count} have been ruled out."
  if not is_seen(page) { return "{ruled_out} Nobody has seen the fault yet." }

  if page.remaining.size > 1 { return "{ruled_out} Each of these agrees with every reply." }
  if page.remaining[0] == everywhere {
    return "{ruled_out} By the replies so far, it shows on every setup."
  }

  "{ruled_out} By the replies so far, it shows on just the setups that have this."
}
