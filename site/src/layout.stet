// The frames that go around the screens.
import avatar { Avatar }
import drafts
import icons { Icon }
import router
import widgets/dialog
import widgets/toasts
import widgets/tooltips
import ../../src/account
import ./sign_in { SignInAgain }

// Goes around every screen, including the sign-in form.
pub view Layout(children: view()) {
  <title>"Can You Reproduce This"</title>
  if Server.session_ended { <SignInAgain/> }

  // An invisible screen keeps its typing and its scroll position.
  <div class.signed-out={Server.session_ended}>children()</div>

  // The last title wins, and the screen's may be private.
  if Server.session_ended { <title>"Sign in again"</title> }
}

// Goes around the screens that need an account.
pub view Shell(children: view()) in Layout {
  live name = await Server.account.my_name()
  live is_lead = await Server.account.is_lead()

  task live { await Server.follow_changes() }

  <div class="shell">
    <header>
      <a class="brand" href="/"><Icon name={icons.bug}/>"Can You Reproduce This"</a>
      <nav>
        <a href="/" aria-current={current_if("")}><Icon name={icons.inbox}/>"For you"</a>
        <a href="/faults" aria-current={current_if("faults")}><Icon name={icons.bug}/>"Faults"</a>
        <a href="/setups" aria-current={current_if("setups")}>
          <Icon name={icons.monitor_smartphone}/>"My setups"
        </a>
        <a href="/lists" aria-current={current_if("lists")}><Icon name={icons.list}/>"Lists"</a>
        if @is_lead {
          <a href="/people" aria-current={current_if("people")}>
            <Icon name={icons.users}/>"People"
          </a>
        }
      </nav>
      <div class="row">
        <a href="/account" aria-label="Your account"><Avatar name={@name}/></a>
        <button
          class="ghost icon"
          aria-label="Sign out"
          title="Sign out"
          on.click={
            // `erase_unsent_at_sign_out` would also erase typing when a session only expires.
            for draft in drafts.all { drafts.discard(draft) }
            Server.sign_out("/")
          }
        >
          <Icon name={icons.log_out}/>
        </button>
      </div>
    </header>
    <main class="flow">children()<drafts.UnsavedDrafts/></main>
  </div>
  <dialog.ConfirmDialog/>
  <toasts.ToastList/>
  <tooltips.Tooltips/>
}

fn current_if(section: Str) -> Str? {
  if (router.segments().first() else "") == section { "page" } else { none }
}

// Goes around the forms that a visitor sees, and says what the app is.
pub view Entrance(children: view()) {
  <main class="entrance">
    <div class="stack pitch">
      <Icon name={icons.bug}/>
      <p class="pitch-title">"Can you reproduce this?"</p>
      <p class="muted">
        "Post a fault, say whether you see it, and watch the possible causes narrow to the settings that matter."
      </p>
    </div>
    <div class="stack">children()</div>
  </main>
}

pub view EntranceLayout(children: view()) in Layout { <Entrance>children()</Entrance> }

// An input and its label. If what's typed is refused, Stet puts the reason after the label, inside
// the div.
pub view Field(label: Str, ...input) {<div><label>{label} <input .../></label></div>}
