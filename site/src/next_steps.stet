// The parts of a fault's page that say what's worth trying, for the reader and for the team.
import ../../share/settings { Lists, Setup }
import ../../src/asks
import ../../src/fault_page { FaultPage, OwnSetup }
import ../../src/next_trials { NextTrial, Owner }
import ../../src/setups
import ./chips { Chips }
import ./split_bar { SplitBar }

pub view OwnSetups(page: FaultPage, on.choose: Setup) {
  <section class="card stack">
    <h2>"Your setups"</h2>
    if page.own_setups.is_empty() {
      <p class="muted">"To reply, " <a href="/setups">"add a setup"</a> " first."</p>
    }
    <ul class="trials own-setups">
      for own in page.own_setups key own.setup {
        <OwnSetupRow lists={page.lists} own={own} on.choose={on.choose(own.setup)}/>
      }
    </ul>
  </section>
}

// A setup that doesn't divide isn't asked for, but its owner may still report what they saw. That's
// how a wrong explanation gets caught.
view OwnSetupRow(lists: Lists, own: OwnSetup, on.choose) {
  live name = lists.describe(own.setup.ids())

  <li>
    <Chips lists={lists} ids={own.setup.ids()}/>
    <div class="trial-action">
      if own.was_seen is some(was_seen) {
        <small class="muted">
          if was_seen { "You saw it here." } else { "You didn't see it here." }
        </small>
      } else if own.split is some(split) {
        <SplitBar split={split}/>
        <button class="small" aria-label="Try it on {@name}" on.click={on.choose()}>
          "Try it"
        </button>
      } else {
        <small class="muted">"No need to try this one."</small>
        <button class="link" aria-label="Reply anyway for {@name}" on.click={on.choose()}>
          "Reply anyway"
        </button>
      }
    </div>
  </li>
}

pub view WhoCanHelp(page: FaultPage) {
  <section class="card stack">
    <h2>"Who can tell us most"</h2>
    if page.next_trials.is_empty() {
      <p class="muted">"No setup from the lists can tell these explanations apart."</p>
    }
    <ul class="trials next-trials">
      for trial in page.next_trials key trial.split.setup {
        <NextTrialRow number={page.subject.number} lists={page.lists} trial={trial}/>
      }
    </ul>
  </section>
}

view NextTrialRow(number: Int, lists: Lists, trial: NextTrial) {
  <li>
    if trial.owners.is_empty() {
      <p class="owners">"Nobody has a setup that would help. This one would:"</p>
    } else if trial.owners.any(it => it.may_ask or it.asked_by is not none) {
      for owner in trial.owners {
        <OwnerLine number={number} lists={lists} setup={trial.split.setup} owner={owner}/>
      }
    } else {
      <p class="owners">{trial.owners.map(it => it.name).join(", ")}</p>
    }
    <Chips lists={lists} ids={trial.split.setup.ids()}/>
    <SplitBar split={trial.split}/>
    if trial.owners.is_empty() {
      <button class="small" on.click={await Server.setups.add(trial.split.setup)}>
        "Add it to my setups"
      </button>
    }
  </li>
}

view OwnerLine(number: Int, lists: Lists, setup: Setup, owner: Owner) {
  <div class="trial-action owner">
    <p class="owners">{owner.name}</p>
    if owner.asked_by is some(asker) {
      <small class="muted">"Asked by {asker}"</small>
    } else if owner.may_ask {
      <button
        class="small"
        aria-label="Ask {owner.name} to try {lists.describe(setup.ids())}"
        on.click={await Server.asks.add(number, owner.id, setup)}
      >
        "Ask"
      </button>
    }
  </div>
}
