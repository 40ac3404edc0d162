// Several people act on one fault and one setup at the same time. What they're told has to be what
// the model gives for some order of their calls.
import concurrency_check { Call, Timing }
import tasks
import server/scenarios { wait }
import ../share/explanations { on, sample_lists, setting_id }
import ../share/settings { Group }
import ./days { Players, new_players }
import ./main { play }
import ./model { Errand, Model, Person, Said, Step, Verdict, names }
import ./team { page_of }

// These are few, so that they often collide.
type TesterMove =
  | see
  | miss
  | withdraw
  | add_setup
  | remove_setup
  | post
  | close
  | reopen
  | ask_bo
  | decline
  | look

type LeadMove =
  | close
  | close_as_unseen
  | reopen
  | retire
  | delete_setting
  | disable_bo
  | add_group
  | delete_group
  | ask_bo
  | look

type TesterMoves = List<TesterMove> where 4 <= it.size <= 8
type LeadMoves = List<LeadMove> where it.size <= 8

const fixed = Verdict { outcome: :fixed }

fn bos_errand() -> Errand {
  Errand { colleague: :bo, number: 1, setup: on("Firefox, Phone, French") }
}

// Gives none for a look at the fault's page.
fn TesterMove.step(self, author: Person) -> Step? {
  setup = on("Firefox, Phone, French")
  said = Said { author, number: 1, setup, is_seen: self == :see }
  match self {
    :see | :miss => Step.reply(said)
    :withdraw => Step.withdraw(said)
    :add_setup => Step.add_setup(setup)
    :remove_setup => Step.remove_setup(setup)
    :post => Step.post(setup)
    :close => Step.close(1, 1, fixed)
    :reopen => Step.reopen(1, 2)
    :ask_bo => Step.ask(bos_errand())
    :decline => Step.decline(Errand { ..bos_errand(), colleague: author })
    :look => none
  }
}

fn LeadMove.step(self) -> Step? {
  firefox = setting_id("Firefox")
  group = Group {
    id: 8,
    kind: :browser,
    name: "Open",
    setting_ids: [setting_id("Chrome"), firefox],
  }

  match self {
    :close => Step.close(1, 1, fixed)
    :close_as_unseen => Step.close(1, 1, Verdict { outcome: :not_reproduced })
    :reopen => Step.reopen(1, 2)
    :retire => Step.set_retired(firefox, true)
    :delete_setting => Step.delete_setting(sample_lists.settings[firefox - 1])
    :disable_bo => Step.set_disabled(:bo, true)
    :add_group => Step.add_group(group.kind, group.name, group.setting_ids)
    :delete_group => Step.delete_group(group)
    :ask_bo => Step.ask(bos_errand())
    :look => none
  }
}

// The race starts after the first of these steps, or after a few more.
fn run_up() -> List<(Person, Step)> {
  setup = on("Firefox, Phone, French")
  [
    (:ann, :post(none)),
    (:ann, :add_setup(setup)),
    (:bo, :add_setup(setup)),
    (:ann, :ask(bos_errand())),
    (:ann, :reply(Said { author: :ann, number: 1, setup, is_seen: true })),
    (:ann, :close(1, 1, fixed)),
  ]
}

type HeadStart = Int where 0 <= it <= 5

type Answer =
  | accepted(Bool)
  | shown(
    answers: List<Bool>,
    remaining: List<Text>,
    is_closed: Bool,
    entries: Int,
    askers: List<Text>,
  )

fn ask(players: Players, person: Person, step: Step?) -> Answer {
  if step is some(change) { return :accepted(players.accepts(person, change)) }
  page = page_of(players.clients[0], 1)
  :shown(
    page.replies.map(it => it.trial.is_seen),
    page.remaining.map(it => it.describe(page.lists)).sorted(),
    page.closure is not none,
    2 * page.reopenings.size + Int(page.closure is not none),
    page.next_trials.flat_map(it => it.owners).filter_map(it => it.asked_by),
  )
}

fn expected(edit model: Model, person: Person, step: Step?) -> Answer {
  if step is some(change) { return :accepted(model.take_step(person, change)) }
  :shown(
    model.replies_to(1).map(it => it.is_seen),
    names(model.causes_left(1)),
    model.faults[0].is_closed,
    model.faults[0].record.size,
    model.asks
      .filter(it => model.is_waiting(it.1) and not model.disabled.has(it.1.colleague))
      .map(it => model.name_of(it.0)),
  )
}

test "calls that overlap have the results of some order" (
  lead: LeadMoves,
  ann: TesterMoves,
  anns_other_tab: TesterMoves?,  // With none, it does just what her first tab does.
  bo: TesterMoves,
  head_start: HeadStart,
) with scenarios {
  set_time_limit(5m)
  callers = [
    (Person.admin, lead.map(it => it.step())),
    (Person.ann, ann.map(it => it.step(:ann))),
    (Person.ann, (anns_other_tab else ann).map(it => it.step(:ann))),
    (Person.bo, bo.map(it => it.step(:bo))),
  ]

  play(() => {
    players = new_players()
    var model = Model {}
    for (person, step) in run_up()[..1 + head_start] {
      expect players.accepts(person, step) and model.take_step(person, step)
    }

    pace = Timing { gaps: [0s, 0s, 0s, 1ms] }
    var calls = simulate(only: [], () => {
      concurrency_check.merge(tasks.map(callers, ((person, steps)) => {
        steps.map(
          step => concurrency_check.call((person, step), pace, it => ask(players, it.0, it.1))
        )
      }))
    })

    // What's left at the end counts too.
    wait(1s)
    last_look: (Person, Step?) = (:admin, none)
    calls.push(concurrency_check.call(last_look, pace, it => ask(players, it.0, it.1)))
    expect calls.all(call => call.result is not none)
    violation = concurrency_check.find_violation(model, calls, (edit state, call) => {
      call.result == expected(edit state, call.request.0, call.request.1)
    })

    expect violation is none
  })
}
