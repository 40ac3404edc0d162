// Plays random days on the board, on which anyone may try anything. The server has to accept just
// the steps that the model does, and after each one every screen has to agree with the model.
import calls { CallError, Edit, Seen }
import random
import server/scenarios { TestClient, kill, start }
import ../share/settings { Kind, Setup }
import ../share/splits { Split }
import ./account { signed_in }
import ./asks
import ./board { BoardRow, Progress }
import ./fault_page { FaultPage, ShownClosure }
import ./faults { Outcome, Report, Subject, Version }
import ./groups { GroupDetails }
import ./lists
import ./main { play }
import ./model {
  Cause, Errand, Model, Person, Said, Step, Verdict, first_steps, has, least, names, parts, shows,
}
import ./people { account_id, invited }
import ./replies
import ./setups
import ./state { Steps, UserName }
import ./suggestions
import ./team { admin_with_lists, page_of }

// ## Sending a step

fn report(steps: Steps) -> Report { Report { title: "Login loops", steps } }

// The model's people, on the real server. Each list is in the order of `Person`.
pub data Players { clients: List<TestClient>, ids: List<Text> }

pub fn new_players() -> Players {
  (admin, (ann, ann_id), (bo, bo_id)) = (admin_with_lists(), invited("ann"), invited("bo"))
  Players { clients: [admin, ann, bo], ids: [account_id(admin, "admin"), ann_id, bo_id] }
}

// Returns false if the server refuses the step. It mustn't crash, or leave it to a rule to refuse.
pub fn Players.accepts(self, person: Person, step: Step) -> Bool {
  @send(@clients[Int(person)], step) catch e {
    expect e.kind is :invalid | :forbidden | :not_found | :signed_out
    return false
  }

  true
}

fn Players.send(self, client: TestClient, step: Step) fails CallError {
  match step {
    :add_setting(kind, name) => client.send(Server.lists.add(kind, name))
    :rename(setting, name) =>
      _ = client.send(Server.lists.rename(setting.id, Edit.of(setting.name, name)))
    :set_retired(id, is_retired) => client.send(Server.lists.set_retired(id, is_retired))
    :delete_setting(setting) => client.send(Server.lists.delete(Seen.of(setting)))
    :add_group(kind, name, setting_ids) =>
      client.send(Server.groups.add(kind, GroupDetails { name, setting_ids }))
    :change_group(group, name, setting_ids) => {
      was = GroupDetails { name: group.name, setting_ids: group.setting_ids }
      _ = client.send(Server.groups.update(group.id, Edit.of(was, GroupDetails {
        name,
        setting_ids,
      })))
    }
    :delete_group(group) => client.send(Server.groups.delete(Seen.of(group)))
    :add_setup(setup) => client.send(Server.setups.add(setup))
    :remove_setup(setup) => client.send(Server.setups.remove(setup))
    :post(seen_on) => _ = client.send(Server.faults.post(seen_on, report(first_steps)))
    :reply(Said { number, setup, is_seen, note, followed, knows_of_edits, .. }) => {
      edit_id = if knows_of_edits { page_of(@clients[0], number).subject.edit_id } else { none }
      subject = Subject { number, report: report(followed), edit_id }
      _ = client.send(Server.replies.add(Seen.of(subject), setup, is_seen, note))
    }
    :withdraw(said) => client.send(Server.replies.withdraw(said.number, @reply_id(said)))
    :edit_steps(number, was, now) =>
      _ = client.send(Server.faults.update(number, Edit.of(report(was), report(now))))
    :close(number, revision, Verdict { outcome, note }) => {
      closing = Server.faults.close(Seen.of(Version { number, revision }), [], outcome, note)
      if client.send(closing) is :stopped(_) { fail calls.invalid("It was stopped.") }
    }
    :reopen(number, revision) =>
      client.send(Server.faults.reopen(Seen.of(Version { number, revision })))
    :set_disabled(other, is_disabled) =>
      client.send(Server.people.set_disabled(@ids[Int(other)], is_disabled))
    :correct_name(other, was, now) =>
      _ = client.send(Server.people.correct_name(@ids[Int(other)], Edit.of(was, now)))
    :ask(Errand { colleague, number, setup }) =>
      client.send(Server.asks.add(number, @ids[Int(colleague)], setup))
    :decline(Errand { colleague, number, setup }) => {
      waiting = @clients[Int(colleague)].send(Server.asks.mine())
      id = waiting.first_where(it => (it.number, it.setup) == (number, setup))?.id else "gone"
      client.send(Server.asks.decline(id))
    }
  }
}

fn Players.reply_id(self, said: Said) -> Text {
  author =
    @clients[0].send(Server.people.list()).first_where(it => it.id == @ids[Int(said.author)])?.name
  page_of(@clients[0], said.number).replies
      .first_where(it => author == it.author and it.trial.setup == said.setup)?.id
    else "gone"
}

// ## Comparing the screens

pub fn Players.check_screens(self, model: Model, person: Person) {
  reader = @clients[Int(person)]
  for number in 1..=model.faults.size {
    page = page_of(reader, number)
    check_explanations(page, model, person, number)
    check_who_is_asked(page, model, person, number)
    check_record(page, model, number)
  }

  check_board(reader, model, person)
  check_suggestions(reader, model, person)
  check_asks(reader, model, person)
  expect reader.send(Server.setups.mine()) == model.setups_of(person)
  expect reader.send(Server.lists.all()).groups == model.groups
  expect reader.send(Server.lists.coverage()).map(it => (it.setting, it.people, it.is_used))
    == model.settings.map(setting => {
      people = Person.all.count(
        owner => not model.disabled.has(owner)
          and model.setups_of(owner).any(it => has(it, setting.id))
      )
      (setting, people, model.uses(setting.id))
    })
}

fn check_explanations(page: FaultPage, model: Model, person: Person, number: Int) {
  (left, log) = (model.causes_left(number), model.replies_to(number))
  expect page.remaining.map(it => it.describe(page.lists)).sorted() == names(left)
  expect page.candidate_count == model.causes_fitting([]).size
  expect page.may_change == (person == :admin or person == model.faults[number - 1].poster)
  expect page.replies.map(
    it => (it.author, it.trial.setup, it.trial.is_seen, it.note, it.may_withdraw)
  ) == log.map(it => (model.name_of(it.author), it.setup, it.is_seen, it.note, it.author == person))
  for i, shown in page.replies {
    (before, after) = (model.causes_fitting(log[..i]), model.causes_fitting(log[..i + 1]))
    expect shown.ruled_out.map(it => it.describe(page.lists)).sorted()
      == names(before.filter(it => not after.has(it)))
    expect shown.is_before_edit == log[i].is_marked
    expect shown.left == after.size
    expect shown.would_restore == model.causes_fitting(log[..i] + log[i + 1..]).size - left.size
  }
}

fn check_record(page: FaultPage, model: Model, number: Int) {
  var shown = page.reopenings.flat_map(it => [entry_of(it.closure), (it.reopener, none)])
  if page.closure is some(closure) { shown.push(entry_of(closure)) }
  expect shown
    == model.faults[number - 1].record.map(((person, verdict)) => (model.name_of(person), verdict))
}

fn entry_of(closure: ShownClosure) -> (Text, Verdict?) {
  (closure.closer, Verdict { outcome: closure.outcome, note: closure.note })
}

fn counts(split: Split) -> (Int, Int) { (split.if_seen, split.if_unseen) }

fn check_who_is_asked(page: FaultPage, model: Model, person: Person, number: Int) {
  expect (page.closure is not none) == model.faults[number - 1].is_closed
  if page.closure is not none {
    expect page.own_setups.is_empty() and page.next_trials.is_empty()
    return
  }

  left = model.causes_left(number)
  expect page.own_setups.map(it => it.setup) == model.setups_of(person)
  for own in page.own_setups {
    said = model.replies_to(number).filter(it => it.author == person and it.setup == own.setup)
    expect own.was_seen == said.first()?.is_seen
    expect own.split.map(counts)
      == if least(left, own.setup) > 0 { some(parts(left, own.setup)) } else { none }
  }

  for next in page.next_trials {
    expect counts(next.split) == parts(left, next.split.setup)
    owners = model.owners(next.split.setup).sorted_by(it => model.name_of(it))
    expect next.owners.map(it => (it.name, it.asked_by, it.may_ask)) == owners.map(colleague => {
      errand = Errand { colleague, number, setup: next.split.setup }
      asker = model.asker_of(errand).map(it => model.name_of(it))
      (model.name_of(colleague), asker, asker is none and model.allows(person, :ask(errand)))
    })
  }

  // The spec doesn't say which of two equally telling setups is listed.
  helpful = Set.of(model.setups.map(it => it.1))
    .filter(it => least(left, it) > 0 and not model.owners(it).is_empty())
  if helpful.size > 0 {
    best = helpful.map(it => least(left, it)).sorted().reversed()
    expect page.next_trials.map(it => least(left, it.split.setup)) == best[..min(best.size, 4)]
    expect page.next_trials.all(it => helpful.has(it.split.setup))
  } else if model.setups_on_offer().any(it => least(left, it) > 0) {
    expect page.next_trials is [only] and model.setups_on_offer().has(only.split.setup)
  } else {
    expect page.next_trials.is_empty()
  }
}

fn progress_of(model: Model, number: Int) -> Progress {
  left = model.causes_left(number).size
  if left == 0 { return :none_fit }
  if not model.replies_to(number).any(it => it.is_seen) { return :not_seen }
  if left == 1 { :one_left } else { :narrowing }
}

fn check_board(reader: TestClient, model: Model, person: Person) {
  numbers = List.filled_by(model.faults.size, i => i + 1).reversed()
  (open, closed) = (
    numbers.filter(it => not model.faults[it - 1].is_closed),
    numbers.filter(it => model.faults[it - 1].is_closed),
  )
  check_rows(reader.send(Server.board.rows(false)), model, open)
  check_rows(reader.send(Server.board.rows(true)), model, closed)
  check_rows(
    reader.send(Server.board.mine()),
    model,
    open.filter(it => model.faults[it - 1].poster == person),
  )
}

fn check_rows(rows: [BoardRow], model: Model, numbers: [Int]) {
  expect rows.map(row => row.number) == numbers
  for row in rows {
    (fault, left) = (model.faults[row.number - 1], names(model.causes_left(row.number)))
    expect row.author == model.name_of(fault.poster)
      and (row.outcome is not none) == fault.is_closed
    expect (row.left, row.reply_count) == (left.size, model.replies_to(row.number).size)
    expect row.progress == progress_of(model, row.number)
    expect row.cause == if left is [only] { only } else { "" }
  }
}

fn check_suggestions(reader: TestClient, model: Model, person: Person) {
  (suggested, own) = (reader.send(Server.suggestions.mine()), model.setups_of(person))
  expect suggested.requests.map(it => (it.number, min(it.split.if_seen, it.split.if_unseen)))
    == model.suggestions(person)
  expect suggested.total == suggested.requests.size and suggested.has_setups == (own.size > 0)
  for it in suggested.requests {
    expect own.has(it.split.setup)
      and counts(it.split) == parts(model.causes_left(it.number), it.split.setup)
    expect it.author == model.name_of(model.faults[it.number - 1].poster)
  }
}

fn check_asks(reader: TestClient, model: Model, person: Person) {
  expect reader.send(Server.asks.mine()).map(it => (it.asker, it.number, it.setup))
    == model.asks
      .filter(((_, it)) => it.colleague == person and model.is_waiting(it))
      .map(((asker, it)) => (model.name_of(asker), it.number, it.setup))
}

// ## Choosing the steps

fn pick<T: Copy>(edit rng: random.Rng, choices: [T]) -> T? {
  if choices.is_empty() { none } else { choices[rng.below(choices.size)] }
}

// Any setting at all, so it may be retired or on the wrong list.
fn any_setup(edit rng: random.Rng, model: Model) -> Setup {
  ids = List.filled_by(3, i => {
    from = model.settings.filter(it => Int(it.kind) == i or rng.below(40) == 0)
    pick(edit rng, from)?.id else 0
  })

  Setup { browser: ids[0], device: ids[1], language: ids[2] }
}

// Usually two or three settings of this list, which may repeat.
fn any_members(edit rng: random.Rng, model: Model, kind: Kind) -> List<Int> {
  List.filled_by(2 + rng.below(2), _ => any_setup(edit rng, model).ids()[Int(kind)])
}

// Most steps make sense for whoever takes them, so that a day gets somewhere.
fn propose(edit rng: random.Rng, model: Model) -> (Person, Step)? {
  anyone = try pick(edit rng, Person.all)
  person = if rng.below(8) == 0 { try pick(edit rng, Person.all) } else { anyone }
  lead = if rng.below(8) == 0 { person } else { Person.admin }
  own = pick(edit rng, model.setups_of(anyone))
  name = try pick<Text>(edit rng, ["Edge", "EDGE", "Opera", "Tablet", "Safari", "everywhere"])
  setting = try pick(edit rng, model.settings)
  number = 1 + rng.below(max(model.faults.size, 1))
  match rng.below(51) {
    0 => (lead, :add_setting(try pick(edit rng, Kind.all), name))
    1 => (lead, :rename(setting, name))
    2 | 3 => (lead, :set_retired(setting.id, not setting.is_retired))
    4 => (lead, :delete_setting(setting))
    5..=10 => (person, :add_setup(any_setup(edit rng, model)))
    11 | 12 => (person, :remove_setup(try own))
    13 | 14 if model.faults.size < 4 => (person, :post(if rng.below(2) == 0 { own } else { none }))
    15..=17 => {
      said = try pick(edit rng, model.log)
      (if rng.below(4) == 0 { person } else { said.author }, :withdraw(said))
    }
    18 | 19 => {
      fault = try model.faults.get(number - 1)
      revision = fault.revision - Int(rng.below(8) == 0)
      verdict = Verdict { outcome: try pick(edit rng, Outcome.all), note: "Agreed with {name}" }
      (
        person,
        if fault.is_closed { :reopen(number, revision) } else { :close(number, revision, verdict) },
      )
    }
    20 => {
      other = pick(edit rng, model.disabled) else try pick(edit rng, [Person.ann, Person.bo])
      (lead, :set_disabled(other, not model.disabled.has(other)))
    }
    21 => {
      corrected = try pick<UserName>(edit rng, ["Anne", "ANNE", "ann", "Bo", "admin"])
      (lead, :correct_name(anyone, model.people[Int(anyone)], corrected))
    }
    22 => {
      steps = try pick<Steps>(edit rng, [first_steps, "Sign in twice.", "Sign out."])
      (person, :edit_steps(number, (try model.faults.get(number - 1)).steps, steps))
    }
    23 => (lead, :add_setting(try pick(edit rng, Kind.all), "Setting {model.last_id}"))
    24..=27 => {
      kind = try pick(edit rng, Kind.all)
      group_name = if rng.below(2) == 0 { name } else { "Group {model.last_id}" }
      (lead, :add_group(kind, group_name, any_members(edit rng, model, kind)))
    }
    28 | 29 => {
      group = try pick(edit rng, model.groups)
      group_name = if rng.below(2) == 0 { name } else { group.name }
      (lead, :change_group(group, group_name, any_members(edit rng, model, group.kind)))
    }
    30 if rng.below(2) == 0 => (lead, :delete_group(try pick(edit rng, model.groups)))
    31..=37 => {
      asker = if rng.below(2) == 0 { lead } else { (try model.faults.get(number - 1)).poster }
      (asker, :ask(Errand { colleague: person, number, setup: try own }))
    }
    38 | 39 => {
      // An ask's id is read from its colleague's page, so they have to be able to sign in.
      (_, errand) =
        try pick(edit rng, model.asks.filter(it => not model.disabled.has(it.1.colleague)))
      (if rng.below(3) == 0 { person } else { errand.colleague }, :decline(errand))
    }
    else => {
      // A reply agrees with some cause that's left, but one in eight is mistaken. Near the end it's
      // one in three, so that more faults are left with nothing that fits.
      (setup, left) = (try own, model.causes_left(number))
      cause: Cause = pick(edit rng, left) else []
      is_mistaken = rng.below(if left.size <= 3 { 3 } else { 8 }) == 0
      is_seen = (shows(cause, setup) or model.replies_to(number).is_empty()) != is_mistaken
      note = if rng.below(2) == 0 { "" } else { "A note about {name}" }
      followed = model.faults.get(number - 1)?.steps else first_steps
      knows_of_edits = model.faults.get(number - 1)?.is_edited == true and rng.below(4) > 0
      (
        person,
        :reply(Said { author: person, number, setup, is_seen, note, followed, knows_of_edits }),
      )
    }
  }
}

// Gives each step with whether it should be accepted, and the model after it.
fn plan_day(seed: u64) -> List<(Person, Step, Bool, Model)> {
  var rng = random.new(seed), model = Model {}, day = List<(Person, Step, Bool, Model)>()
  for _ in 0..180 {
    (person, step) = propose(edit rng, model) else continue
    is_accepted = model.take_step(person, step)
    day.push((person, step, is_accepted, model))
  }

  day
}

test "whatever anyone does, every screen agrees with the model" (seed: u64) with scenarios {
  set_time_limit(5m)
  play(() => {
    var players = new_players()
    for i, (person, step, is_accepted, model) in plan_day(seed) {
      expect players.accepts(person, step) == is_accepted
      if is_accepted and step is :set_disabled(other, false) {
        players.clients[Int(other)] = signed_in(other.name)
      }

      if i == 60 {
        kill()
        start([])
      }

      readers = Person.all.filter(it => not model.disabled.has(it))
      players.check_screens(model, readers[i % readers.size])
    }
  })
}

// The test above would pass if its days were too dull to get anywhere.
test "a few days have every kind of step, accepted and refused, and every kind of progress" {
  steps = List.filled_by(24, seed => plan_day(u64(seed))).flat_map(day => day)
  outcomes = Set.of(steps.map(((_, step, is_accepted, _)) => (step.name, is_accepted)))
  expect outcomes.size == 2 * 19
  reached = steps.flat_map(
    ((_, _, _, model)) => List.filled_by(model.faults.size, i => progress_of(model, i + 1))
  )
  expect Progress.all.all(it => reached.has(it))

  // Some ask is hidden though its colleague hasn't replied, and some withdrawal brings one back.
  expect steps.any(((_, _, _, model)) => model.asks.any(((_, it)) => {
    not model.is_waiting(it) and model.replies_to(it.number).all(said => said.setup != it.setup)
  }))

  waiting = steps.map(((_, _, _, model)) => model.asks.count(it => model.is_waiting(it.1)))
  expect List
    .filled_by(steps.size - 1, i => steps[i + 1].1 is :withdraw(_) and waiting[i + 1] > waiting[i])
    .has(true)

  // Some fault that has been seen still has an explanation of two groups.
  expect steps.any(((_, _, _, model)) => model.log.any(said => {
    said.is_seen
      and model.causes_left(said.number).any(it => it.count(term => term.ids.size > 1) == 2)
  }))
}
