// A slow, plain version of the whole board, written from SPEC.md and NOTES.md. It uses a few of the
// app's records, and none of its functions. days.tests compares the server with it.
import ../share/explanations { sample_lists }
import ../share/settings { Group, Kind, Setting, Setup }
import ./state { Outcome, Steps, UserName }

// The admin is the only one who counts as a lead.
pub type Person = admin | ann | bo

// A step names its fault by number, and its setting or group by id.
pub type Step =
  | add_setting(Kind, Text)
  | rename(Setting, Text)
  | set_retired(Int, Bool)
  | delete_setting(Setting)
  | add_group(Kind, Text, List<Int>)
  | change_group(Group, Text, List<Int>)
  | delete_group(Group)
  | add_setup(Setup)
  | remove_setup(Setup)
  | post(Setup?)
  | reply(Said)
  | withdraw(Said)
  | edit_steps(number: Int, was: Steps, now: Steps)
  | close(number: Int, revision: Int, verdict: Verdict)
  | reopen(number: Int, revision: Int)
  | set_disabled(Person, Bool)
  | correct_name(person: Person, was: UserName, now: UserName)
  | ask(Errand)
  | decline(Errand)

pub const first_steps: Steps = "Sign in."

pub data Said {
  author: Person,
  number: Int,
  setup: Setup,
  is_seen: Bool,
  note: Text = "",
  followed: Steps = first_steps,
  knows_of_edits: Bool = false,
  is_marked: Bool = false,  // as having come before the last edit
}

// What someone is asked to do.
pub data Errand { colleague: Person, number: Int, setup: Setup }

pub data Verdict { outcome: Outcome, note: Text = "" }

pub data Posted {
  poster: Person,
  steps: Steps = first_steps,
  is_edited: Bool = false,
  is_closed: Bool = false,
  revision: Int = 1,
  record: List<(Person, Verdict?)> = [],  // A reopening has no verdict.
}

// A setting or a group, with the settings that it stands for.
pub data Term { kind: Kind, name: Text, ids: List<Int> }

// Up to two terms. With none, the fault shows everywhere.
pub type Cause = List<Term>

pub data Model {
  settings: List<Setting> = sample_lists.settings,
  groups: List<Group> = [],
  last_id: Int = 7,
  setups: List<(Person, Setup)> = [],
  faults: List<Posted> = [],  // Fault 1 is first.
  log: List<Said> = [],
  asks: List<(Person, Errand)> = [],  // Each has its asker, and the oldest is first.
  disabled: List<Person> = [],
  people: List<UserName> = ["Admin", "ann", "bo"],  // Their names, in the order of `Person`.
}

pub fn Model.name_of(self, person: Person) -> Text { @people[Int(person)] }

// ## Taking a step

// Returns false, and changes nothing, if the step should be refused.
pub fn Model.take_step(edit self, person: Person, step: Step) -> Bool {
  if @disabled.has(person) or not @allows(person, step) { return false }
  var next = copy self
  next.apply(person, step)
  if not next.has_sound_groups() { return false }
  self = next
  true
}

fn Model.apply(edit self, person: Person, step: Step) {
  match step {
    :add_setting(kind, name) => {
      @last_id += 1
      @settings.push(Setting { id: @last_id, kind, name })
    }
    :rename(setting, name) => for edit it in @settings {
      if it.id == setting.id { it.name = name }
    }
    :set_retired(id, is_retired) => for edit it in @settings {
      if it.id == id { it.is_retired = is_retired }
    }
    :delete_setting(setting) => @settings.retain(it => it.id != setting.id)
    :add_group(kind, name, ids) => {
      @last_id += 1
      @groups.push(Group { id: @last_id, kind, name, setting_ids: tidied(ids) })
    }
    :change_group(group, name, ids) => for edit it in @groups {
      if it.id == group.id { it = Group { ..group, name, setting_ids: tidied(ids) } }
    }
    :delete_group(group) => @groups.retain(it => it.id != group.id)
    :add_setup(setup) => @setups.push((person, setup))
    :remove_setup(setup) => {
      @setups.retain(it => it != (person, setup))
      @asks.retain(((_, it)) => (it.colleague, it.setup) != (person, setup))
    }
    :post(seen_on) => {
      @faults.push(Posted { poster: person })
      if seen_on is some(setup) {
        @log.push(Said { author: person, number: @faults.size, setup, is_seen: true })
      }
    }
    :reply(said) => @log.push(Said { ..said, author: person })
    :withdraw(said) => @log.retain(it => not it.is_same_attempt(said))
    :edit_steps(number, was, steps) => if steps != was {
      @faults[number - 1].steps = steps
      @faults[number - 1].is_edited = true
      @faults[number - 1].revision += 1
      for edit it in @log {
        if it.number == number { it.is_marked = true }
      }
    }
    :close(number, _, verdict) => {
      @faults[number - 1].add_entry(person, verdict)
      @asks.retain(((_, it)) => it.number != number)
    }
    :reopen(number, _) => @faults[number - 1].add_entry(person, none)
    :set_disabled(other, is_disabled) => {
      @disabled.retain(it => it != other)
      if is_disabled { @disabled.push(other) }
    }
    :correct_name(other, _, name) => @people[Int(other)] = name
    :ask(errand) => if @asker_of(errand) is none { @asks.push((person, errand)) }
    :decline(errand) => if @is_waiting(errand) { @asks.retain(it => it.1 != errand) }
  }
}

fn Posted.add_entry(edit self, person: Person, verdict: Verdict?) {
  @is_closed = verdict is not none
  @revision += 1
  @record.push((person, verdict))
}

pub fn Model.allows(self, person: Person, step: Step) -> Bool {
  is_lead = person == :admin
  match step {
    :add_setting(kind, name) => is_lead and not @has_name(kind, name, except: 0)
    :rename(setting, name) => is_lead
      and @setting(setting.id) is not none
      and not @has_name(setting.kind, name, except: setting.id)
    :set_retired(id, _) => is_lead and @setting(id) is not none
    :delete_setting(seen) =>
      is_lead and (@setting(seen.id) is none or (@setting(seen.id) == seen and not @uses(seen.id)))
    :add_group(kind, name, _) => is_lead and not @has_name(kind, name, except: 0)
    :change_group(seen, name, _) =>
      is_lead and @groups.has(seen) and not @has_name(seen.kind, name, except: seen.id)
    :delete_group(seen) => is_lead and @groups.all(it => it.id != seen.id or it == seen)
    :add_setup(setup) => @setups_on_offer().has(setup)
      and not @setups.has((person, setup))
      and @setups_of(person).size < 8
    :remove_setup(_) | :post(none) => true
    :post(some(setup)) => @setups.has((person, setup))
    :reply(said) => @faults.get(said.number - 1)?.is_closed == false
      and @faults[said.number - 1].steps == said.followed
      and (said.knows_of_edits or not @faults[said.number - 1].is_edited)
      and @setups.has((person, said.setup))
      and not @log.any(it => it.is_same_attempt(Said { ..said, author: person }))
    :withdraw(said) => said.author == person or not @log.any(it => it.is_same_attempt(said))
    :edit_steps(number, _, _) =>
      @faults.get(number - 1) is some(fault) and (is_lead or fault.poster == person)
    :close(number, revision, _) | :reopen(number, revision) => @faults.get(number - 1)
        is some(fault)
      and (is_lead or fault.poster == person)
      and fault.revision == revision
      and fault.is_closed == (step is :reopen(_, _))
      and not @denies_a_sighting(step)
    :set_disabled(other, _) => is_lead and other != person
    :correct_name(other, _, name) => is_lead
      and Person.all.all(it => it == other or @name_of(it).lower_ascii() != name.lower_ascii())
    :ask(Errand { colleague, number, setup }) => @faults.get(number - 1) is some(fault)
      and (is_lead or fault.poster == person)
      and not fault.is_closed
      and colleague != person
      and @owners(setup).has(colleague)
      and least(@causes_left(number), setup) > 0
    :decline(errand) => errand.colleague == person or not @is_waiting(errand)
  }
}

// Whoever closes a fault here opened their dialog before it had any replies.
fn Model.denies_a_sighting(self, step: Step) -> Bool {
  step is :close(number, _, verdict)
    and verdict.outcome == :not_reproduced
    and @replies_to(number).any(it => it.is_seen)
}

pub fn Said.is_same_attempt(self, other: Said) -> Bool {
  (@author, @number, @setup) == (other.author, other.number, other.setup)
}

// ## Lists and setups

fn Model.setting(self, id: Int) -> Setting? { @settings.first_where(it => it.id == id) }

// Everywhere is taken on every list, and the sample has nothing that's already called that.
fn Model.has_name(self, kind: Kind, name: Str, except: Int) -> Bool {
  named =
    @settings.map(it => (it.id, it.kind, it.name)) + @groups.map(it => (it.id, it.kind, it.name))
  name.lower_ascii() == "everywhere"
    or named.any(it => it.0 != except and it.1 == kind and it.2.lower_ascii() == name.lower_ascii())
}

fn tidied(ids: [Int]) -> List<Int> { Set.of(ids).map(id => id).sorted() }

// Any step that would make this false is refused.
fn Model.has_sound_groups(self) -> Bool {
  @groups.all(group => {
    listed = @settings.filter(it => it.kind == group.kind).map(it => it.id)
    2 <= group.setting_ids.size < listed.size
      and group.setting_ids.all(id => listed.has(id))
      and @groups.count(it => it.setting_ids == group.setting_ids) == 1
      and @groups.count(it => it.kind == group.kind) <= 10
  })
}

pub fn has(setup: Setup, id: Int) -> Bool { [setup.browser, setup.device, setup.language].has(id) }

pub fn Model.uses(self, id: Int) -> Bool {
  @setups.any(((_, setup)) => has(setup, id)) or @log.any(said => has(said.setup, id))
}

pub fn Model.setups_of(self, person: Person) -> List<Setup> {
  @setups.filter(it => it.0 == person).map(it => it.1).sorted()
}

// Leaves out those who have been disabled.
pub fn Model.owners(self, setup: Setup) -> List<Person> {
  Person.all.filter(person => @setups.has((person, setup)) and not @disabled.has(person))
}

pub fn Model.setups_on_offer(self) -> List<Setup> {
  ids = Kind.all.map(
    kind => @settings.filter(it => it.kind == kind and not it.is_retired).map(it => it.id)
  )
  ids[0].flat_map(browser => ids[1].flat_map(device => ids[2].map(language => Setup {
    browser,
    device,
    language,
  })))
}

// ## Explanations

pub fn Model.replies_to(self, number: Int) -> List<Said> {
  @log.filter(said => said.number == number)
}

pub fn shows(cause: Cause, setup: Setup) -> Bool {
  cause.all(term => term.ids.any(id => has(setup, id)))
}

pub fn Model.causes_fitting(self, replies: [Said]) -> List<Cause> {
  var causes: List<Cause> = [[]]
  terms = @settings.map(it => Term { kind: it.kind, name: it.name, ids: [it.id] })
    + @groups.map(it => Term { kind: it.kind, name: it.name, ids: it.setting_ids })
  for first in terms {
    causes.push([first])
    for second in terms {
      if Int(first.kind) < Int(second.kind) { causes.push([first, second]) }
    }
  }

  causes.filter(cause => replies.all(said => shows(cause, said.setup) == said.is_seen))
}

pub fn Model.causes_left(self, number: Int) -> List<Cause> { @causes_fitting(@replies_to(number)) }

// Gives names such as "Safari + French", sorted.
pub fn names(causes: [Cause]) -> List<Text> { causes.map(name_of_cause).sorted() }

fn name_of_cause(cause: Cause) -> Text {
  if cause.is_empty() { return "Everywhere" }
  cause.map(term => term.name).join(" + ")
}

// How many causes say that the fault shows on this setup, and how many say that it doesn't.
pub fn parts(causes: [Cause], setup: Setup) -> (Int, Int) {
  (causes.count(cause => shows(cause, setup)), causes.count(cause => not shows(cause, setup)))
}

pub fn least(causes: [Cause], setup: Setup) -> Int {
  (if_seen, if_unseen) = parts(causes, setup)
  min(if_seen, if_unseen)
}

// The faults that are suggested to this person, in order, each with how many causes their best
// setup is sure to rule out.
pub fn Model.suggestions(self, person: Person) -> List<(Int, Int)> {
  var found = List<(Int, Int)>()
  for i, fault in @faults {
    best = @setups_of(person).map(setup => least(@causes_left(i + 1), setup)).max() else 0
    if best > 0 and not fault.is_closed { found.push((i + 1, best)) }
  }

  found.sorted_by(
    ((number, best)) => (-1_000_000_000 * best / @causes_left(number).size, -best, number)
  )
}

// ## Asks

pub fn Model.asker_of(self, errand: Errand) -> Person? {
  @asks.first_where(it => it.1 == errand)?.0
}

// Whether it's on their page, which is the only place where it can be declined.
pub fn Model.is_waiting(self, errand: Errand) -> Bool {
  Errand { colleague, number, setup } = errand
  @asker_of(errand) is not none
    and not @replies_to(number).any(it => it.author == colleague and it.setup == setup)
    and least(@causes_left(number), setup) > 0
}
