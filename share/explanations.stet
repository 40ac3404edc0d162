// Which explanations of a fault fit what people have seen.
import ./settings { GroupId, Kind, Lists, SettingId, Setup }

// What an explanation says about one list. A group means any one of its settings.
pub type Part = setting(SettingId) | group(GroupId)

pub inline fn Part.covers(self, lists: Lists, id: SettingId) -> Bool {
  match self {
    :setting(own_id) => own_id == id
    :group(group_id) => lists.is_in_group(id, group_id)
  }
}

pub fn Part.describe(self, lists: Lists) -> Text {
  match self {
    :setting(id) => lists.describe([id])
    :group(id) => lists.find_group(id)?.name else ""
  }
}

// One list's settings, and then its groups.
pub fn parts_of(lists: Lists, kind: Kind) -> List<Part> {
  lists.of_kind(kind).map(it => Part.setting(it.id))
    + lists.groups_of(kind).map(it => Part.group(it.id))
}

// Says that a fault shows on every setup that its parts cover, and on no other. The one that has no
// parts is Everywhere.
pub data Explanation { browser: Part? = none, device: Part? = none, language: Part? = none }
  where names_at_most_two(browser, device, language)

fn names_at_most_two(browser: Part?, device: Part?, language: Part?) -> Bool {
  // "Every explanation" in a claim means every one that this allows, so it needs a claim of its
  // own.
  claim result == ([browser, device, language].count(it => it is not none) <= 2)

  browser is none or device is none or language is none
}

pub const everywhere = Explanation {}
pub const everywhere_name = "Everywhere"

// What one reply says.
pub data Trial { setup: Setup, is_seen: Bool }

pub fn Explanation.parts(self) -> List<Part> {
  [@browser, @device, @language].filter_map(part => part)
}

pub fn Explanation.describe(self, lists: Lists) -> Text {
  if self == everywhere { return everywhere_name }
  @parts().map(part => part.describe(lists)).join(" + ")
}

// Whether the fault would show on this setup, if this explanation were right. A tester's page can
// call this millions of times, and is twice as fast with it and its helpers inlined.
pub inline fn Explanation.predicts(self, lists: Lists, setup: Setup) -> Bool {
  allows(lists, @browser, setup.browser)
    and allows(lists, @device, setup.device)
    and allows(lists, @language, setup.language)
}

pub inline fn allows(lists: Lists, choice: Part?, id: SettingId) -> Bool {
  part = choice else return true
  part.covers(lists, id)
}

pub fn Explanation.agrees_with(self, lists: Lists, trial: Trial) -> Bool {
  @predicts(lists, trial.setup) == trial.is_seen
}

spec fn is_blank_or_listed(lists: Lists, kind: Kind, choice: Part?) -> Bool {
  choice is none
    or (any it in lists.settings { it.kind == kind and choice == some(Part.setting(it.id)) })
    or any it in lists.groups { it.kind == kind and choice == some(Part.group(it.id)) }
}

spec fn has_distinct_ids(lists: Lists) -> Bool {
  lists.settings.all_distinct(it => it.id) and lists.groups.all_distinct(it => it.id)
}

pub spec fn Explanation.is_from(self, lists: Lists) -> Bool {
  is_blank_or_listed(lists, :browser, @browser)
    and is_blank_or_listed(lists, :device, @device)
    and is_blank_or_listed(lists, :language, @language)
}

// Every explanation that can be made from the lists, with the shortest first.
pub fn candidates(lists: Lists) -> List<Explanation> {
  claim every explanation: Explanation { result.has(explanation) == explanation.is_from(lists) }
  claim every i in 1..result.size { result[i - 1].parts().size <= result[i].parts().size }
  claim if has_distinct_ids(lists) { result.all_distinct(it => it) }

  var found = combine(choices(lists, :browser), choices(lists, :device), choices(lists, :language))
  found.sort_by(explanation => explanation.parts().size)
  found
}

fn combine(browsers: [Part?], devices: [Part?], languages: [Part?]) -> List<Explanation> {
  claim every it: Explanation {
    result.has(it)
      == (browsers.has(it.browser) and devices.has(it.device) and languages.has(it.language))
  }

  claim if browsers.all_distinct(it => it)
      and devices.all_distinct(it => it)
      and languages.all_distinct(it => it) {
    result.all_distinct(it => it)
  }

  browsers.flat_map(browser => with_browser(browser, devices, languages))
}

fn with_browser(browser: Part?, devices: [Part?], languages: [Part?]) -> List<Explanation> {
  claim every it: Explanation {
    result.has(it)
      == (it.browser == browser and devices.has(it.device) and languages.has(it.language))
  }

  claim if devices.all_distinct(it => it) and languages.all_distinct(it => it) {
    result.all_distinct(it => it)
  }

  devices.flat_map(device => complete(browser, device, languages))
}

fn complete(browser: Part?, device: Part?, languages: [Part?]) -> List<Explanation> {
  claim every it: Explanation {
    result.has(it) == (it.browser == browser and it.device == device and languages.has(it.language))
  }

  claim if languages.all_distinct(it => it) { result.all_distinct(it => it) }

  var found = List<Explanation>()
  for language in languages {
    if names_at_most_two(browser, device, language) {
      found.push(Explanation { browser, device, language })
    }
  }

  found
}

// What an explanation can say about one kind of setting. None means that it doesn't matter.
fn choices(lists: Lists, kind: Kind) -> List<Part?> {
  claim every choice: Part? {
    result.has(choice) == is_blank_or_listed(lists, kind, choice)
  }

  claim if has_distinct_ids(lists) { result.all_distinct(it => it) }

  var found = parts_of(lists, kind).map(part => some(part))
  found.push(none)
  found
}

// Keeps just the explanations that agree with every trial.
pub fn remaining(lists: Lists, among: [Explanation], trials: [Trial]) -> List<Explanation> {
  claim every explanation: Explanation {
    result.has(explanation)
      == (among.has(explanation)
        and every trial in trials { explanation.predicts(lists, trial.setup) == trial.is_seen })
  }

  claim if among.all_distinct(it => it) { result.all_distinct(it => it) }

  among.filter(explanation => trials.all(trial => explanation.agrees_with(lists, trial)))
}

// Two people who disagree about one setup never leave an explanation that one of them has
// disproved.
pub proof fn a_contradiction_leaves_none(
  lists: Lists,
  among: [Explanation],
  trials: [Trial],
  setup: Setup,
) {
  require trials.has(Trial { setup, is_seen: true }) and trials.has(Trial { setup, is_seen: false })
  claim remaining(lists, among, trials).is_empty()
}

// The explanations that the trial at `position` rules out, and no other trial does.
pub fn ruled_out_alone(
  lists: Lists,
  among: [Explanation],
  trials: [Trial],
  position: Int,
) -> List<Explanation> {
  require 0 <= position < trials.size
  claim every explanation: Explanation {
    result.has(explanation)
      == (among.has(explanation) and every i in 0..trials.size {
        explanation.agrees_with(lists, trials[i]) == (i != position)
      })
  }

  claim if among.all_distinct(it => it) { result.all_distinct(it => it) }

  against = among.filter(explanation => not explanation.agrees_with(lists, trials[position]))
  remaining(lists, remaining(lists, against, trials[..position]), trials[position + 1..])
}

// Withdrawing a reply brings back what it alone had ruled out, and changes nothing else.
pub proof fn withdrawing_restores(
  lists: Lists,
  among: [Explanation],
  trials: [Trial],
  position: Int,
  rest: [Trial],
  explanation: Explanation,
) {
  require 0 <= position < trials.size and rest == trials[..position] + trials[position + 1..]
  claim remaining(lists, among, rest).has(explanation)
    == (remaining(lists, among, trials).has(explanation)
      or ruled_out_alone(lists, among, trials, position).has(explanation))
}
