// Which explanations of a fault fit what people have seen.
import ./settings { Kind, Lists, SettingId, Setup }

// Says that a fault shows on every setup that has these settings, and on no other. The one that
// names none is Everywhere.
pub data Explanation {
  browser: SettingId? = none,
  device: SettingId? = none,
  language: SettingId? = none,
} where names_at_most_two(browser, device, language)

fn names_at_most_two(browser: SettingId?, device: SettingId?, language: SettingId?) -> Bool {
  // "Every explanation" in a claim means every one that this allows, so it needs a claim of its
  // own.
  claim result == ([browser, device, language].count(it => it is not none) <= 2)

  browser is none or device is none or language is none
}

pub const everywhere = Explanation {}

// What one reply says.
pub data Trial { setup: Setup, is_seen: Bool }

pub fn Explanation.ids(self) -> List<SettingId> {
  [@browser, @device, @language].filter_map(id => id)
}

pub fn Explanation.describe(self, lists: Lists) -> Text {
  if self == everywhere { "Everywhere" } else { lists.describe(@ids(), " + ") }
}

// Whether the fault would show on this setup, if this explanation were right.
pub fn Explanation.predicts(self, setup: Setup) -> Bool {
  // The claims below and the code both call this, so only this one would notice a slip in it.
  claim result
    == ((@browser is none or @browser == some(setup.browser))
      and (@device is none or @device == some(setup.device))
      and (@language is none or @language == some(setup.language)))

  setup == Setup {
    browser: @browser else setup.browser,
    device: @device else setup.device,
    language: @language else setup.language,
  }
}

pub fn Explanation.agrees_with(self, trial: Trial) -> Bool {
  @predicts(trial.setup) == trial.is_seen
}

spec fn is_blank_or_listed(lists: Lists, kind: Kind, choice: SettingId?) -> Bool {
  choice is none
    or any setting in lists.settings { setting.kind == kind and choice == some(setting.id) }
}

pub spec fn Explanation.is_from(self, lists: Lists) -> Bool {
  is_blank_or_listed(lists, :browser, @browser)
    and is_blank_or_listed(lists, :device, @device)
    and is_blank_or_listed(lists, :language, @language)
}

// Every explanation that can be made from the lists, with the shortest first.
pub fn candidates(lists: Lists) -> List<Explanation> {
  claim every explanation: Explanation { result.has(explanation) == explanation.is_from(lists) }
  claim if lists.settings.all_distinct(it => it.id) { result.all_distinct(it => it) }

  var found = combine(choices(lists, :browser), choices(lists, :device), choices(lists, :language))
  found.sort_by(explanation => explanation.ids().size)
  found
}

fn combine(
  browsers: [SettingId?],
  devices: [SettingId?],
  languages: [SettingId?],
) -> List<Explanation> {
  claim every it: Explanation {
    result.has(it)
      == (browsers.has(it.browser) and devices.has(it.device) and languages.has(it.language))
  }

  claim if browsers.all_distinct(it => it)
      and devices.all_distinct(it => it)
      and languages.all_distinct(it => it) {
    result.all_distinct(it => it)
  }

  browsers.flat_map(browser => with_browser(browser, devices, languages))
}

fn with_browser(
  browser: SettingId?,
  devices: [SettingId?],
  languages: [SettingId?],
) -> List<Explanation> {
  claim every it: Explanation {
    result.has(it)
      == (it.browser == browser and devices.has(it.device) and languages.has(it.language))
  }

  claim if devices.all_distinct(it => it) and languages.all_distinct(it => it) {
    result.all_distinct(it => it)
  }

  devices.flat_map(device => complete(browser, device, languages))
}

fn complete(browser: SettingId?, device: SettingId?, languages: [SettingId?]) -> List<Explanation> {
  claim every it: Explanation {
    result.has(it) == (it.browser == browser and it.device == device and languages.has(it.language))
  }

  claim if languages.all_distinct(it => it) { result.all_distinct(it => it) }

  var found = List<Explanation>()
  for language in languages {
    if names_at_most_two(browser, device, language) {
      found.push(Explanation { browser, device, language })
    }
  }

  found
}

// What an explanation can say about one kind of setting. None means that it doesn't matter.
fn choices(lists: Lists, kind: Kind) -> List<SettingId?> {
  claim every choice: SettingId? {
    result.has(choice) == is_blank_or_listed(lists, kind, choice)
  }

  claim if lists.settings.all_distinct(it => it.id) { result.all_distinct(it => it) }

  var found = lists.of_kind(kind).map(setting => some(setting.id))
  found.push(none)
  found
}

// Keeps just the explanations that agree with every trial.
pub fn remaining(among: [Explanation], trials: [Trial]) -> List<Explanation> {
  claim every explanation: Explanation {
    result.has(explanation)
      == (among.has(explanation)
        and every trial in trials { explanation.predicts(trial.setup) == trial.is_seen })
  }

  claim if among.all_distinct(it => it) { result.all_distinct(it => it) }

  among.filter(explanation => trials.all(trial => explanation.agrees_with(trial)))
}

// Two people who disagree about one setup never leave an explanation that one of them has
// disproved.
pub proof fn a_contradiction_leaves_none(among: [Explanation], trials: [Trial], setup: Setup) {
  require trials.has(Trial { setup, is_seen: true }) and trials.has(Trial { setup, is_seen: false })
  claim remaining(among, trials).is_empty()
}

// The explanations that the trial at `position` rules out, and no other trial does.
pub fn ruled_out_alone(among: [Explanation], trials: [Trial], position: Int) -> List<Explanation> {
  require 0 <= position < trials.size
  claim every explanation: Explanation {
    result.has(explanation)
      == (among.has(explanation)
        and every i in 0..trials.size { explanation.agrees_with(trials[i]) == (i != position) })
  }

  claim if among.all_distinct(it => it) { result.all_distinct(it => it) }

  against = among.filter(explanation => not explanation.agrees_with(trials[position]))
  remaining(remaining(against, trials[..position]), trials[position + 1..])
}

// Withdrawing a reply brings back what it alone had ruled out, and changes nothing else.
pub proof fn withdrawing_restores(
  among: [Explanation],
  trials: [Trial],
  position: Int,
  rest: [Trial],
  explanation: Explanation,
) {
  require 0 <= position < trials.size and rest == trials[..position] + trials[position + 1..]
  claim remaining(among, rest).has(explanation)
    == (remaining(among, trials).has(explanation)
      or ruled_out_alone(among, trials, position).has(explanation))
}
