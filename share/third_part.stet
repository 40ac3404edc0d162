// No explanation has three parts, so the last one that remains may leave out a part that matters.
import ./explanations { Explanation, Part, Trial }
import ./settings { Lists, SettingId, Setup }

pub data Triple { browser: Part, device: Part, language: Part }

pub fn Triple.describe(self, lists: Lists) -> Text {
  [@browser, @device, @language].map(part => part.describe(lists)).join(", ")
}

// The three parts that a fault may need, if the page should warn of that.
pub fn may_need(lists: Lists, left: [Explanation], trials: [Trial]) -> Triple? {
  // Two parts are never given as the answer with no warning, if a third could be needed too.
  claim if lists.groups.all_distinct(it => it.id) {
    every cause: Triple {
      if adds_a_part(left, cause) and is_only_seen_on(lists, trials, cause) { result is not none }
    }
  }

  // A warning names those two parts and a third, and it's true.
  claim if result is some(named) {
    adds_a_part(left, named)
      and if (every it in trials { left[0].agrees_with(lists, it) }) {
        is_only_seen_on(lists, trials, named)
      }
  }

  [only] = left else return none
  seen_on = trials.filter(it => it.is_seen).map(it => it.setup)
  match (only.browser, only.device, only.language) {
    (none, some(device), some(language)) => Triple {
      browser: try narrowest(lists, seen_on.map(it => it.browser)),
      device,
      language,
    }
    (some(browser), none, some(language)) => Triple {
      browser,
      device: try narrowest(lists, seen_on.map(it => it.device)),
      language,
    }
    (some(browser), some(device), none) => Triple {
      browser,
      device,
      language: try narrowest(lists, seen_on.map(it => it.language)),
    }
    else => none
  }
}

// The setting that these all are, or else the smallest group that has them all. If groups tie, it's
// the oldest, which comes first.
fn narrowest(lists: Lists, ids: [SettingId]) -> Part? {
  first = try ids.first()
  if ids.all(id => id == first) { return :setting(first) }
  sharing = lists.groups.filter(group => ids.all(id => group.setting_ids.has(id)))
  :group((try sharing.min_by(group => group.setting_ids.size)).id)
}

// One explanation remains, and it's two of these three parts.
spec fn adds_a_part(left: [Explanation], triple: Triple) -> Bool {
  Triple { browser, device, language } = triple
  left is [only]
    and (only == Explanation { browser, device }
      or only == Explanation { browser, language }
      or only == Explanation { device, language })
}

// The fault has been seen, and only on setups that have all three parts.
spec fn is_only_seen_on(lists: Lists, trials: [Trial], triple: Triple) -> Bool {
  (any it in trials { it.is_seen }) and every it in trials {
    if it.is_seen { has_all(lists, it.setup, triple) }
  }
}

spec fn has_all(lists: Lists, setup: Setup, triple: Triple) -> Bool {
  triple.browser.covers(lists, setup.browser)
    and triple.device.covers(lists, setup.device)
    and triple.language.covers(lists, setup.language)
}
