// No explanation has three parts, so the last one that remains may leave out a part that matters.
import ./explanations { Explanation, Part, Trial, only_seen_on }
import ./settings { Lists, Setup }

pub data Triple { browser: Part, device: Part, language: Part }

pub fn Triple.describe(self, lists: Lists) -> Text {
  [@browser, @device, @language].map(part => part.describe(lists)).join(", ")
}

// The three parts that a fault may need, if the page should warn of that.
pub fn may_need(lists: Lists, left: [Explanation], trials: [Trial]) -> Triple? {
  // Two parts are never given as the answer with no warning, if a third could be needed too.
  claim if lists.groups.all_distinct(it => it.id) {
    every cause: Triple {
      if adds_a_part(left, cause) and is_only_seen_on(lists, trials, cause) { result is not none }
    }
  }

  // A warning names those two parts and a third, and it's true.
  claim if result is some(named) {
    adds_a_part(left, named)
      and if (every it in trials { left[0].agrees_with(lists, it) }) {
        is_only_seen_on(lists, trials, named)
      }
  }

  if left.size != 1 { return none }
  setup = try only_seen_on(trials)
  Triple {
    browser: :setting(setup.browser),
    device: :setting(setup.device),
    language: :setting(setup.language),
  }
}

// One explanation remains, and it's two of these three parts.
spec fn adds_a_part(left: [Explanation], triple: Triple) -> Bool {
  Triple { browser, device, language } = triple
  left is [only]
    and (only == Explanation { browser, device }
      or only == Explanation { browser, language }
      or only == Explanation { device, language })
}

// The fault has been seen, and only on setups that have all three parts.
spec fn is_only_seen_on(lists: Lists, trials: [Trial], triple: Triple) -> Bool {
  (any it in trials { it.is_seen }) and every it in trials {
    if it.is_seen { has_all(lists, it.setup, triple) }
  }
}

spec fn has_all(lists: Lists, setup: Setup, triple: Triple) -> Bool {
  triple.browser.covers(lists, setup.browser)
    and triple.device.covers(lists, setup.device)
    and triple.language.covers(lists, setup.language)
}
