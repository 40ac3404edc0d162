// Which setups are worth trying. A setup is worth as much as it divides the remaining explanations,
// since whichever way the answer goes, one of the two parts is ruled out.
import ./explanations { Explanation, Trial }
import ./settings { Lists, Setup }

// How many explanations would be left by each answer. Nobody is asked to try a setup except by way
// of one of these, and one that doesn't divide can't be made.
pub data Split { setup: Setup, if_seen: Size, if_unseen: Size } where if_seen > 0 and if_unseen > 0

pub fn Split.total(self) -> Int { @if_seen + @if_unseen }

// How many are ruled out, at the least.
pub fn Split.smaller_part(self) -> Int { min(@if_seen, @if_unseen) }

pub spec fn divides(lists: Lists, left: [Explanation], setup: Setup) -> Bool {
  (any it in left { it.predicts(lists, setup) })
    and any it in left { not it.predicts(lists, setup) }
}

// The split's counts are those of these explanations.
pub spec fn is_split_of(lists: Lists, left: [Explanation], counted: Split) -> Bool {
  counted.if_seen == left.count(it => it.predicts(lists, counted.setup))
    and counted.if_unseen == left.count(it => not it.predicts(lists, counted.setup))
}

// How many explanations a reply on this setup is sure to rule out, whatever it says.
pub spec fn least_ruled_out(lists: Lists, left: [Explanation], setup: Setup) -> Int {
  min(left.count(it => it.predicts(lists, setup)), left.count(it => not it.predicts(lists, setup)))
}

// Returns none if the explanations all agree about this setup.
pub fn split(lists: Lists, left: [Explanation], setup: Setup) -> Split? {
  claim (result is not none) == divides(lists, left, setup)
  claim if result is some(found) { found.setup == setup and is_split_of(lists, left, found) }

  if_seen = left.count(it => it.predicts(lists, setup))
  if_unseen = left.size - if_seen
  if if_seen == 0 or if_unseen == 0 { return none }
  Split { setup, if_seen, if_unseen }
}

// The most even split that any of these setups gives, or none if none of them divides.
pub fn best_split(lists: Lists, left: [Explanation], setups: [Setup]) -> Split? {
  claim if result is some(best) {
    setups.has(best.setup) and split(lists, left, best.setup) == best
  }

  claim every setup in setups {
    if split(lists, left, setup) is some(other) {
      result is some(best) and best.smaller_part() >= other.smaller_part()
    }
  }

  // This one doesn't rest on `smaller_part`.
  claim every setup in setups {
    if result is some(best) {
      least_ruled_out(lists, left, setup) <= least_ruled_out(lists, left, best.setup)
    }
  }

  setups.filter_map(setup => split(lists, left, setup)).max_by(it => it.smaller_part())
}

// Evenness is the smaller part's share of the whole, so 1 to 1 is more even than 6 to 17. Of two
// that are as even, the one that rules out more comes first.
pub fn Split.comes_before(self, other: Split) -> Bool {
  (mine, theirs) = (@smaller_part() * other.total(), other.smaller_part() * @total())
  mine > theirs or (mine == theirs and @smaller_part() > other.smaller_part())
}

// A fault that's worth a tester's time, and their best setup for it.
pub data Suggestion { number: Int, split: Split }

// Puts the most even first. Those that tie stay in the order that they came in.
pub fn ranked(suggestions: [Suggestion]) -> List<Suggestion> {
  claim is_permutation(result, suggestions)
  claim every i in 1..result.size { is_as_even(result[i - 1].split, result[i].split) }
  claim if are_oldest_first(suggestions) { are_in_turn(result) }

  var sorted = List<Suggestion>()
  for done, next in suggestions {
    invariant is_permutation(sorted, suggestions[..done])
    invariant every i in 1..sorted.size { is_as_even(sorted[i - 1].split, sorted[i].split) }
    invariant if are_oldest_first(suggestions) { are_in_turn(sorted) }

    place = sorted.find_where(other => next.split.comes_before(other.split)) else sorted.size
    prove if are_oldest_first(suggestions) {
      every it in sorted { it.number < next.number }
    }

    prove if are_oldest_first(suggestions) {
      every i in 0..place { goes_before(sorted[i], next) }
    }

    prove every i in place..sorted.size {
      if are_oldest_first(suggestions) { goes_before(next, sorted[i]) }
    } by {
      goes_before_is_transitive(next, sorted[place], sorted[i])
    }

    sorted.insert(place, next)
  }

  sorted
}

pub spec fn is_as_even(a: Split, b: Split) -> Bool {
  min(a.if_seen, a.if_unseen) * (b.if_seen + b.if_unseen)
    >= min(b.if_seen, b.if_unseen) * (a.if_seen + a.if_unseen)
}

// The more even split goes first. A tie goes to the one that's sure to rule out more, and then to
// the older fault.
pub spec fn goes_before(a: Suggestion, b: Suggestion) -> Bool {
  (a_least, b_least) =
    (min(a.split.if_seen, a.split.if_unseen), min(b.split.if_seen, b.split.if_unseen))
  is_as_even(a.split, b.split)
    and (not is_as_even(b.split, a.split)
      or a_least > b_least
      or (a_least == b_least and a.number < b.number))
}

proof fn goes_before_is_transitive(a: Suggestion, b: Suggestion, c: Suggestion) {
  claim if goes_before(a, b) and goes_before(b, c) { goes_before(a, c) }
}

pub spec fn are_in_turn(suggestions: [Suggestion]) -> Bool {
  every j in 0..suggestions.size {
    every i in 0..j { goes_before(suggestions[i], suggestions[j]) }
  }
}

pub spec fn are_oldest_first(suggestions: [Suggestion]) -> Bool {
  every j in 0..suggestions.size {
    every i in 0..j { suggestions[i].number < suggestions[j].number }
  }
}

// Nobody's time is wasted: whatever they answer, some explanation is ruled out and another is left.
pub proof fn either_answer_helps(lists: Lists, left: [Explanation], setup: Setup, is_seen: Bool) {
  require split(lists, left, setup) is not none

  spec after = explanations.remaining(lists, left, [Trial { setup, is_seen }])
  claim 0 < after.size < left.size
}

// Nobody is asked to repeat a trial that they or a colleague have already reported.
pub proof fn nobody_repeats_a_trial(
  lists: Lists,
  among: [Explanation],
  trials: [Trial],
  trial: Trial,
) {
  require trials.has(trial)
  claim split(lists, explanations.remaining(lists, among, trials), trial.setup) is none
}
