import ./explanations {
  candidates, numbered_setup, on, remaining, sample_lists, seen, unseen, SetupNumber,
}
import ./settings { Group }

fn warning(lists: Lists, trials: [Trial]) -> Text? {
  may_need(lists, remaining(lists, candidates(lists), trials), trials).map(it => it.describe(lists))
}

test "the third part can be of any list, and every sighting has to have it" {
  here = "Safari, Phone, French"
  neighbors = ["Chrome, Phone, French", "Safari, Laptop, French", "Safari, Phone, English"]
  third = each(0..3)
  misses = neighbors.filter(it => it != neighbors[third]).map(it => unseen(it))
  expect warning(sample_lists, misses) is none and warning(sample_lists, [seen(here)]) is none
  expect warning(sample_lists, misses + [seen(here), seen(here)]) == "Safari, Phone, French"
  expect warning(sample_lists, misses + [seen(here), seen(neighbors[third])]) is none
}

test "there's no warning when the last explanation has never been seen" {
  setups = List.filled_by(12, i => numbered_setup(SetupNumber.of(i) else panic("there are 12")))
  spared = [on("Safari, Phone, French"), on("Safari, Phone, English")]
  trials = setups.filter(it => not spared.has(it)).map(setup => Trial { setup, is_seen: false })
  expect remaining(sample_lists, candidates(sample_lists), trials).size == 1
  expect warning(sample_lists, trials) is none
}

test "a setting that every sighting has is named, and not a group that it's in" {
  lists = Lists {
    ..sample_lists,
    groups: [Group { id: 8, kind: :browser, name: "Open", setting_ids: [1, 3] }],
  }

  trials = [
    seen("Chrome, Phone, French"),
    unseen("Chrome, Laptop, French"),
    unseen("Chrome, Phone, English"),
  ]
  expect warning(lists, trials) == "Chrome, Phone, French"
  expect warning(lists, trials + [seen("Firefox, Phone, French")]) == "Open, Phone, French"
}
