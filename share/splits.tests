import ./explanations { left_after, on, sample_lists, seen, unseen }

fn parts(found: Split?) -> (Int, Int)? { found.map(it => (it.if_seen, it.if_unseen)) }

test "after one sighting, changing one setting divides the explanations most evenly" {
  left = left_after([seen("Safari, Phone, French")])
  expect parts(split(sample_lists, left, on("Safari, Phone, English"))) == (4, 3)
  expect parts(split(sample_lists, left, on("Safari, Laptop, English"))) == (2, 5)
  expect split(sample_lists, left, on("Safari, Phone, French")) is none
  expect parts(split(sample_lists, left, on("Chrome, Laptop, English"))) == (1, 6)
}

test "nothing divides one explanation, or none" {
  solved = left_after([
    seen("Safari, Phone, French"),
    seen("Safari, Laptop, English"),
    unseen("Chrome, Phone, French"),
  ])
  stuck = left_after([seen("Safari, Phone, French"), unseen("Safari, Phone, French")])
  setups = List.filled_by(12, number => explanations.numbered_setup(number))
  expect solved.size == 1 and best_split(sample_lists, solved, setups) is none
  expect best_split(sample_lists, stuck, setups) is none
}

test "the best of a tester's setups is the most even one" {
  left = left_after([seen("Safari, Phone, French")])
  own = [on("Chrome, Laptop, French"), on("Chrome, Phone, French"), on("Safari, Phone, French")]
  expect best_split(sample_lists, left, own)?.setup == on("Chrome, Phone, French")
  expect best_split(sample_lists, left, []) is none
}

test "faults are ranked by evenness, then by how much they rule out, and then as they came" {
  setup = on("Safari, Phone, French")
  sizes: List<(Int, Int, Int)> = [(1, 6, 17), (2, 1, 1), (3, 5, 1), (4, 3, 3), (5, 2, 1), (6, 1, 2)]
  suggestions = sizes.map(((number, if_seen, if_unseen)) => {
    Suggestion { number, split: Split { setup, if_seen, if_unseen } }
  })

  expect ranked(suggestions).map(it => it.number) == [4, 2, 5, 6, 1, 3]
}
