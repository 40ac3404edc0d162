import ./settings { Setting, id_of, setup_of }

// These make Everywhere, 7 explanations of one setting and 16 of two, which is 24 in all.
pub const sample_lists = Lists {
  settings: [
    Setting { id: 1, kind: :browser, name: "Chrome" },
    Setting { id: 2, kind: :browser, name: "Safari" },
    Setting { id: 3, kind: :browser, name: "Firefox" },
    Setting { id: 4, kind: :device, name: "Laptop" },
    Setting { id: 5, kind: :device, name: "Phone" },
    Setting { id: 6, kind: :language, name: "English" },
    Setting { id: 7, kind: :language, name: "French" },
  ],
}

// A setting or a setup of the sample lists.
pub fn setting_id(name: Str) -> SettingId { id_of(sample_lists, name) }
pub fn on(names: Str) -> Setup { setup_of(sample_lists, names) }

pub fn seen(names: Str) -> Trial { Trial { setup: on(names), is_seen: true } }
pub fn unseen(names: Str) -> Trial { Trial { setup: on(names), is_seen: false } }

pub fn left_after(trials: [Trial]) -> List<Explanation> {
  remaining(sample_lists, candidates(sample_lists), trials)
}

pub fn described(explanations: [Explanation]) -> List<Text> {
  explanations.map(explanation => explanation.describe(sample_lists).replace(" + ", " "))
}

// Draws any of the twelve setups that the sample lists allow.
pub type SetupNumber = Int where 0 <= it < 12

pub fn numbered_setup(number: SetupNumber) -> Setup {
  Setup { browser: 1 + number % 3, device: 4 + number / 3 % 2, language: 6 + number / 6 }
}

test "with no replies, Everywhere, each setting and each pair from two lists is there once" {
  expect left_after([]).size == 24 and Set.of(left_after([])).size == 24
  expect candidates(Lists { settings: [] }) == [everywhere]
}

test "a sighting leaves Everywhere, its three settings and their three pairs" {
  expect described(left_after([seen("Safari, Phone, French")]))
    == ["Everywhere", "Safari", "Phone", "French", "Safari Phone", "Safari French", "Phone French"]
}

test "not seeing a fault rules out Everywhere and six others" {
  expect left_after([unseen("Safari, Phone, French")]).size == 17
}

test "three replies narrow a fault to a pair" {
  trials = [
    seen("Safari, Phone, French"),
    seen("Safari, Laptop, French"),
    unseen("Safari, Phone, English"),
    unseen("Chrome, Phone, French"),
  ]
  expect described(left_after(trials[..2])) == ["Everywhere", "Safari", "French", "Safari French"]
  expect described(left_after(trials)) == ["Safari French"]
}

test "only Everywhere explains sightings on setups that share no setting" {
  expect left_after([seen("Safari, Phone, French"), seen("Chrome, Laptop, English")])
    == [everywhere]
}

test "true replies never rule out the real cause" (tried: List<SetupNumber>) {
  cause = left_after([])[each(0..24)]
  trials = tried.map(number => {
    setup = numbered_setup(number)
    Trial {
      setup,
      is_seen: cause.parts().all(part => part is :setting(id) and setup.ids().has(id)),
    }
  })

  expect left_after(trials).has(cause)
}

test "a reply alone rules out just what no other reply does, whichever came first" {
  trials = [
    seen("Safari, Phone, French"),
    unseen("Safari, Phone, English"),
    unseen("Safari, Laptop, English"),
  ]
  expect described(ruled_out_alone(sample_lists, left_after([]), trials, 1))
    == ["Phone", "Safari Phone"]
  expect ruled_out_alone(sample_lists, left_after([]), trials, 2).is_empty()
}
