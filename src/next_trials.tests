import calls { Seen }
import test_tabs { css }
import server/scenarios
import ../share/explanations {
  SetupNumber, left_after, numbered_setup, on, sample_lists, setting_id,
}
import ../share/settings { Group, Setting }
import ./account { signed_in }
import ./main { play }
import ./people { invited }
import ./setups
import ./team {
  add_setup, admin_with_lists, explanations_in, lead_with_common_lists, lists_of, page_of, post,
  reply, tester,
}
import ./lists
import ./replies

test "a fault's page names the people whose setups would reveal the most"
    with scenarios, test_tabs {
  play(() => {
    number = post(admin_with_lists(), "Login loops")
    reply(tester("ann", ["Safari, Phone, French"]), number, "Safari, Phone, French", true)
    _ = tester("di", ["Safari, Phone, English"])
    _ = tester("ed", ["Firefox, Laptop, English", "Safari, Phone, French"])
    _ = tester("cy", ["Safari, Phone, English"])
    tab = tester("bo", ["Chrome, Laptop, English", "Chrome, Laptop, French"])
      .open_tab("/faults/{number}")
    expect tab.texts(css(".next-trials li")) == [
      "cy, di Safari Phone English 4 left if seen 3 if not",
      "bo Chrome Laptop French 2 left if seen 5 if not",
      "ed Firefox Laptop English 1 left if seen 6 if not",
      "bo Chrome Laptop English 1 left if seen 6 if not",
    ]
    expect tab.texts(css(".own-setups li")) == [
      "Chrome Laptop English 1 left if seen 6 if not Try it",
      "Chrome Laptop French 2 left if seen 5 if not Try it",
    ]

    // Only Everywhere says that it would show on Bo's first setup.
    reply(tester("flo", ["Firefox, Laptop, English"]), number, "Firefox, Laptop, English", false)
    tab.reload()
    expect tab.texts(css(".own-setups li")) == [
      "Chrome Laptop English No need to try this one. Reply anyway",
      "Chrome Laptop French 1 left if seen 5 if not Try it",
    ]
  })
}

test "if nobody's setup would help, the page offers one that would" with scenarios, test_tabs {
  play(() => {
    number = post(admin_with_lists(), "Login loops")
    ann = tester("ann", ["Safari, Phone, French"])
    reply(ann, number, "Safari, Phone, French", true)
    tab = ann.open_tab("/faults/{number}")
    expect tab.texts(css(".next-trials .chips")) == ["Chrome Phone French"]
    expect tab.texts(css(".next-trials .split-words")) == ["4 left if seen 3 if not"]
    expect tab.is_visible("Nobody has a setup that would help. This one would:")
    tab.click("Add it to my setups")
    expect tab.texts(css(".owners")) == ["ann"]
      and tab.is_visible("Try it on Chrome, Phone, French")
  })
}

test "a retired setting isn't offered, even if nothing else would help" with scenarios, test_tabs {
  play(() => {
    (admin, ann) = (admin_with_lists(), tester("ann", ["Safari, Phone, French"]))
    reply(ann, post(admin, "Login loops"), "Safari, Phone, French", true)
    for name in ["Chrome", "Firefox", "Laptop"] {
      admin.send(Server.lists.set_retired(setting_id(name), true))
    }

    expect page_of(ann, 1).next_trials.map(it => it.split.setup) == [on("Safari, Phone, English")]
    admin.send(Server.lists.set_retired(setting_id("English"), true))
    expect ann.open_tab("/faults/1")
      .is_visible("No setup from the lists can tell these explanations apart.")
  })
}

test "a setup is offered that tells a setting from its group, unless that needs a retired one"
    with scenarios, test_tabs {
  play(() => {
    lee = lead_with_common_lists()
    _ = post(lee, "Login loops")
    ann = tester("Ann", ["Safari, iPhone, French"])
    bo = tester("Bo", ["Chrome, iPhone, French", "Safari, Mac, French"])
    reply(ann, 1, "Safari, iPhone, French", true)
    for names in ["Chrome, iPhone, French", "Safari, Mac, French"] { reply(bo, 1, names, false) }
    tab = ann.open_tab("/faults/1")
    expect explanations_in(tab) == ["Safari + iPhone", "Safari + iOS"]
    expect tab.texts(css(".next-trials .chips")) == ["Safari iPad Arabic"]
      and tab.is_visible("Add it to my setups")
    lee.open_tab("/lists").click("Retire iPad")
    tab.reload()
    expect explanations_in(tab) == ["Safari + iPhone", "Safari + iOS"]
    expect tab.is_visible("No setup from the lists can tell these explanations apart.")
  })
}

test "a setup is offered even if the oldest settings have all been retired" with scenarios {
  play(() => {
    admin = signed_in("admin")
    for version in 1..=8 { admin.send(Server.lists.add(:browser, "Edge {version}")) }
    admin.send(Server.lists.add(:device, "Laptop"))
    for name in ["English", "French"] { admin.send(Server.lists.add(:language, name)) }
    for id in 1..=7 { admin.send(Server.lists.set_retired(id, true)) }

    // Nobody has tried French, which is all that's left to try.
    english = Setup { browser: 8, device: 9, language: 10 }
    admin.send(Server.setups.add(english))
    subject = page_of(admin, post(admin, "Login loops")).subject
    _ = admin.send(Server.replies.add(Seen.of(subject), english, false, ""))
    expect page_of(admin, 1).next_trials.map(it => it.split.setup)
      == [Setup { ..english, language: 11 }]
  })
}

test "only the four most telling setups are listed" with scenarios {
  play(() => {
    (admin, ann) = (admin_with_lists(), tester("ann", []))
    for number in 4..12 { ann.send(Server.setups.add(numbered_setup(number))) }
    reply(ann, post(admin, "Login loops"), "Safari, Phone, French", true)
    expect page_of(ann, 1).next_trials.map(it => it.split.smaller_part()) == [3, 3, 3, 3]
  })
}

test "someone who has left isn't named" with scenarios {
  play(() => {
    (admin, (bo, bo_id)) = (admin_with_lists(), invited("bo"))
    number = post(admin, "Login loops")
    add_setup(bo, "Safari, Phone, French")
    expect page_of(admin, number).next_trials.map(it => it.owners.map(owner => owner.name))
      == [["bo"]]
    admin.send(Server.people.set_disabled(bo_id, true))
    expect page_of(admin, number).next_trials.all(it => it.owners.is_empty())
    admin.send(Server.people.set_disabled(bo_id, false))
    expect page_of(admin, number).next_trials.map(it => it.owners.map(owner => owner.name))
      == [["bo"]]
  })
}

test "the setups that are considered divide whenever any setup does" (
  tried: List<(SetupNumber, Bool)>,
) {
  trials = tried[..min(tried.size, 5)].map(((number, is_seen)) => {
    explanations.Trial { setup: numbered_setup(number), is_seen }
  })

  (left, every_setup) = (left_after(trials), List.filled_by(12, number => numbered_setup(number)))
  expect (splits.best_split(sample_lists, left, setups_to_consider(sample_lists, left)) is none)
    == (splits.best_split(sample_lists, left, every_setup) is none)
}

// Of a list's settings, the oldest `retired` are retired, and the next `on_offer` aren't.
data ListShape { retired: RetiredCount, on_offer: OfferCount }
type RetiredCount = Int where 0 <= it <= 7
type OfferCount = Int where 0 <= it <= 3

test "they do so with long lists, groups and retired settings too, and use none that's retired" (
  shapes: (ListShape, ListShape, ListShape),
  tried: List<(u8, u8, u8, Bool)>,
  grouped: List<(Kind, List<u8>)>,
) {
  var lists = Lists { settings: [] }
  for (kind, shape) in [
    (Kind.browser, shapes.0),
    (Kind.device, shapes.1),
    (Kind.language, shapes.2),
  ] {
    for i in 0..(shape.retired + shape.on_offer) {
      lists.settings.push(Setting {
        id: lists.settings.size,
        kind,
        name: "",
        is_retired: i < shape.retired,
      })
    }
  }

  // A reply can be about a retired setting. These count from the newest, which small numbers favor.
  ids = Kind.all.map(kind => lists.of_kind(kind).reversed().map(it => it.id))
  if ids.any(list => list.is_empty()) { return }
  for (kind, picks) in grouped[..min(grouped.size, 8)] {
    listed = ids[Int(kind)]
    setting_ids = picks.map(pick => listed[pick % listed.size])
    lists.groups.push(Group { id: lists.groups.size, kind, name: "", setting_ids })
  }

  trials = tried[..min(tried.size, 4)].map(((browser, device, language, is_seen)) => {
    setup = Setup {
      browser: ids[0][browser % ids[0].size],
      device: ids[1][device % ids[1].size],
      language: ids[2][language % ids[2].size],
    }

    explanations.Trial { setup, is_seen }
  })

  var on_offer = List<Setup>()
  for browser in ids[0][..shapes.0.on_offer] {
    for device in ids[1][..shapes.1.on_offer] {
      for language in ids[2][..shapes.2.on_offer] {
        on_offer.push(Setup { browser, device, language })
      }
    }
  }

  // Then the team tries each setup that's offered and never sees the fault, until none is left.
  var left = explanations.remaining(lists, explanations.candidates(lists), trials)
  loop {
    considered = setups_to_consider(lists, left)
    expect considered.all(setup => on_offer.has(setup))
    offered = splits.best_split(lists, left, considered) else break
    left = explanations.remaining(lists, left, [
      explanations.Trial { setup: offered.setup, is_seen: false },
    ])
  }

  expect splits.best_split(lists, left, on_offer) is none
}

test "a setup is offered even if many groups differ only in their retired settings" {
  // Browsers 1 to 8 are retired. Each is in a group with 9, and only the last group has 11 too.
  settings = List.filled_by(11, i => Setting {
    id: i + 1,
    kind: :browser,
    name: "",
    is_retired: i < 8,
  }) + [Setting { id: 12, kind: :device, name: "" }, Setting { id: 13, kind: :language, name: "" }]

  groups = List.filled_by(8, i => {
    Group {
      id: 20 + i,
      kind: :browser,
      name: "",
      setting_ids: [i + 1, 9, if i == 7 { 11 } else { 9 }],
    }
  })

  lists = Lists { settings, groups }
  left = groups.map(group => Explanation { browser: Part.group(group.id) })
  expect splits.best_split(lists, left, setups_to_consider(lists, left))?.setup.browser == 11
}

test "a team that tries each setup that's offered ends at the real cause, whichever it is"
    with scenarios {
  play(() => {
    common = lists_of(lead_with_common_lists())
    causes = explanations.candidates(common)
    for cause in causes {
      var left = copy causes
      while splits.best_split(common, left, setups_to_consider(common, left)) is some(offered) {
        is_seen = cause.predicts(common, offered.setup)
        left = explanations.remaining(common, left, [
          explanations.Trial { setup: offered.setup, is_seen },
        ])
      }

      expect left == [cause]
    }
  })
}
