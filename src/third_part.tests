// The note that a fault may need all three parts: when it's chosen, and what the page then says.
import test_tabs { css }
import server/scenarios { TestClient }
import ../share/explanations {
  SetupNumber, Trial, candidates, numbered_setup, on, remaining, sample_lists, seen, unseen,
}
import ../share/settings { Group, Lists, id_of }
import ../share/third_part { may_need }
import ./main { play }
import ./suggestions
import ./team {
  Team, add_group, add_setup, chrome_ipad, deleting_group, explanations_in, explanations_of,
  lead_with_common_lists, lists_of, new_team, page_of, post, reply, tester, withdraw_reply,
}
import ./lists

fn warning(lists: Lists, trials: [Trial]) -> Text? {
  may_need(lists, remaining(lists, candidates(lists), trials), trials).map(it => it.describe(lists))
}

test "the third part can be of any list, and every sighting has to have it" {
  here = "Safari, Phone, French"
  neighbors = ["Chrome, Phone, French", "Safari, Laptop, French", "Safari, Phone, English"]
  third = each(0..3)
  misses = neighbors.filter(it => it != neighbors[third]).map(it => unseen(it))
  expect warning(sample_lists, misses) is none and warning(sample_lists, [seen(here)]) is none
  expect warning(sample_lists, misses + [seen(here), seen(here)]) == "Safari, Phone, French"
  expect warning(sample_lists, misses + [seen(here), seen(neighbors[third])]) is none
}

test "there's no warning when the last explanation has never been seen" {
  setups = List.filled_by(12, i => numbered_setup(SetupNumber.of(i) else panic("there are 12")))
  spared = [on("Safari, Phone, French"), on("Safari, Phone, English")]
  trials = setups.filter(it => not spared.has(it)).map(setup => Trial { setup, is_seen: false })
  expect remaining(sample_lists, candidates(sample_lists), trials).size == 1
  expect warning(sample_lists, trials) is none
}

test "a setting that every sighting has is named, and not a group that it's in" {
  lists = Lists {
    ..sample_lists,
    groups: [Group { id: 8, kind: :browser, name: "Open", setting_ids: [1, 3] }],
  }

  trials = [
    seen("Chrome, Phone, French"),
    unseen("Chrome, Laptop, French"),
    unseen("Chrome, Phone, English"),
  ]
  expect warning(lists, trials) == "Chrome, Phone, French"
  expect warning(lists, trials + [seen("Firefox, Phone, French")]) == "Open, Phone, French"
}

// ## On a fault's page

fn caveats_for(reader: TestClient) -> List<Text> {
  reader.open_tab("/faults/1").texts(css(".caveat"))
}

fn caveat_about(names: Str) -> Text {
  "It has only been seen on {names}, so it may need all three."
}

test "the note comes with the last explanation, and goes when a sighting has no third part in common"
    with scenarios, test_tabs {
  play(() => {
    lee = lead_with_common_lists()
    _ = post(lee, "Login loops")
    ann = tester("Ann", ["Safari, iPhone, French"])
    bo = tester("Bo", ["Chrome, iPhone, French", "Safari, Mac, French", "Safari, iPad, English"])
    cy = tester("Cy", ["Safari, iPhone, French"])
    caveat = "It has only been seen on Safari, iPhone, French, so it may need all three."
    reply(ann, 1, "Safari, iPhone, French", true)
    for names in ["Chrome, iPhone, French", "Safari, Mac, French"] { reply(bo, 1, names, false) }
    tab = ann.open_tab("/faults/1")
    expect tab.count(css(".caveat")) == 0
    reply(bo, 1, "Safari, iPad, English", false)
    tab.reload()
    expect explanations_in(tab) == ["Safari + iPhone"] and tab.is_visible(caveat)

    add_setup(cy, "Safari, iPhone, English")
    expect cy.send(Server.suggestions.mine()).requests.is_empty()
      and page_of(lee, 1).next_trials.is_empty()
    reply(cy, 1, "Safari, iPhone, French", true)
    tab.reload()
    expect tab.is_visible(caveat)
    reply(cy, 1, "Safari, iPhone, English", true)
    tab.reload()
    expect explanations_in(tab) == ["Safari + iPhone"] and tab.count(css(".caveat")) == 0
  })
}

test "two parts may need a third setting that every sighting has, on whatever setups"
    with scenarios, test_tabs {
  play(() => {
    _ = post(lead_with_common_lists(), "Login loops")
    ann = tester("Ann", ["Safari, iPhone, French", "Safari, iPad, French"])
    bo = tester("Bo", ["Chrome, iPad, French", "Safari, Mac, French"])
    cy = tester("Cy", ["Safari, iPad, English"])
    for names in ["Safari, iPhone, French", "Safari, iPad, French"] { reply(ann, 1, names, true) }
    for names in ["Chrome, iPad, French", "Safari, Mac, French"] { reply(bo, 1, names, false) }
    expect explanations_of(ann, 1) == ["Safari + iOS"]
      and caveats_for(ann) == [caveat_about("Safari, iOS, French")]
    reply(cy, 1, "Safari, iPad, English", true)
    expect explanations_of(ann, 1) == ["Safari + iOS"] and caveats_for(ann).is_empty()
    withdraw_reply(cy, 1, 4)
    expect caveats_for(ann) == [caveat_about("Safari, iOS, French")]
  })
}

test "or they may need the smallest group that has every sighting's, the oldest if they tie"
    with scenarios, test_tabs {
  play(() => {
    lee = lead_with_common_lists()
    _ = post(lee, "Login loops")
    ann = tester("Ann", ["Safari, iPhone, French", "Safari, iPad, French"])
    bo = tester("Bo", ["Chrome, iPad, French", "Safari, iPad, English"])
    for names in ["Safari, iPhone, French", "Safari, iPad, French"] { reply(ann, 1, names, true) }
    for names in ["Chrome, iPad, French", "Safari, iPad, English"] { reply(bo, 1, names, false) }
    expect explanations_of(ann, 1) == ["Safari + French"]
      and caveats_for(ann) == [caveat_about("Safari, iOS, French")]
    add_group(lee, :device, "Apple", ["iPad", "iPhone", "Mac"])
    expect caveats_for(ann) == [caveat_about("Safari, iOS, French")]
    lee.send(deleting_group(lee, "iOS"))
    add_group(lee, :device, "Anything mobile", ["Android phone", "iPad", "iPhone"])
    expect caveats_for(ann) == [caveat_about("Safari, Apple, French")]
    add_group(lee, :device, "Small", ["iPad", "iPhone"])
    expect caveats_for(ann) == [caveat_about("Safari, Small, French")]
    for name in ["Apple", "Anything mobile", "Small"] { lee.send(deleting_group(lee, name)) }
    expect explanations_of(ann, 1) == ["Safari + French"] and caveats_for(ann).is_empty()
  })
}

test "retired settings count toward the size of a group" with scenarios, test_tabs {
  play(() => {
    Team { lee, bo, .. } = new_team()
    for names in ["Safari, iPad, French", "Safari, iPad, English"] { add_setup(bo, names) }
    reply(bo, 1, "Safari, iPad, French", true)
    for names in [chrome_ipad, "Safari, iPad, English"] { reply(bo, 1, names, false) }
    lee.send(deleting_group(lee, "iOS"))
    add_group(lee, :device, "Not Mac", ["Android phone", "iPad", "iPhone", "Windows PC"])
    add_group(lee, :device, "Apple", ["iPad", "iPhone", "Mac"])
    expect explanations_of(bo, 1) == ["Safari + French"]
      and caveats_for(bo) == [caveat_about("Safari, Apple, French")]
    for name in ["Android phone", "Windows PC"] {
      lee.send(Server.lists.set_retired(id_of(lists_of(lee), name), true))
    }

    expect caveats_for(bo) == [caveat_about("Safari, Apple, French")]
  })
}
