// What the team should try next on one fault, and who could try it.
import server/backend { User }
import ../share/explanations { Explanation }
import ../share/settings { Kind, Lists, SettingId, Setup }
import ../share/splits { Split }
import ./access
import ./account
import ./promises
import ./state { State }

const most_shown = 4

// `owners` is empty for a setup that nobody has yet.
pub data NextTrial { split: Split, owners: List<Text> }

// Each setup is listed once, with its true counts and its owners. Any that the team has and that
// would help is listed, unless four are that would help at least as much. One that nobody has is
// only listed if none of the team's would help.
pub spec fn are_most_telling(db: State, left: [Explanation], listed: [NextTrial]) -> Bool {
  listed.size <= 4
    and listed.all_distinct(it => it.split.setup)
    and (every it in listed {
      splits.is_split_of(left, it.split) and promises.are_owners(db, it.split.setup, it.owners)
    })
    and (every i in 1..listed.size {
      splits.least_ruled_out(left, listed[i - 1].split.setup)
        >= splits.least_ruled_out(left, listed[i].split.setup)
    })
    and every setup: Setup {
      if promises.team_has(db, setup) and splits.divides(left, setup) {
        (every it in listed { not it.owners.is_empty() })
          and ((any it in listed { it.split.setup == setup })
            or (listed.size == 4 and every it in listed {
              splits.least_ruled_out(left, it.split.setup) >= splits.least_ruled_out(left, setup)
            }))
      }
    }
}

// Gives the team's most telling setups first. If none of theirs would help, this looks for one that
// somebody could add.
pub fn best(db: State, user: User, left: [Explanation]) -> List<NextTrial> {
  claim every next in result { splits.divides(left, next.split.setup) }
  claim are_most_telling(db, left, result)

  var found = List<NextTrial>()
  team = access.team_setups(db, user)
  for setup, owner_ids in team {
    invariant every it in found {
      splits.is_split_of(left, it.split)
        and promises.are_owners(db, it.split.setup, it.owners)
        and not it.owners.is_empty()
        and not _rest.has(it.split.setup)
    }

    invariant found.all_distinct(it => it.split.setup)
    invariant every done, _ in team {
      if not _rest.has(done) and splits.divides(left, done) {
        any it in found { it.split.setup == done }
      }
    }

    split = splits.split(left, setup) else continue
    found.push(NextTrial { split, owners: names_of(db, owner_ids) })
  }

  if found.is_empty() {
    split = splits.best_split(left, setups_to_consider(access.lists(db, user), left)) else return []
    return [NextTrial { split, owners: [] }]
  }

  found.sort_by(trial => -trial.split.smaller_part())
  found.truncate(most_shown)
  found
}

fn names_of(db: State, ids: [Text]) -> List<Text> {
  claim result.size == ids.size
  claim every name: Text {
    result.has(name) == any id in ids { promises.name_of(db, id) == name }
  }

  ids.map(id => account.name_of(db, id)).sorted()
}

// The lists can make thousands of setups, but a few explanations can't tell most of them apart. So
// this combines the settings that the first few name with one other from each list. If any setup
// that somebody could add divides the explanations, one of these does.
fn setups_to_consider(lists: Lists, left: [Explanation]) -> List<Setup> {
  // No new setup can have a retired setting, so an explanation that names one is no guide.
  retired = Set.of(lists.settings.filter(it => it.is_retired).map(it => it.id))
  guides = left.filter(explanation => not explanation.ids().any(id => retired.has(id)))
  named = guides[..min(guides.size, 6)].flat_map(explanation => explanation.ids())
  var setups = List<Setup>()
  for browser in worth_varying(lists, :browser, named) {
    for device in worth_varying(lists, :device, named) {
      for language in worth_varying(lists, :language, named) {
        setups.push(Setup { browser, device, language })
      }
    }
  }

  setups
}

fn worth_varying(lists: Lists, kind: Kind, named: [SettingId]) -> List<SettingId> {
  listed = lists.on_offer(kind).map(setting => setting.id)
  other = listed.first_where(id => not named.has(id))
  listed.filter(id => named.has(id) or other == id)
}
