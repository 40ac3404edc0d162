// What the team should try next on one fault, and who could try it.
import server/backend { User }
import ../share/explanations { Explanation }
import ../share/settings { Kind, Lists, SettingId, Setup }
import ../share/splits { Split }
import ./access
import ./account
import ./state { State }

const most_shown = 4

// `owners` is empty for a setup that nobody has yet.
pub data NextTrial { split: Split, owners: List<Text> }

// Gives the team's most telling setups first. If none of theirs would help, this looks for one that
// somebody could add.
pub fn best(db: State, user: User, left: [Explanation]) -> List<NextTrial> {
  claim every next in result { splits.divides(left, next.split.setup) }

  var found = List<NextTrial>()
  for setup, owner_ids in access.team_setups(db, user) {
    split = splits.split(left, setup) else continue
    found.push(NextTrial { split, owners: owner_ids.map(id => account.name_of(db, id)).sorted() })
  }

  if found.is_empty() {
    split = splits.best_split(left, setups_to_consider(access.lists(db, user), left)) else return []
    return [NextTrial { split, owners: [] }]
  }

  found.sort_by(trial => -trial.split.smaller_part())
  found.truncate(most_shown)
  found
}

// The lists can make thousands of setups, but a few explanations can't tell most of them apart. So
// this combines the settings that the first few name with one other from each list. If any setup
// that somebody could add divides the explanations, one of these does.
fn setups_to_consider(lists: Lists, left: [Explanation]) -> List<Setup> {
  // No new setup can have a retired setting, so an explanation that names one is no guide.
  retired = Set.of(lists.settings.filter(it => it.is_retired).map(it => it.id))
  guides = left.filter(explanation => not explanation.ids().any(id => retired.has(id)))
  named = guides[..min(guides.size, 6)].flat_map(explanation => explanation.ids())
  var setups = List<Setup>()
  for browser in worth_varying(lists, :browser, named) {
    for device in worth_varying(lists, :device, named) {
      for language in worth_varying(lists, :language, named) {
        setups.push(Setup { browser, device, language })
      }
    }
  }

  setups
}

fn worth_varying(lists: Lists, kind: Kind, named: [SettingId]) -> List<SettingId> {
  listed = lists.on_offer(kind).map(setting => setting.id)
  other = listed.first_where(id => not named.has(id))
  listed.filter(id => named.has(id) or other == id)
}
