// What the team should try next on one fault, and who could try it.
import server/backend { User }
import ../share/explanations { Explanation, Part }
import ../share/settings { Kind, Lists, SettingId, Setup }
import ../share/splits { Split }
import ./access
import ./account
import ./promises
import ./state { Fault, FaultNumber, State }

const most_shown = 4
const most_guides = 7  // Everywhere, and six more

// Someone who has a setup. Once they've been asked to try it, nobody is offered to ask them again.
pub data Owner { key id: Text, name: Text, asked_by: Text?, may_ask: Bool }

// `owners` is empty for a setup that nobody has yet.
pub data NextTrial { split: Split, owners: List<Owner> }

// Each setup is listed once, with its true counts and its owners. Any that the team has and that
// would help is listed, unless four are that would help at least as much. One that nobody has is
// only listed if none of the team's would help.
pub spec fn are_most_telling(
  db: State,
  lists: Lists,
  left: [Explanation],
  listed: [NextTrial],
) -> Bool {
  listed.size <= 4
    and listed.all_distinct(it => it.split.setup)
    and (every it in listed {
      splits.is_split_of(lists, left, it.split) and are_owners(db, it.split.setup, it.owners)
    })
    and (every i in 1..listed.size {
      splits.least_ruled_out(lists, left, listed[i - 1].split.setup)
        >= splits.least_ruled_out(lists, left, listed[i].split.setup)
    })
    and every setup: Setup {
      if promises.team_has(db, setup) and splits.divides(lists, left, setup) {
        (every it in listed { not it.owners.is_empty() })
          and ((any it in listed { it.split.setup == setup })
            or (listed.size == 4 and every it in listed {
              splits.least_ruled_out(lists, left, it.split.setup)
                >= splits.least_ruled_out(lists, left, setup)
            }))
      }
    }
}

// These are everyone who can try the setup, and nobody else, each with their own name.
spec fn are_owners(db: State, setup: Setup, owners: [Owner]) -> Bool {
  (every it in owners {
    promises.can_try(db, it.id, setup) and it.name == promises.name_of(db, it.id)
  })
    and every id: Text {
      if promises.can_try(db, id, setup) {
        any it in owners { it.id == id }
      }
    }
}

// Each owner has the name of whoever has asked them. If nobody has, the fault's poster and leads
// are offered to ask anyone but themselves.
pub spec fn has_true_asks(
  db: State,
  user: User,
  number: FaultNumber,
  setup: Setup,
  owners: [Owner],
) -> Bool {
  every it in owners {
    if db.asks.row((it.id, setup, number)) is some(ask) {
      it.asked_by == promises.name_of(db, ask.asker_id) and not it.may_ask
    } else {
      it.asked_by is none
        and it.may_ask
          == (it.id != user.id and promises.is_poster_or_lead(db, user.id, user.role, number))
    }
  }
}

// Gives the team's most telling setups first. If none of theirs would help, this looks for one that
// somebody could add.
pub fn best(
  db: State,
  user: User,
  number: FaultNumber,
  fault: Fault,
  lists: Lists,
  left: [Explanation],
) -> List<NextTrial> {
  proved require db.faults.row(number) == fault
  claim every next in result { splits.divides(lists, left, next.split.setup) }
  claim are_most_telling(db, lists, left, result)
  claim every next in result {
    has_true_asks(db, user, number, next.split.setup, next.owners)
  }

  var found = List<NextTrial>()
  team = access.team_setups(db, user)
  for setup, owner_ids in team {
    invariant every it in found {
      splits.is_split_of(lists, left, it.split)
        and are_owners(db, it.split.setup, it.owners)
        and not it.owners.is_empty()
        and not _rest.has(it.split.setup)
    }

    invariant every it in found { has_true_asks(db, user, number, it.split.setup, it.owners) }
    invariant found.all_distinct(it => it.split.setup)
    invariant every done, _ in team {
      if not _rest.has(done) and splits.divides(lists, left, done) {
        any it in found { it.split.setup == done }
      }
    }

    split = splits.split(lists, left, setup) else continue
    found.push(NextTrial { split, owners: owners_of(db, user, number, fault, setup, owner_ids) })
  }

  if found.is_empty() {
    split = splits.best_split(lists, left, setups_to_consider(lists, left)) else return []
    return [NextTrial { split, owners: [] }]
  }

  found.sort_by(trial => -trial.split.smaller_part())
  found.truncate(most_shown)
  found
}

fn owners_of(
  db: State,
  user: User,
  number: FaultNumber,
  fault: Fault,
  setup: Setup,
  ids: [Text],
) -> List<Owner> {
  proved require db.faults.row(number) == fault
  claim result.size == ids.size and has_true_asks(db, user, number, setup, result)
  claim every it in result { ids.has(it.id) and it.name == promises.name_of(db, it.id) }
  claim every id in ids {
    any it in result { it.id == id }
  }

  owners = ids.map(id => {
    asked_by =
      access.ask(db, user, (id, setup, number)).map(ask => account.name_of(db, ask.asker_id))
    may_ask = asked_by is none and access.may_ask(user, fault, id)
    Owner { id, name: account.name_of(db, id), asked_by, may_ask }
  })

  owners.sorted_by(it => it.name)
}

// The lists can make thousands of setups, but a few explanations can't tell most of them apart. So
// this takes a few as guides, and combines the settings that those treat differently. If any setup
// that somebody could add divides the explanations, one of these does.
fn setups_to_consider(lists: Lists, left: [Explanation]) -> List<Setup> {
  guides = guides_among(lists, left)
  browsers = worth_varying(lists, :browser, guides.map(it => it.browser))
  devices = worth_varying(lists, :device, guides.map(it => it.device))
  languages = worth_varying(lists, :language, guides.map(it => it.language))
  var setups = List<Setup>()
  for browser in browsers {
    for device in devices {
      for language in languages { setups.push(Setup { browser, device, language }) }
    }
  }

  setups
}

// No new setup can have a retired setting. So an explanation is no guide if it covers no setup
// that's on offer, or just the same ones as an earlier guide.
fn guides_among(lists: Lists, left: [Explanation]) -> List<Explanation> {
  on_offer = Kind.all.map(kind => lists.on_offer(kind).map(setting => setting.id))
  var guides = Map<List<List<SettingId>>, Explanation>()
  for explanation in left {
    if guides.size == most_guides { break }
    choices = [explanation.browser, explanation.device, explanation.language]
    covered =
      List.filled_by(3, i => on_offer[i].filter(id => explanations.allows(lists, choices[i], id)))
    if covered.all(ids => not ids.is_empty()) { _ = guides.get_or_insert(covered, explanation) }
  }

  guides.values()
}

// Of the settings on offer that these choices treat alike, gives just the first.
fn worth_varying(lists: Lists, kind: Kind, choices: [Part?]) -> List<SettingId> {
  var firsts = Map<List<Bool>, SettingId>()
  for setting in lists.on_offer(kind) {
    answers = choices.map(choice => explanations.allows(lists, choice, setting.id))
    _ = firsts.get_or_insert(answers, setting.id)
  }

  firsts.values()
}
