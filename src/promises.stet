// What the app promises, in terms of the saved rows. The exports' claims use these, and no code
// does, so a slip in the code can't change them too.
import ../share/explanations { Explanation, Part }
import ../share/settings { GroupId, Kind, Lists, SettingId, Setup }
import ../share/splits { Suggestion }
import ./roles { Role }
import ./state { AskKey, FaultNumber, Reply, ReplyKey, SavedGroup, State }

// ## Lists

// These lists have each saved setting once, as it's saved, whether or not it's retired, and each
// saved group.
pub spec fn are_saved_lists(db: State, lists: Lists) -> Bool {
  are_saved_settings(db, lists) and are_saved_groups(db, lists)
}

spec fn are_saved_groups(db: State, lists: Lists) -> Bool {
  lists.groups.all_distinct(it => it.id)
    and (every it in lists.groups {
      db.groups.row(it.id) is some(saved)
        and (saved.kind, saved.name, saved.setting_ids) == (it.kind, it.name, it.setting_ids)
    })
    and every id: GroupId {
      if db.groups.row(id) is not none {
        any it in lists.groups { it.id == id }
      }
    }
}

spec fn are_saved_settings(db: State, lists: Lists) -> Bool {
  lists.settings.all_distinct(it => it.id)
    and (every it in lists.settings {
      db.settings.row(it.id) is some(saved)
        and (saved.kind, saved.name, saved.is_retired) == (it.kind, it.name, it.is_retired)
    })
    and every id: SettingId {
      if db.settings.row(id) is not none {
        any it in lists.settings { it.id == id }
      }
    }
}

spec fn is_blank_or_saved(db: State, kind: Kind, choice: Part?) -> Bool {
  match choice {
    none => true
    some(:setting(id)) => db.settings.row(id)?.kind == kind
    some(:group(id)) => db.groups.row(id)?.kind == kind
  }
}

pub spec fn is_on_offer(db: State, setup: Setup) -> Bool {
  offers(db, :browser, setup.browser)
    and offers(db, :device, setup.device)
    and offers(db, :language, setup.language)
}

spec fn offers(db: State, kind: Kind, id: SettingId) -> Bool {
  db.settings.row(id) is some(saved) and saved.kind == kind and not saved.is_retired
}

// Every group has two or more settings of its own list but not all of them, and no two groups have
// the same settings.
pub spec fn has_sound_groups(db: State) -> Bool {
  every id: GroupId {
    if db.groups.row(id) is some(group) {
      is_part_of_its_list(db, group) and is_unlike_the_rest(db, id, group)
    }
  }
}

pub spec fn is_part_of_its_list(db: State, group: SavedGroup) -> Bool {
  ids = group.setting_ids
  (any id in ids { id != ids[0] })
    and (every id in ids { db.settings.row(id)?.kind == group.kind })
    and any id: SettingId { db.settings.row(id)?.kind == group.kind and not ids.has(id) }
}

// No saved group has the same settings, unless it has this id.
pub spec fn is_unlike_the_rest(db: State, id: GroupId?, group: SavedGroup) -> Bool {
  every other_id: GroupId {
    if id != other_id and db.groups.row(other_id) is some(other) {
      not are_the_same(group.setting_ids, other.setting_ids)
    }
  }
}

pub spec fn are_the_same(ids: [SettingId], others: [SettingId]) -> Bool {
  (every id in ids { others.has(id) }) and every id in others { ids.has(id) }
}

pub proof fn a_new_server_has_sound_groups() { claim has_sound_groups(State {}) }

// ## Explanations

// The explanation says that the fault shows on this setup, by the groups as they're saved.
pub spec fn predicts(db: State, explanation: Explanation, setup: Setup) -> Bool {
  is_blank_or_met(db, explanation.browser, setup.browser)
    and is_blank_or_met(db, explanation.device, setup.device)
    and is_blank_or_met(db, explanation.language, setup.language)
}

spec fn is_blank_or_met(db: State, choice: Part?, setting_id: SettingId) -> Bool {
  match choice {
    none => true
    some(:setting(id)) => id == setting_id
    some(:group(id)) => db.groups.row(id) is some(group) and group.setting_ids.has(setting_id)
  }
}

// The claims about counts call `Explanation.predicts`, as the code does, so this ties it to the
// rows.
pub proof fn predictions_follow_the_rows(db: State, lists: Lists) {
  require are_saved_lists(db, lists)
  claim every it: Explanation {
    every setup: Setup { it.predicts(lists, setup) == predicts(db, it, setup) }
  }
}

// Each setting or group that the explanation names is on the right saved list.
pub spec fn is_allowed(db: State, explanation: Explanation) -> Bool {
  is_blank_or_saved(db, :browser, explanation.browser)
    and is_blank_or_saved(db, :device, explanation.device)
    and is_blank_or_saved(db, :language, explanation.language)
}

// The saved lists allow the explanation, and it agrees with every saved reply to the fault.
pub spec fn fits(db: State, number: FaultNumber, explanation: Explanation) -> Bool {
  is_allowed(db, explanation) and every key: ReplyKey {
    if key.0 == number and db.replies.row(key) is some(reply) {
      predicts(db, explanation, reply.setup) == reply.is_seen
    }
  }
}

// `left` has each explanation that fits, once, and no other.
pub spec fn are_remaining(db: State, number: FaultNumber, left: [Explanation]) -> Bool {
  left.all_distinct(it => it) and every it: Explanation { left.has(it) == fits(db, number, it) }
}

pub spec fn leaves(db: State, number: FaultNumber, count: Int) -> Bool {
  any left: List<Explanation> { are_remaining(db, number, left) and left.size == count }
}

// One explanation that fits says that the fault would show on this setup, and another says that it
// wouldn't.
pub spec fn is_disputed(db: State, number: FaultNumber, setup: Setup) -> Bool {
  (any it: Explanation { fits(db, number, it) and predicts(db, it, setup) })
    and any it: Explanation { fits(db, number, it) and not predicts(db, it, setup) }
}

// ## Replies

pub spec fn is_open(db: State, number: FaultNumber) -> Bool {
  db.faults.row(number) is some(fault) and fault.closure is none
}

pub spec fn has_setup(db: State, user_id: Text, setup: Setup) -> Bool {
  db.setups.row((user_id, setup)) is not none
}

pub spec fn has_replied(db: State, user_id: Text, number: FaultNumber, setup: Setup) -> Bool {
  any key: ReplyKey {
    key.0 == number
      and db.replies.row(key) is some(reply)
      and reply.author_id == user_id
      and reply.setup == setup
  }
}

pub spec fn may_reply(db: State, user_id: Text, number: FaultNumber, setup: Setup) -> Bool {
  is_open(db, number)
    and has_setup(db, user_id, setup)
    and not has_replied(db, user_id, number, setup)
}

// The fault has gained this reply, and every other reply is as it was.
pub spec fn adds_reply(before: State, after: State, number: FaultNumber, reply: Reply) -> Bool {
  any id: Text {
    before.replies.row((number, id)) is none
      and after.replies.row((number, id)) == reply
      and after.replies.differs_only_at(before.replies, (number, id))
  }
}

pub spec fn only_replies_differ(before: State, after: State) -> Bool {
  identical(after, State { ..before, replies: after.replies })
}

// Every fault has the same explanations left, and every reply has the same author, who alone may
// withdraw it.
pub spec fn keeps_findings(before: State, after: State) -> Bool {
  (every number: FaultNumber {
    every it: Explanation { fits(after, number, it) == fits(before, number, it) }
  })
    and every key: ReplyKey {
      after.replies.row(key)?.author_id == before.replies.row(key)?.author_id
    }
}

// Nothing else is saved differently, such as a reply or a setup, and every fault has gained or lost
// only explanations that name this group.
pub spec fn only_group_differs(before: State, after: State, id: GroupId) -> Bool {
  identical(after, State { ..before, groups: after.groups, last_setting_id: after.last_setting_id })
    and after.groups.differs_only_at(before.groups, id)
    and every number: FaultNumber {
      every it: Explanation {
        names_group(it, id) or fits(after, number, it) == fits(before, number, it)
      }
    }
}

spec fn names_group(explanation: Explanation, id: GroupId) -> Bool {
  part = some(Part.group(id))
  explanation.browser == part or explanation.device == part or explanation.language == part
}

// The group is on this list, and has just these settings.
pub spec fn is_group_of(db: State, id: GroupId, kind: Kind, ids: [SettingId]) -> Bool {
  db.groups.row(id) is some(group)
    and group.kind == kind
    and every it: SettingId { group.setting_ids.has(it) == ids.has(it) }
}

// The explanation disagrees with this reply, and with no other reply to the same fault.
pub spec fn is_ruled_out_only_by(db: State, key: ReplyKey, explanation: Explanation) -> Bool {
  is_allowed(db, explanation) and db.replies.row(key) is not none and every other: ReplyKey {
    if other.0 == key.0 and db.replies.row(other) is some(reply) {
      (predicts(db, explanation, reply.setup) != reply.is_seen) == (other == key)
    }
  }
}

// Withdrawing this reply would bring back this many explanations.
pub spec fn would_restore(db: State, key: ReplyKey, count: Int) -> Bool {
  any back: List<Explanation> {
    back.size == count
      and back.all_distinct(it => it)
      and every it: Explanation { back.has(it) == is_ruled_out_only_by(db, key, it) }
  }
}

// ## Suggestions

// The fault is open, and the remaining explanations disagree about one of this person's setups.
pub spec fn can_help(db: State, user_id: Text, number: FaultNumber) -> Bool {
  is_open(db, number) and any setup: Setup {
    has_setup(db, user_id, setup) and is_disputed(db, number, setup)
  }
}

// The suggestion is of an open fault and one of this person's setups, its counts are those of the
// remaining explanations, and none of their other setups divides those more evenly.
pub spec fn is_best_suggestion(db: State, lists: Lists, user_id: Text, best: Suggestion) -> Bool {
  opaque

  is_open(db, best.number)
    and has_setup(db, user_id, best.split.setup)
    and any left: List<Explanation> {
      are_remaining(db, best.number, left)
        and splits.is_split_of(lists, left, best.split)
        and every setup: Setup {
          if has_setup(db, user_id, setup) {
            splits.least_ruled_out(lists, left, setup)
              <= splits.least_ruled_out(lists, left, best.split.setup)
          }
        }
    }
}

// ## Who can help

// This person has the setup, and hasn't left the team.
pub spec fn can_try(db: State, user_id: Text, setup: Setup) -> Bool {
  has_setup(db, user_id, setup) and db.departures.row(user_id) is none
}

pub spec fn team_has(db: State, setup: Setup) -> Bool {
  any user_id: Text { can_try(db, user_id, setup) }
}

pub spec fn name_of(db: State, user_id: Text) -> Text { db.names.row(user_id) else "" }

// ## Invitations

// Each invitation that this person sent last has gone, with its name, and the rest are as they
// were.
pub spec fn ends_invitations(before: State, after: State, sender_id: Text) -> Bool {
  every id: Text {
    if before.invitations.row(id)?.sender_id == sender_id {
      after.invitations.row(id) is none and after.names.row(id) is none
    } else {
      after.invitations.row(id) == before.invitations.row(id)
        and after.names.row(id) == before.names.row(id)
    }
  }
}

// Nobody has gained a name or a departure, and the other tables are as they were.
pub spec fn only_removes_people(before: State, after: State) -> Bool {
  identical(after, State {
    ..before,
    names: after.names,
    departures: after.departures,
    invitations: after.invitations,
  })
    and every id: Text {
      (after.names.row(id) is none or after.names.row(id) == before.names.row(id))
        and (after.departures.row(id) is none
          or after.departures.row(id) == before.departures.row(id))
    }
}

// ## Asks

pub spec fn is_poster_or_lead(db: State, user_id: Text, rank: Int, number: FaultNumber) -> Bool {
  db.faults.row(number)?.author_id == user_id or rank >= Role.lead.rank()
}

// The ask is saved, and the remaining explanations disagree about its setup.
pub spec fn is_waiting(db: State, key: AskKey) -> Bool {
  db.asks.row(key) is not none and is_disputed(db, key.2, key.1)
}

// Explanations and suggestions are worked out from the other tables, which are as they were.
pub spec fn only_asks_differ(before: State, after: State) -> Bool {
  identical(after, State { ..before, asks: after.asks })
}
