// What the server saves. rules.stet has the rules that every change has to follow.
import unicode
import server/backend_uploads { SavedFile }
import server/members
import server/saved_state
import server/store
import ../share/explanations { Trial }
import ../share/settings { Group, GroupId, Kind, Lists, Setting, SettingId, Setup }
import ./promises
import ./roles { Role }
import ./rules

// A form shows the message that follows each `where`.
pub type UserName = Text
  where not it.is_blank() and it.char_count() <= 100, "Enter a name of up to 100 characters."

// An invitation is that of whoever sent it last.
pub data SavedInvitation { sender_id: Text }

pub data InvitationIndexes { sender: store.Index<Text> }

pub InvitationIndexes is store.Indexes<Text, SavedInvitation> {
  fn add_keys(edit self, _id: Text, invitation: SavedInvitation) {
    @sender.add(invitation.sender_id)
  }
}

pub type SettingName = Text
  where not it.is_blank() and it.char_count() <= 30, "Enter a name of up to 30 characters."

pub data SavedSetting { kind: Kind, name: SettingName, is_retired: Bool = false }

pub fn SavedSetting.shown(self, id: SettingId) -> Setting {
  Setting { id, kind: @kind, name: @name, is_retired: @is_retired }
}

pub data SettingIndexes { on_offer: store.Index<Int>, name: store.Index<(Int, Text)> }

pub SettingIndexes is store.Indexes<SettingId, SavedSetting> {
  fn add_keys(edit self, _id: SettingId, setting: SavedSetting) {
    if not setting.is_retired { @on_offer.add(Int(setting.kind)) }
    @name.add_unique(name_key(setting.kind, setting.name))
  }
}

// This isn't the rule for when two names are the same, which is `names.as_read`. That ignores more,
// and older releases saved names that it finds the same, so a unique index on it would stop the
// server. This is a backstop that all saved data passes, and that catches a difference of case.
pub fn name_key(kind: Kind, name: Str) -> (Int, Text) { (Int(kind), unicode.name_key(name)) }

pub data SavedGroup { kind: Kind, name: SettingName, setting_ids: List<SettingId> }

pub fn SavedGroup.shown(self, id: GroupId) -> Group {
  Group { id, kind: @kind, name: @name, setting_ids: @setting_ids }
}

pub data GroupIndexes { kind: store.Index<Int> }

pub GroupIndexes is store.Indexes<GroupId, SavedGroup> {
  fn add_keys(edit self, _id: GroupId, group: SavedGroup) { @kind.add(Int(group.kind)) }
}

// A person's id, and one of their setups.
pub type SetupKey = (Text, Setup)

pub data SetupIndexes { setting: store.Index<SettingId> }

pub SetupIndexes is store.Indexes<SetupKey, Moment> {
  fn add_keys(edit self, key: SetupKey, _added_at: Moment) {
    @setting.add(key.1.browser)
    @setting.add(key.1.device)
    @setting.add(key.1.language)
  }
}

pub type FaultNumber = Int

pub type Title = Text
  where not it.is_blank() and it.char_count() <= 120,
    "Say what goes wrong, in up to 120 characters."

pub type Steps = Text
  where not it.is_blank() and it.char_count() <= 4_000, "Give the steps, in up to 4,000 characters."

pub type Note = Text where it.char_count() <= 500, "Keep the note to 500 characters."

pub type Outcome = fixed | duplicate | not_reproduced | wont_fix

pub data Closure { closer_id: Text, closed_at: Moment, outcome: Outcome, note: Note }

pub data Fault {
  author_id: Text,
  posted_at: Moment,
  title: Title,
  steps: Steps,
  edited_at: Moment? = none,
  edit_id: Text? = none,  // This sorts after the ids of the replies that came before the last edit.
  closure: Closure? = none,
  revision: Int = 1,  // This goes up each time that it's edited, closed or reopened.
}

// Times can tie or go back, so they're only used for an edit that an older release gave no id.
pub fn Fault.was_edited_after(self, reply_id: Str, replied_at: Moment) -> Bool {
  if @edit_id is some(edit_id) { return reply_id < edit_id }
  @edited_at is some(edited_at) and replied_at <= edited_at
}

// A fault's number and the revision that was reopened, so that its reopenings are oldest first.
pub type ReopeningKey = (FaultNumber, Int)

// A fault only holds the closure that's in force. Each earlier one is in the reopening that ended
// it.
pub data Reopening { closure: Closure, reopener_id: Text, reopened_at: Moment }

pub data Screenshot { fault: FaultNumber, file: SavedFile }

pub data ScreenshotIndexes { fault: store.Index<FaultNumber> }

pub ScreenshotIndexes is store.Indexes<Text, Screenshot> {
  fn add_keys(edit self, _id: Text, screenshot: Screenshot) { @fault.add(screenshot.fault) }
}

// A fault's number and a reply's id, so that a fault's replies are together, oldest first.
pub type ReplyKey = (FaultNumber, Text)

pub data Reply { author_id: Text, replied_at: Moment, setup: Setup, is_seen: Bool, note: Note }

pub fn Reply.trial(self) -> Trial { Trial { setup: @setup, is_seen: @is_seen } }

pub data ReplyIndexes {
  setting: store.Index<SettingId>,
  attempt: store.Index<(FaultNumber, Text, Setup)>,
}

pub ReplyIndexes is store.Indexes<ReplyKey, Reply> {
  fn add_keys(edit self, key: ReplyKey, reply: Reply) {
    @setting.add(reply.setup.browser)
    @setting.add(reply.setup.device)
    @setting.add(reply.setup.language)

    // Nobody has two replies about one fault on one setup.
    @attempt.add_unique((key.0, reply.author_id, reply.setup))
  }
}

// The id of the person who's asked, one of their setups, and the fault to try on it.
pub type AskKey = (Text, Setup, FaultNumber)

// This stays once it's answered, since the reply may be withdrawn. Its id sorts after earlier ones.
pub data Ask { id: Text, asker_id: Text }

pub data AskIndexes { id: store.Index<Text>, fault: store.Index<FaultNumber> }

pub AskIndexes is store.Indexes<AskKey, Ask> {
  fn add_keys(edit self, key: AskKey, ask: Ask) {
    @id.add_unique(ask.id)
    @fault.add(key.2)
  }
}

// The whole team may read all of these rows, so none of them is private.
pub type State {
  // By user id. Show these to others, and not email addresses.
  pub names: store.Table<Text, UserName> = store.Table(),

  // When each disabled account was disabled, by user id, so that a query needn't read the accounts.
  pub departures: store.Table<Text, Moment> = store.Table(),

  // By the invited person's id, until they accept. One that an older release sent has no row.
  pub invitations: store.Table<Text, SavedInvitation, store.InMemory, InvitationIndexes> =
    store.Table(),
  pub settings: store.Table<SettingId, SavedSetting, store.InMemory, SettingIndexes> =
    store.Table(),
  pub groups: store.Table<GroupId, SavedGroup, store.InMemory, GroupIndexes> = store.Table(),

  // Groups take their ids from this too, so that one can't be passed off as a setting.
  pub last_setting_id: SettingId = 0,

  // Each row is when that setup was added.
  pub setups: store.Table<SetupKey, Moment, store.InMemory, SetupIndexes> = store.Table(),
  pub faults: store.Table<FaultNumber, Fault> = store.Table(),
  pub reopenings: store.Table<ReopeningKey, Reopening> = store.Table(),
  pub screenshots: store.Table<Text, Screenshot, store.InMemory, ScreenshotIndexes> = store.Table(),
  pub replies: store.Table<ReplyKey, Reply, store.InMemory, ReplyIndexes> = store.Table(),
  pub asks: store.Table<AskKey, Ask, store.InMemory, AskIndexes> = store.Table(),
}

pub State is store.Tables

pub fn State.lists(self) -> Lists {
  claim promises.are_saved_lists(self, result)

  Lists {
    settings: @settings.all().to_list().map(((id, saved)) => saved.shown(id)),
    groups: @groups.all().to_list().map(((id, saved)) => saved.shown(id)),
  }
}

// Whether each of a setup's settings is on the right list.
pub fn State.is_listed(self, setup: Setup) -> Bool {
  @settings.get(setup.browser)?.kind == :browser
    and @settings.get(setup.device)?.kind == :device
    and @settings.get(setup.language)?.kind == :language
}

pub fn State.uses_setting(self, id: SettingId) -> Bool {
  // A rule rests on this, so it's tied to the rows themselves, and not just to their indexes.
  claim result
    == ((any key: SetupKey { @setups.row(key) is not none and includes(key.1, id) })
      or any key: ReplyKey {
        @replies.row(key) is some(reply) and includes(reply.setup, id)
      })

  @setups.count_by(it => it.setting, id) > 0 or @replies.count_by(it => it.setting, id) > 0
}

spec fn includes(setup: Setup, id: SettingId) -> Bool {
  id == setup.browser or id == setup.device or id == setup.language
}

pub const database = saved_state.Database<State>.new()

// Users sign in with an email address that they've shown is theirs. Their session is in a cookie.
pub const store_options: saved_state.Options = saved_state.Options {
  members: members.Options {
    token_transport: :cookie,
    names: :confirmed_emails,
    top_role: Role.admin.rank(),  // so that an admin who leaves can be removed by another
  },
}

pub State is saved_state.Stored {
  keeps_members = true
  keeps_jobs = true
  keeps_files = true
  staff_role = Role.lead.rank()  // The lowest rank for an export that takes `Staff`.

  // This runs after every change. If a rule is broken, nothing is saved. Where a rule is followed
  // by `proved require kept`, the prover also shows that no mutation can break it.
  //
  // To find a rule's definition in rules.stet, or its test in rules.tests, search for its sentence.
  // Both files have these headings, in this order.
  fn rules(before: State, after: State, edit tx: saved_state.Tx) {
    // A new table won't compile until it's listed here, as a reminder to give it rules.
    State {
      names: _,
      departures: _,
      invitations: _,
      settings: _,
      groups: _,
      last_setting_id: _,
      setups: _,
      faults: _,
      reopenings: _,
      screenshots: _,
      replies: _,
      asks: _,
    } = after

    // ## People

    tx.guard_rule("only a lead can set someone else's name", rules.names_are_own(before, after, tx))

    tx.guard_rule(
      "only an admin or a tester's lead corrects a name",
      rules.names_are_corrected_from_above(before, after, tx),
    )

    tx.guard_rule("only a lead says who has left", rules.departures_are_by_leads(before, after, tx))

    // ## Invitations

    tx.guard_rule(
      "an invitation says who sent it",
      rules.invitations_are_first_hand(before, after, tx),
    )

    tx.guard_rule(
      "an invitation keeps its sender until it's accepted or deleted",
      rules.senders_stay(before, after, tx),
    )

    var kept = tx.keeps_rule(
      "someone who leaves has no invitations out",
      rules.leavers_have_no_invitations(before, after),
    )
    proved require kept

    // ## Names

    kept = tx.keeps_rule(
      "nobody is given a name that someone else has",
      rules.new_names_are_free(before, after),
    )
    proved require kept

    tx.guard_rule(
      "a new name shows something, and has no direction override",
      rules.new_names_are_legible(before, after),
    )

    tx.guard_rule(
      "nothing else on its list has a group's name",
      rules.groups_have_their_own_names(before, after),
    )

    tx.guard_rule(
      "no setting or group is given the name Everywhere",
      rules.nothing_becomes_everywhere(before, after),
    )

    // ## Lists

    kept = tx.keeps_rule(
      "only a lead changes the lists",
      rules.lists_are_changed_by_leads(before, after, tx),
    )
    proved require kept

    kept = tx.keeps_rule(
      "no setting moves to another list",
      rules.settings_keep_their_kind(before, after),
    )
    proved require kept

    kept = tx.keeps_rule("no list grows too long", rules.lists_are_short(before, after))
    proved require kept

    // ## Groups

    kept =
      tx.keeps_rule("no group moves to another list", rules.groups_keep_their_kind(before, after))
    proved require kept

    kept = tx.keeps_rule("no list has too many groups", rules.groups_are_few(before, after))
    proved require kept

    // ## Setups

    kept = tx.keeps_rule(
      "only its owner adds or removes a setup",
      rules.setups_are_own(before, after, tx),
    )
    proved require kept

    kept = tx.keeps_rule("nobody has too many setups", rules.setups_are_few(before, after))
    proved require kept

    kept = tx.keeps_rule(
      "a new setup has no retired setting",
      rules.new_setups_have_nothing_retired(before, after),
    )
    proved require kept

    // ## Faults

    kept = tx.keeps_rule(
      "nobody posts in someone else's name",
      rules.faults_are_posted_in_own_name(before, after, tx),
    )
    proved require kept

    kept = tx.keeps_rule(
      "a new title or steps show something",
      rules.new_reports_show_something(before, after),
    )
    proved require kept

    kept = tx.keeps_rule("a fault is never deleted or given away", rules.faults_stay(before, after))
    proved require kept

    kept = tx.keeps_rule(
      "only its poster or a lead changes a fault",
      rules.faults_are_changed_by_posters_or_leads(before, after, tx),
    )
    proved require kept

    // ## Closings and reopenings

    kept = tx.keeps_rule("a closing is never altered or lost", rules.closings_stay(before, after))
    proved require kept

    kept = tx.keeps_rule(
      "a closing says who closed it, and when",
      rules.closings_are_first_hand(before, after, tx),
    )
    proved require kept

    kept =
      tx.keeps_rule("a reopening is never altered or lost", rules.reopenings_stay(before, after))
    proved require kept

    kept = tx.keeps_rule(
      "a reopening says who undid what, and when",
      rules.reopenings_are_first_hand(before, after, tx),
    )
    proved require kept

    // ## Screenshots

    kept = tx.keeps_rule(
      "only its poster or a lead changes a fault's screenshots",
      rules.screenshots_are_changed_by_posters_or_leads(before, after, tx),
    )
    proved require kept

    kept =
      tx.keeps_rule("no fault has too many screenshots", rules.screenshots_are_few(before, after))
    proved require kept

    // ## Replies

    kept = tx.keeps_rule(
      "only an open fault gets replies",
      rules.replies_are_to_open_faults(before, after),
    )
    proved require kept

    kept = tx.keeps_rule(
      "a reply is its author's, on their own setup",
      rules.replies_are_first_hand(before, after, tx),
    )
    proved require kept

    kept = tx.keeps_rule("a reply is never edited", rules.replies_are_never_edited(before, after))
    proved require kept

    kept = tx.keeps_rule(
      "only its author can withdraw a reply",
      rules.replies_are_withdrawn_by_authors(before, after, tx),
    )
    proved require kept

    // ## Asks

    kept = tx.keeps_rule(
      "only a fault's poster or a lead asks, in their own name",
      rules.asks_are_by_posters_or_leads(before, after, tx),
    )
    proved require kept

    kept = tx.keeps_rule(
      "only a colleague who hasn't left is asked",
      rules.asks_are_of_colleagues(before, after),
    )
    proved require kept

    kept = tx.keeps_rule("an ask is never altered", rules.asks_are_never_altered(before, after))
    proved require kept

    kept = tx.keeps_rule(
      "only the person who was asked can decline",
      rules.asks_are_declined_by_those_asked(before, after, tx),
    )
    proved require kept
  }

  // These also hold of the rows that a release starts with.
  fn invariants(before: State, after: State, edit checks: saved_state.Checks) {
    // ## Lists

    var kept = checks.keeps_rule(
      "a setting that's in use isn't deleted",
      rules.used_settings_stay(before, after),
    )
    proved require kept

    // ## Groups

    kept = checks.keeps_rule(
      "each group is a different part of a list",
      rules.groups_stay_sound(before, after),
    )
    proved require kept

    // ## Setups

    kept =
      checks.keeps_rule("a setup is chosen from the lists", rules.setups_are_listed(before, after))
    proved require kept

    // ## Asks

    kept = checks.keeps_rule(
      "only an open fault has asks",
      rules.asks_are_about_open_faults(before, after),
    )
    proved require kept

    kept = checks.keeps_rule(
      "an ask is for a setup that they have",
      rules.asks_are_for_owned_setups(before, after),
    )
    proved require kept
  }
}
