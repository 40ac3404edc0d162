// The lists of browsers, devices and languages, and their groups, which a lead can edit.
import calls
import editing { Draft }
import icons { Icon }
import ../../share/settings { Kind, Lists, Setting }
import ../../src/account
import ../../src/lists { Coverage }
import ./chips { KindIcon }
import ./group_list { GroupList }
import ./layout { Shell }

view ListsScreen() at "/lists" in Shell {
  live all = await Server.lists.coverage()
  live listed = await Server.lists.all()
  live is_lead = await Server.account.is_lead()

  <title>"Lists"</title>
  <header>
    <hgroup>
      <h1>"Lists"</h1>
      <p>
        "A setup is one setting from each list. A group is a family of settings, which can explain a fault. Leads decide both."
      </p>
    </hgroup>
  </header>
  if @is_lead and @all.is_empty() {
    <div class="alert offer">
      <p>"Add your own below, or start with some common ones and change them."</p>
      <button class="primary" on.click={await Server.lists.add_common()}>
        "Start with common settings"
      </button>
    </div>
  }
  <div class="columns">
    for kind in Kind.all {
      <SettingList
        listed={@listed}
        kind={kind}
        rows={@all.filter(it => it.setting.kind == kind)}
        may_edit={@is_lead}
      />
    }
  </div>
}

view SettingList(listed: Lists, kind: Kind, rows: List<Coverage>, may_edit: Bool) {
  <section class="card stack kind-{kind.name}">
    <h2 class="kind-heading"><KindIcon kind={kind}/>{kind.plural}</h2>
    if rows.is_empty() { <p class="empty">"No {kind.name}s yet."</p> }
    <ul class="list">
      for row in rows key row.setting.id {
        <SettingRow
          row={row}
          reason_to_keep={listed.reason_to_keep(row.setting)}
          may_edit={may_edit}
        />
      }
    </ul>
    if may_edit { <NewSettingForm kind={kind}/> }
    <GroupList lists={listed} kind={kind} may_edit={may_edit}/>
  </section>
}

view SettingRow(row: Coverage, reason_to_keep: Text?, may_edit: Bool) {
  var is_renaming = false

  <li tabindex="-1" class.retired={row.setting.is_retired}>
    if @is_renaming {
      <RenameForm setting={row.setting} on.close={@is_renaming = false}/>
    } else {
      <div>
        <span class="setting-name">{row.setting.name}</span>
        <small class.warning={row.people == 0 and not row.setting.is_retired}>
          {describe(row)}
        </small>
        if may_edit
            and not row.is_used
            and not row.setting.is_retired
            and reason_to_keep is some(reason) {
          <small class="reason">{reason}</small>
        }
      </div>
      if may_edit {
        <button
          class="ghost icon small"
          aria-label="Rename {row.setting.name}"
          title="Rename"
          on.click={@is_renaming = true}
        >
          <Icon name={icons.pencil}/>
        </button>
        <RemoveButton setting={row.setting} is_used={row.is_used or reason_to_keep is not none}/>
      }
    }
  </li>
}

fn describe(row: Coverage) -> Text {
  if row.setting.is_retired { return "Retired, so not offered for new setups" }
  if row.people == 0 {
    "Nobody has it"
  } else {
    "{row.people.with_noun("person has", "people have")} it"
  }
}

view RemoveButton(setting: Setting, is_used: Bool) {
  live decision = calls.deciding_on(setting)

  if setting.is_retired {
    <button
      class="ghost small"
      aria-label="Restore {setting.name}"
      on.click={await Server.lists.set_retired(setting.id, false)}
    >
      "Restore"
    </button>
  } else if is_used {
    <button
      class="ghost small"
      aria-label="Retire {setting.name}"
      on.click={await Server.lists.set_retired(setting.id, true)}
    >
      "Retire"
    </button>
  } else {
    <button
      class="ghost small"
      aria-label="Delete {setting.name}"
      on.click={await Server.lists.delete(@decision.seen)}
    >
      "Delete"
    </button>
  }
}

view RenameForm(setting: Setting, on.close) {
  var draft = Draft<lists.SettingName>.of(setting.name)

  <form
    edits={edit @draft}
    key={setting.id}
    on.submit={
      await Server.lists.rename(setting.id, form)
      on.close()
    }
  >
    <div>
      <label>
        "New name"
        <input value={edit @draft} required autofocus/>
        <small>"Old replies will show it too. For a new version, add a setting."</small>
      </label>
    </div>
    <div class="row">
      <button class="primary">"Save"</button>
      <button type="button" on.click={on.close()}>"Cancel"</button>
    </div>
  </form>
}

view NewSettingForm(kind: Kind) {
  <form
    class="row"
    on.submit={
      await Server.lists.add(kind, form)
      form.reset()
    }
  >
    <div>
      <input name="name" aria-label="New {kind.name}" placeholder="New {kind.name}" required/>
    </div>
    <button aria-label="Add {kind.name}">"Add"</button>
  </form>
}
