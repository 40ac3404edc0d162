// One list's groups, which a lead can edit.
import calls
import editing { Draft }
import icons { Icon }
import text_search
import widgets/combobox { MultiSelect, Option }
import widgets/dialog
import ../../share/settings { Group, Kind, Lists, Setting, SettingId }
import ../../src/groups { GroupDetails }
import ./layout { Field }

pub view GroupList(lists: Lists, kind: Kind, may_edit: Bool) {
  live shown = lists.groups_of(kind)
  var is_adding = false

  <h3 class="kind-heading"><Icon name={icons.layers}/>"Groups of {kind.name}s"</h3>
  if @shown.is_empty() { <p class="muted">"There are none."</p> }
  <ul class="list groups">
    for group in @shown {
      <GroupRow lists={lists} group={group} may_edit={may_edit}/>
    }
  </ul>
  if may_edit {
    <button class="small" aria-label="Add a group of {kind.name}s" on.click={@is_adding = true}>
      <Icon name={icons.plus}/>"Add a group"
    </button>
  }
  if @is_adding {
    <dialog.AlertDialog aria-label="New group" class="group-dialog" on.close={@is_adding = false}>
      <NewGroupForm lists={lists} kind={kind} on.close={@is_adding = false}/>
    </dialog.AlertDialog>
  }
}

view GroupRow(lists: Lists, group: Group, may_edit: Bool) {
  live decision = calls.deciding_on(group)
  var is_editing = false

  <li tabindex="-1">
    <div>
      <span class="group-name">{group.name}</span>
      <small>{lists.describe(group.setting_ids)}</small>
    </div>
    if may_edit {
      <button
        class="ghost icon small"
        aria-label="Edit {group.name}"
        title="Edit"
        on.click={@is_editing = true}
      >
        <Icon name={icons.pencil}/>
      </button>
      <button
        class="ghost small"
        aria-label="Delete {group.name}"
        on.click={
          if await dialog.confirm(
            "Delete {group.name}?",
            detail: "Every fault loses the explanations that name it. Its settings and all replies stay.",
            accept: "Delete it",
            is_destructive: true,
          ) {
            await Server.groups.delete(@decision.seen)
          }
        }
      >
        "Delete"
      </button>
    }
    if @is_editing {
      <dialog.AlertDialog
        aria-label="Edit group"
        class="group-dialog"
        on.close={@is_editing = false}
      >
        <EditGroupForm lists={lists} group={group} on.close={@is_editing = false}/>
      </dialog.AlertDialog>
    }
  </li>
}

view NewGroupForm(lists: Lists, kind: Kind, on.close) {
  var draft = Draft<GroupDetails>.blank()

  <form
    edits={edit @draft}
    key={kind}
    on.submit={
      await Server.groups.add(kind, form)
      on.close()
    }
  >
    <h2>"New group of {kind.name}s"</h2>
    <GroupFields lists={lists} kind={kind} details={edit @draft} on.cancel={on.close()}/>
  </form>
}

view EditGroupForm(lists: Lists, group: Group, on.close) {
  var draft = Draft.of(GroupDetails { name: group.name, setting_ids: group.setting_ids })

  <form
    edits={edit @draft}
    key={group.id}
    on.submit={
      await Server.groups.update(group.id, form)
      on.close()
    }
  >
    <h2>"Edit {group.name}"</h2>
    <GroupFields lists={lists} kind={group.kind} details={edit @draft} on.cancel={on.close()}/>
  </form>
}

view GroupFields(lists: Lists, kind: Kind, edit details: Draft<GroupDetails>, on.cancel) {
  <p class="muted">"This applies at once to every fault, open or closed."</p>
  <Field label="Name" value={edit @details.name} required autofocus autocomplete="off"/>
  <SettingPicker lists={lists} kind={kind} ids={edit @details.setting_ids}/>
  <footer>
    <button class="primary">"Save"</button>
    <button type="button" on.click={on.cancel()}>"Cancel"</button>
  </footer>
}

// A chosen setting that someone else deletes meanwhile keeps a chip, so that it can be taken out.
view SettingPicker(lists: Lists, kind: Kind, edit ids: Draft<List<SettingId>>) {
  var typed = ""
  live chosen = (@ids.value() else []).map(id => option(lists, id))
  live found = lists.of_kind(kind).filter(it => text_search.contains(it.name, @typed))

  <div form-part={edit @ids}>
    <label for="group-settings">"Settings"</label>
    <MultiSelect
      id="group-settings"
      chosen={@chosen}
      options={@found.map(it => option(lists, it.id))}
      no_options="There's no such {kind.name} to add."
      on.search={@typed = value}
      on.change={@ids.set(value.filter_map(it => it.value.to_int()))}
    />
    <small class="muted">"Choose two or more, but not all."</small>
  </div>
}

fn option(lists: Lists, id: SettingId) -> Option {
  Option { value: "{id}", label: lists.find(id)?.name else "A deleted setting" }
}
