// How settings and groups are drawn. Each kind has the same icon and color everywhere.
import icons { Icon }
import widgets/menus
import ../../share/explanations { Explanation, everywhere }
import ../../share/settings { GroupId, Kind, Lists, SettingId }

pub view KindIcon(kind: Kind) {
  match kind {
    :browser => <Icon name={icons.app_window}/>
    :device => <Icon name={icons.monitor_smartphone}/>
    :language => <Icon name={icons.languages}/>
  }
}

pub view Chips(lists: Lists, ids: List<SettingId>) {
  <span class="chips">
    for id in ids key id { <Chip lists={lists} id={id}/> }
  </span>
}

pub view ExplanationChips(lists: Lists, explanation: Explanation) {
  <span class="chips">
    if explanation == everywhere {
      <span class="setting everywhere">
        <Icon name={icons.globe}/>{explanation.describe(lists)}
      </span>
    }
    for i, part in explanation.parts() key part {
      if i > 0 { <span class="muted">"+"</span> }
      match part {
        :setting(id) => <Chip lists={lists} id={id}/>
        :group(id) => <GroupChip lists={lists} id={id}/>
      }
    }
  </span>
}

view Chip(lists: Lists, id: SettingId) {
  setting = lists.find(id) else return

  <span class="setting kind-{setting.kind.name}">
    <KindIcon kind={setting.kind}/>{setting.name}
  </span>
}

// This opens on a press, since a phone has no hover.
pub view GroupChip(lists: Lists, id: GroupId) {
  group = lists.find_group(id) else return

  <menus.Popover
    class="plain setting group kind-{group.kind.name}"
    popup_label="The settings of {group.name}"
    popup_class="group-settings"
  >
    view label() { <Icon name={icons.layers}/>{group.name} }
    <p>"{group.name} is any one of these:"</p>
    <Chips lists={lists} ids={group.setting_ids}/>
  </menus.Popover>
}
