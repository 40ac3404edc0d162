// How settings are drawn. Each kind has the same icon and color everywhere.
import icons { Icon }
import ../../share/settings { Kind }

pub view KindIcon(kind: Kind) {
  match kind {
    :browser => <Icon name={icons.app_window}/>
    :device => <Icon name={icons.monitor_smartphone}/>
    :language => <Icon name={icons.languages}/>
  }
}
