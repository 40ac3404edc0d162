// The lists of browsers, devices and languages, which a lead can edit.
import ../../share/settings { Kind, Setting }
import ../../src/account
import ../../src/lists
import ./chips { KindIcon }
import ./layout { Shell }

view ListsScreen() at "/lists" in Shell {
  live all = await Server.lists.all()
  live is_lead = await Server.account.is_lead()

  <title>"Lists"</title>
  <header>
    <hgroup>
      <h1>"Lists"</h1>
      <p>"A setup is one setting from each list. Leads decide what's on them."</p>
    </hgroup>
  </header>
  <div class="columns">
    for kind in Kind.all {
      <SettingList kind={kind} settings={@all.of_kind(kind)} may_edit={@is_lead}/>
    }
  </div>
}

view SettingList(kind: Kind, settings: List<Setting>, may_edit: Bool) {
  <section class="card stack kind-{kind.name}">
    <h2 class="kind-heading"><KindIcon kind={kind}/>{kind.plural}</h2>
    if settings.is_empty() { <p class="empty">"No {kind.name}s yet."</p> }
    <ul class="list">
      for setting in settings { <li><span class="setting-name">{setting.name}</span></li> }
    </ul>
    if may_edit { <NewSettingForm kind={kind}/> }
  </section>
}

view NewSettingForm(kind: Kind) {
  <form
    class="row"
    on.submit={
      await Server.lists.add(kind, form)
      form.reset()
    }
  >
    <div>
      <input name="name" aria-label="New {kind.name}" placeholder="New {kind.name}" required/>
    </div>
    <button aria-label="Add {kind.name}">"Add"</button>
  </form>
}
