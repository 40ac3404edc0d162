// The setups that a person can test on.
import icons { Icon }
import ../../share/settings { Kind, Lists, Setup }
import ../../src/lists
import ../../src/setups
import ./chips { Chips }
import ./layout { Shell }

view SetupsScreen() at "/setups" in Shell {
  live mine = await Server.setups.mine()
  live all = await Server.lists.all()

  <title>"My setups"</title>
  <header>
    <hgroup>
      <h1>"My setups"</h1>
      <p>"What you can test on. You're only asked about a fault when one of these would help."</p>
    </hgroup>
  </header>
  <div class="with-aside">
    <div>
      if @mine.is_empty() { <p class="empty">"You have no setups yet."</p> }
      <ul class="list own-setups">
        for setup in @mine key setup { <SetupRow all={@all} setup={setup}/> }
      </ul>
    </div>
    <NewSetupForm all={@all}/>
  </div>
}

view SetupRow(all: Lists, setup: Setup) {
  <li>
    <Chips lists={all} ids={setup.ids()}/>
    <button
      class="ghost small end"
      aria-label="Remove {all.describe(setup.ids())}"
      on.click={await Server.setups.remove(setup)}
    >
      <Icon name={icons.x}/>"Remove"
    </button>
  </li>
}

view NewSetupForm(all: Lists) {
  <aside class="card stack">
    <h2>"Add a setup"</h2>
    if not all.can_make_a_setup() {
      <p class="muted">
        "A lead has to put a browser, a device and a language on "
        <a href="/lists">"the lists"</a>
        " first."
      </p>
    } else {
      <form
        on.submit={
          await Server.setups.add(form)
          form.reset()
        }
      >
        <label>
          "Browser" <select name="browser" required><Options all={all} kind={:browser}/></select>
        </label>
        <label>
          "Device" <select name="device" required><Options all={all} kind={:device}/></select>
        </label>
        <label>
          "Language" <select name="language" required><Options all={all} kind={:language}/></select>
        </label>
        <button class="primary">"Add setup"</button>
      </form>
    }
  </aside>
}

view Options(all: Lists, kind: Kind) {
  <option value="">"Choose a {kind.name}"</option>
  for setting in all.on_offer(kind) { <option value={setting.id}>{setting.name}</option> }
}
