// The leads' list of accounts. For anyone else the query is refused, and they get the error page.
import avatar { Avatar }
import editing { Draft }
import icons { Icon }
import ../../src/account
import ../../src/people { Person }
import ../../src/roles { Role }
import ./layout { Field, Shell }

view PeopleScreen() at "/people" in Shell {
  live everyone = await Server.people.list()
  live is_admin = await Server.account.is_admin()

  <title>"People"</title>
  <header>
    <hgroup>
      <h1>"People"</h1>
      <p>
        "Only those who are invited can sign in. Disable someone who leaves, and their replies stay."
      </p>
    </hgroup>
  </header>
  <div class="with-aside">
    <ul class="list people">
      for person in @everyone { <PersonRow person={person} is_admin={@is_admin}/> }
    </ul>
    <InvitationForm is_admin={@is_admin}/>
  </div>
}

// The key lets its typing come back after a link, even if the list beside it has changed.
view InvitationForm(is_admin: Bool) {
  <form
    class="card"
    key={1}
    on.submit={
      await Server.people.invite(form)
      form.reset()
    }
  >
    <h2>"Invite someone"</h2>
    <Field label="Their name" name="name" required autocomplete="off"/>
    <Field label="Their email" name="email" type="email" required autocomplete="off"/>
    <label>
      "Their role"
      <select name="role">
        for role in Role.all.filter(it => is_admin or it is :tester) key role {
          <option value={role}>{role.name}</option>
        }
      </select>
    </label>
    if is_admin {
      <p class="muted">"An admin can demote or disable any other admin, including you."</p>
    }
    <button class="primary">"Invite"</button>
  </form>
}

view PersonRow(person: Person, is_admin: Bool) {
  var is_correcting = false

  <li tabindex="-1">
    <Avatar name={person.name}/>
    if @is_correcting {
      <NameForm person={person} on.close={@is_correcting = false}/>
    } else {
      <div>
        <span>
          "{person.name} "
          if person.role is not :tester { <span class="badge primary">{person.role.name}</span> }
          if person.is_invited { " " <span class="badge">"invited"</span> }
          if person.is_disabled { " " <span class="badge warning">"disabled"</span> }
        </span>
        <small>{person.email}</small>
        if person.invited_by is some(sender) { <small class="sender">"Invited by {sender}"</small> }
      </div>
      if person.may_correct_name {
        <button
          class="ghost icon small"
          aria-label="Correct the name of {person.email}"
          title="Correct name"
          on.click={@is_correcting = true}
        >
          <Icon name={icons.pencil}/>
        </button>
      }
      if person.may_change { <AccountButtons person={person} is_admin={is_admin}/> }
    }
  </li>
}

view AccountButtons(person: Person, is_admin: Bool) {
  for role in Role.all.filter(it => is_admin and it != person.role) key role {
    <button
      class="ghost small"
      aria-label="Make {person.email} {role.name}"
      on.click={await Server.people.set_role(person.id, role)}
    >
      "Make {role.name}"
    </button>
  }

  verb = if person.is_disabled { "Enable" } else { "Disable" }

  <button
    class="ghost small"
    aria-label="{verb} {person.email}"
    on.click={await Server.people.set_disabled(person.id, not person.is_disabled)}
  >
    {verb}
  </button>
  if person.is_invited {
    <button
      class="ghost small"
      aria-label="Delete {person.email}"
      on.click={await Server.people.withdraw(person.id)}
    >
      "Delete"
    </button>
  }
}

view NameForm(person: Person, on.close) {
  var draft = Draft<account.UserName>.of(person.name)

  <form
    edits={edit @draft}
    key={person.id}
    on.submit={
      await Server.people.correct_name(person.id, form)
      on.close()
    }
  >
    <div>
      <label>
        "Correct name"
        <input value={edit @draft} required autofocus autocomplete="off"/>
        <small>"Everything that {person.email} has written will show it too."</small>
      </label>
    </div>
    <div class="row">
      <button class="primary">"Save"</button>
      <button type="button" on.click={on.close()}>"Cancel"</button>
    </div>
  </form>
}
