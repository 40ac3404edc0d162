// What leads and admins do to other people's accounts. Each can change those of a lower rank, and
// admins can also demote or disable each other. Nobody can do that to themselves, so an admin is
// always left.
//
// Nothing here sets a password or an address, since whoever can do that can sign in as anyone, and
// withdraw their replies. People choose their own passwords, by a link that's mailed to them.
import calls { Edit }
import server/backend { After, Staff, Tx }
import server/members
import server/password_reset
import ./access
import ./account
import ./account { UserName }
import ./account_mail
import ./names
import ./promises
import ./roles
import ./roles { Role }
import ./state { database, SavedInvitation, State }

// Everyone else is invited, so the first admin comes from the settings. If no admin can sign in, a
// new ADMIN_EMAIL adds another, who can then disable the old ones.
pub fn add_first_admin() {
  members.add_admin_from_env_with(
    "ADMIN_EMAIL",
    "ADMIN_PASSWORD",
    database,
    Role.admin.rank(),
    (draft, admin) => {
      draft.state.names.insert(admin.id, free_admin_name(draft.state, admin.id))
    },
  )
}

fn free_admin_name(db: State, id: Str) -> UserName {
  var name: UserName = "Admin", number = 1
  while names.namesake(db, id, name) is not none {
    number += 1
    name = UserName.of("Admin {number}") else panic("a number has few digits")
  }

  name
}

pub data Person {
  key id: Text,
  name: Text,
  email: Text,
  role: Role,
  is_invited: Bool,
  invited_by: Text?,
  is_disabled: Bool,
  may_change: Bool,
  may_correct_name: Bool,
}

export query list(staff: Staff) -> List<Person> {
  database.members().list().items.map(member => Person {
    id: member.id,
    name: account.name_of(database.state(), member.id),
    email: member.name,
    role: roles.with_rank(member.role),
    is_invited: member.invited,
    invited_by: database.state().invitations
      .get(member.id)
      .map(it => account.name_of(database.state(), it.sender_id)),
    is_disabled: member.disabled,
    may_change: member.role < staff.role
      or (member.role == staff.role and staff.role >= Role.admin.rank() and member.id != staff.id),
    may_correct_name: access.may_correct_name(staff.role, member.role),
  })
}

// Adds a member, and mails them a link. Until they've used it, inviting them again sends a new one.
// Checking the mail settings needs a port, which a transaction can't use. So this returns `After`,
// and Invitation's `save` is the transaction.
export mutation invite(_: Staff, name: UserName, email: Text, role: Role) -> After<Invitation, ()> {
  account_mail.check_can_send()
  After(Invitation { name, email, role })
}

data Invitation { name: UserName, email: Text, role: Role }

Invitation is backend.Change {
  fn save(self, staff: Staff, edit db: State, edit tx: Tx) {
    if @role is not :tester { roles.check_at_least(staff.role, :admin) }
    member = password_reset.invite(edit tx, @email, members.as_staff(staff), database)
    members.set_role(edit tx, member.id, @role.rank(), members.as_staff(staff), database)
    account.set_name(edit db, member.id, @name)
    db.invitations.put(member.id, SavedInvitation { sender_id: staff.id })
  }
}

export mutation withdraw(staff: Staff, edit db: State, edit tx: Tx, id: Text) {
  delete_invitation(staff, edit db, edit tx, id)
}

// Removes someone who hasn't accepted, which ends their link and frees their name and address.
fn delete_invitation(staff: Staff, edit db: State, edit tx: Tx, id: Str) {
  members.withdraw_invitation(edit tx, id, members.as_staff(staff), database)
  db.names.remove(id)
  db.departures.remove(id)
  db.invitations.remove(id)
}

// Otherwise someone who has lost their role could get it back under another address.
fn delete_invitations_from(staff: Staff, edit db: State, edit tx: Tx, sender_id: Text) {
  claim if succeeds {
    promises.ends_invitations(old db, db, sender_id)
      and db.invitations.count_by(it => it.sender, sender_id) == 0
  }

  claim promises.only_removes_people(old db, db)

  ids = db.invitations.all_with_key(it => it.sender, sender_id).keys()
  for done, deleted in ids {
    invariant promises.only_removes_people(old db, db)
    invariant every id: Text {
      (db.invitations.row(id), db.names.row(id))
        == if ids[..done].has(id) {
          (none, none)
        } else {
          ((old db).invitations.row(id), (old db).names.row(id))
        }
    }

    delete_invitation(staff, edit db, edit tx, deleted)
  }
}

// What they wrote is saved under their id, so it stays theirs and shows the new name.
export mutation correct_name(
  staff: Staff,
  edit db: State,
  edit tx: Tx,
  id: Text,
  change: Edit<UserName>,
) -> UserName {
  claim if succeeds { db.names.row(id) == result }
  claim db.names.differs_only_at((old db).names, id)
  claim promises.keeps_findings(old db, db)

  (some(member), some(saved)) = (tx.members.get(id), db.names.get(id))
    else fail calls.not_found("That invitation has been deleted.")
  if not access.may_correct_name(staff.role, member.role) {
    fail calls.forbidden("Only an admin can correct the name of a lead or an admin.")
  }

  name = change.over(saved)
  account.set_name(edit db, id, name)
  name
}

export mutation set_role(staff: Staff, edit db: State, edit tx: Tx, id: Text, role: Role) {
  claim if succeeds {
    if (old tx).members.get(id) is some(was) and role.rank() < was.role {
      promises.ends_invitations(old db, db, id)
    } else {
      identical(db, old db)
    }
  }

  roles.check_at_least(staff.role, :admin)
  is_demotion = tx.members.get(id) is some(member) and role.rank() < member.role
  members.set_role(edit tx, id, role.rank(), members.as_staff(staff), database)
  if is_demotion { delete_invitations_from(staff, edit db, edit tx, id) }
}

// For someone who has left. They're signed out and can't sign in, and their rows stay.
export mutation set_disabled(
  staff: Staff,
  edit db: State,
  edit tx: Tx,
  id: Text,
  is_disabled: Bool,
) {
  claim if succeeds and is_disabled { promises.ends_invitations(old db, db, id) }

  if is_disabled {
    members.disable(edit tx, id, members.as_staff(staff), database)
    delete_invitations_from(staff, edit db, edit tx, id)
    db.departures.put(id, tx.now)
  } else {
    members.enable(edit tx, id, members.as_staff(staff), database)
    db.departures.remove(id)
  }
}
