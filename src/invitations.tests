// Sending and deleting invitations, and what becomes of one when its sender is disabled or demoted.
import calls { ExportCall }
import random
import tasks
import test_tabs { css }
import server/scenarios { TestClient, anonymous, checkpoint, consistently, kill, start, wait }
import ./account { mailed_code, signed_in }
import ./main { play }
import ./people { account_id, correcting, invited }
import ./reset
import ./roles { Role }
import ./state { UserName }
import ./team { Delay, hold_back, new_team }

with scenarios

// Returns the code in their link.
fn invite(sender: TestClient, name: UserName, role: Role = :tester) -> Text {
  since = checkpoint()
  sender.send(Server.people.invite(name, "{name.lower_ascii()}@example.com", role))
  mailed_code(name, since)
}

// Returns false if the link is refused.
fn accept(code: Str) -> Bool {
  anonymous().send(Server.reset.set_password(code, "a-password")) catch e {
    expect e.kind is :invalid
    return false
  }

  true
}

fn ousting(admins_id: Str, is_demoted: Bool) -> ExportCall<()> {
  if is_demoted { return Server.people.set_role(admins_id, :lead) }
  Server.people.set_disabled(admins_id, true)
}

fn listed() -> List<Text> {
  signed_in("admin").send(Server.people.list()).map(it => it.name).sorted()
}

test "a withdrawn invitation lets nobody in, and one that's been accepted can't be withdrawn" {
  play(() => {
    ((lee, _), (ann, ann_id)) = (invited("lee", :lead), invited("ann"))
    since = checkpoint()
    lee.send(Server.people.invite("bo", "bo@example.com", :tester))
    code = mailed_code("bo", since)
    lee.send(Server.people.withdraw(account_id(lee, "bo")))
    expect anonymous().send(Server.reset.set_password(code, "a-password")) fails e
      and e.kind is :invalid
    expect lee.send(Server.people.withdraw(ann_id)) fails e and e.kind is :invalid
    expect lee.send(Server.people.list()).map(it => it.name).sorted() == ["Admin", "ann", "lee"]
    expect ann.send(Server.account.my_name()) == "ann"
  })
}

test "People offers Delete for an invitation, and for nobody who has accepted" with test_tabs {
  play(() => {
    lee = new_team().lee
    _ = invite(lee, "Una")
    tab = lee.open_tab("/people")
    expect tab.is_visible("Disable bo@example.com") and not tab.is_visible("Delete bo@example.com")
    tab.click("Delete una@example.com")
    expect not tab.has_text(css(".people"), "Una") and not listed().has("Una")
  })
}

test "inviting someone again doesn't let a lead rename or demote them" {
  play(() => {
    (admin, (lee, _), _) = (signed_in("admin"), invited("lee", :lead), invited("ann"))
    admin.send(Server.people.invite("bo", "bo@example.com", :admin))
    before = admin.send(Server.people.list())
    for (name, code) in [("admin", "taken"), ("ann", "taken"), ("bo", "outranked")] {
      expect lee.send(Server.people.invite("Nobody", "{name}@example.com", :tester)) fails e
        and e.code == code
    }

    expect admin.send(Server.people.list()) == before
  })
}

test "a half-typed invitation is still there after the list of people has changed" with test_tabs {
  play(() => {
    tab = signed_in("admin").open_tab("/people")
    tab.type("Their name", "Ann")
    tab.type("Their email", "ann@example.com")
    tab.click("Lists")
    _ = invited("bo")
    tab.back()
    expect (tab.value("Their name"), tab.value("Their email")) == ("Ann", "ann@example.com")
  })
}

// ## When the sender is disabled or demoted

test "an admin who is disabled or demoted can't come back by an invitation that they sent" {
  play(() => {
    (admin, (zed, zed_id), (lee, _)) =
      (signed_in("admin"), invited("Zed", :admin), invited("Lee", :lead))
    (unas_link, wess_link) = (invite(zed, "Una", :admin), invite(lee, "Wes"))
    expect accept(invite(zed, "Vic"))
    kill()
    start([])

    admin.send(ousting(zed_id, is_demoted: each(false, true)))
    expect not accept(unas_link) and listed() == ["Admin", "Lee", "Vic", "Wes", "Zed"]
    since = checkpoint()
    anonymous().send(Server.reset.send_link("una@example.com"))
    expect consistently(20s, () => since.outgoing_calls("MAIL").is_empty())
    expect signed_in("vic").send(Server.account.my_name()) == "Vic" and accept(wess_link)

    admin.send(Server.people.set_role(zed_id, :admin))
    admin.send(Server.people.set_disabled(zed_id, false))
    expect not accept(unas_link) and not listed().has("Una")

    // Her name and her address are free.
    lee.send(Server.people.invite("Una", "another@example.com", :tester))
    lee.send(Server.people.invite("Someone else", "una@example.com", :tester))
  })
}

test "People says who sent each invitation last, and only ousting them deletes it" with test_tabs {
  play(() => {
    (admin, (zed, _), (lee, lee_id)) =
      (signed_in("admin"), invited("Zed", :admin), invited("Lee", :lead))
    _ = (invite(zed, "Una"), invite(zed, "Wes"))
    expect accept(invite(zed, "Vic"))
    latest_link = invite(lee, "Una")
    tab = admin.open_tab("/people")
    expect tab.texts(css(".people div:has(> .sender)")) == [
      "Una invited una@example.com Invited by Lee",
      "Wes invited wes@example.com Invited by Zed",
    ]

    tab.click("Disable zed@example.com")
    tab.click("Make lee@example.com admin")
    expect tab.texts(css(".sender")) == ["Invited by Lee"]
    is_accepted = each(false, true)
    if is_accepted { expect accept(latest_link) }
    admin.send(Server.people.set_role(lee_id, :tester))
    expect listed().has("Una") == is_accepted and not accept(latest_link)
  })
}

test "a new name, a new role and a new link leave an invitation its sender's" with test_tabs {
  play(() => {
    (admin, (zed, zed_id), (lee, _)) =
      (signed_in("admin"), invited("Zed", :admin), invited("Lee", :lead))
    _ = invite(zed, "Una")
    id = account_id(lee, "una")
    _ = lee.send(correcting(id, "Una", "Oona"))
    admin.send(Server.people.set_role(id, :lead))
    wait(11m)
    since = checkpoint()
    anonymous().send(Server.reset.send_link("una@example.com"))
    new_link = mailed_code("una", since)
    tab = admin.open_tab("/people")
    expect tab.texts(css(".people div:has(> .sender)"))
      == ["Oona lead invited una@example.com Invited by Zed"]

    admin.send(Server.people.set_disabled(zed_id, true))
    expect listed() == ["Admin", "Lee", "Zed"] and not accept(new_link)
  })
}

test "an invitation that's sent or accepted as its sender is ousted doesn't outlive that" (
  delays: List<Delay>,
  is_demoted: Bool,
) {
  play(() => {
    (admin, (zed, zed_id)) = (signed_in("admin"), invited("Zed", :admin))
    unas_link = invite(zed, "Una", :admin)
    calls = [
      (anonymous(), Server.reset.set_password(unas_link, "a-password")),
      (zed, Server.people.invite("Vic", "vic@example.com", :admin)),
      (admin, ousting(zed_id, is_demoted)),
    ]

    simulate(only: [], () => {
      statuses = tasks.map_index(3, i => {
        hold_back(delays, i)
        calls[i].0.post_call(calls[i].1).status()
      })

      expect statuses[2] == 200 and statuses.all(it => it < 500)
      expect listed() == if statuses[0] == 200 { ["Admin", "Una", "Zed"] } else { ["Admin", "Zed"] }
    })
  })
}

// ## Random days of inviting, accepting and ousting

// Someone on People, in a plain model of the rules about invitations in NOTES.md.
data Account {
  role: Role,
  is_disabled: Bool = false,
  sender: Text? = none,  // until they accept
  has_live_link: Bool = false,
}

type Accounts = Map<Text, Account>

type Move = invite(Role) | accept | delete | disable | enable | give(Role) | restart

// Returns false, and changes nothing, if the move should be refused.
fn make_move(edit all: Accounts, actor: Str, name: Str, move: Move) -> Bool {
  (own_role, found) = (all.get(actor)?.role else :tester, copy all.get(name))
  is_above = found?.role is none | some(:tester) or own_role is :admin
  if move is :invite(role) {
    if not is_above or (role is not :tester and own_role is not :admin) { return false }
    if found is some(it) and (it.sender is none or it.is_disabled) { return false }
    all[name] = Account { role, sender: actor, has_live_link: true }
    return true
  }

  was = found else return false
  if move is not :accept and (not is_above or actor == name) { return false }
  match move {
    :accept if was.has_live_link => all[name] = Account { role: was.role }
    :delete if was.sender is not none => _ = all.swap_remove(name)
    :disable => all[name] = Account { ..was, is_disabled: true, has_live_link: false }
    :enable => all[name] = Account { ..was, is_disabled: false }
    :give(role) if own_role is :admin => all[name] = Account { ..was, role }
    else => return false
  }

  if move is :disable or (move is :give(role) and role.rank() < was.role.rank()) {
    all.retain((_, it) => it.sender != name)
  }

  true
}

const everyone: List<UserName> = ["lee", "zed", "una", "vic", "wes"]

// Gives each move with who makes it and to whom, whether it's accepted, and the accounts after it.
fn plan_moves(seed: u64) -> List<(Text, UserName, Move, Bool, Accounts)> {
  var rng = random.new(seed), all = Accounts(), day = List<(Text, UserName, Move, Bool, Accounts)>()
  for name in ["admin", "zed"] { all[name] = Account { role: :admin } }
  all["lee"] = Account { role: :lead }
  for _ in 0..60 {
    move: Move = match rng.below(20) {
      0..=6 => :invite(Role.all[rng.below(2) * rng.below(3)])
      7 | 8 => :accept
      9 => :delete
      10 | 11 => :disable
      12..=14 => :enable
      15..=18 => :give(Role.all[rng.below(3)])
      else => :restart
    }

    // Most changes of role or standing are to Lee or Zed, and most other moves to the rest.
    is_for_staff = (move is :disable | :enable | :give(_)) != (rng.below(4) == 0)
    name = everyone[if is_for_staff { rng.below(2) } else { 2 + rng.below(3) }]
    staff =
      all.filter((_, it) => it.role is not :tester and it.sender is none and not it.is_disabled)
    actor = copy staff.keys()[rng.below(staff.size)]
    is_accepted = move is :restart or make_move(edit all, actor, name, move)
    day.push((actor, name, move, is_accepted, all))
  }

  day
}

test "an invitation works just until it's used or deleted, or its last sender is ousted" (
  seed: u64,
) {
  set_time_limit(5m)
  play(() => {
    (admin, _, _) = (signed_in("admin"), invited("zed", :admin), invited("lee", :lead))
    var links = Map<Text, Text>(), clients = Map<Text, TestClient>()
    for (actor, name, move, is_accepted, all) in plan_moves(seed) {
      if not clients.has(actor) { clients[actor] = signed_in(actor) }
      client = copy clients.get(actor) else panic("they've just signed in")
      id = admin.send(Server.people.list()).first_where(it => it.name == name)?.id else "gone"
      was_accepted = {
        match move {
          :invite(role) => links[name] = invite(client, name, role)
          :accept =>
            anonymous().send(Server.reset.set_password(links.get(name) else "", "a-password"))
          :delete => client.send(Server.people.withdraw(id))
          :disable | :enable => client.send(Server.people.set_disabled(id, move is :disable))
          :give(role) => client.send(Server.people.set_role(id, role))
          :restart => {
            kill()
            start([])
          }
        }

        true
      } catch e {
        expect e.kind is :invalid | :forbidden | :not_found
        false
      }

      expect was_accepted == is_accepted
      if is_accepted and move is :disable { _ = clients.swap_remove(name) }
      people = admin.send(Server.people.list())
      expect people.size == all.size
      for person in people {
        expect all.get(person.name.lower_ascii()) is some(it)
          and (person.role, person.is_disabled, person.is_invited)
            == (it.role, it.is_disabled, it.sender is not none)
          and person.invited_by.map(sender => sender.lower_ascii()) == it.sender
      }
    }
  })
}

// The test above would pass if nobody with an invitation out were ever ousted.
test "in four days, disabling and demoting each delete an invitation" {
  var causes = Set<Text>()
  for seed in 0..4 {
    day = plan_moves(u64(seed))
    for i in 1..day.size {
      if day[i].4.size < day[i - 1].4.size { _ = causes.add(day[i].2.name) }
    }
  }

  expect causes.has("disable") and causes.has("give")
}
