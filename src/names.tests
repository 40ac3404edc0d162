import server/scenarios { checkpoint, consistently, start }
import ./account { mailed_code, signed_in }
import ./main { play }
import ./people { id_of, invited }

with scenarios

test "a name is refused while anyone else has it, whether they're active, invited or disabled" {
  play(() => {
    ((lee, _), _, (_, bo_id)) = (invited("Lee", :lead), invited("Ann"), invited("Bo"))
    lee.send(Server.people.set_disabled(bo_id, true))
    since = checkpoint()
    for (name, holder) in [
      ("ann", "Ann"),
      ("Ann\u{200b}", "Ann"),
      ("Admin", "Admin"),
      ("Bo", "Bo"),
    ] {
      expect lee.send(Server.people.invite(name, "new@example.com", :tester)) fails e
        and e.message
          == "Someone else is already called {holder}. Choose a name that tells them apart."
    }

    expect consistently(20s, () => since.outgoing_calls("MAIL").is_empty())
    inviting = Server.people.invite("Ann B", "annb@example.com", :tester)
    lee.send(inviting)
    (first_link, later) = (mailed_code("annb", since), checkpoint())
    lee.send(inviting)
    expect mailed_code("annb", later) != first_link

    inviting_another = Server.people.invite("Ann B", "new@example.com", :tester)
    expect lee.send(inviting_another) fails e and e.message.contains("already called Ann B.")
    lee.send(Server.people.withdraw(id_of(lee, "annb")))
    lee.send(inviting_another)
  })
}

test "an admin who is added at start-up gets the first free name" {
  play(() => {
    signed_in("admin").send(Server.people.invite("admin  4", "fourth@example.com", :tester))
    for mailbox in ["second", "third", "fifth"] { start(["ADMIN_EMAIL={mailbox}@example.com"]) }
    expect ["admin", "second", "third", "fifth"].map(
      it => signed_in(it).send(Server.account.my_name())
    ) == ["Admin", "Admin 2", "Admin 3", "Admin 5"]
  })
}
