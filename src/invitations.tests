// What becomes of an invitation when its sender is disabled or demoted.
import server/scenarios { TestClient, anonymous, checkpoint, consistently, kill, start }
import ./account { mailed_code, signed_in }
import ./main { play }
import ./people { id_of, invited }
import ./reset
import ./roles { Role }
import ./state { UserName }

with scenarios

// Returns the code in their link.
fn invite(sender: TestClient, name: UserName, role: Role = :tester) -> Text {
  since = checkpoint()
  sender.send(Server.people.invite(name, "{name.lower_ascii()}@example.com", role))
  mailed_code(name, since)
}

// Returns false if the link is refused.
fn accept(code: Str) -> Bool {
  anonymous().send(Server.reset.set_password(code, "a-password")) catch e {
    expect e.kind is :invalid
    return false
  }

  true
}

fn listed() -> List<Text> {
  signed_in("admin").send(Server.people.list()).map(it => it.name).sorted()
}

test "an admin who is disabled or demoted can't come back by an invitation that they sent" {
  play(() => {
    (admin, (zed, zed_id), (lee, _)) =
      (signed_in("admin"), invited("Zed", :admin), invited("Lee", :lead))
    (unas_link, wess_link) = (invite(zed, "Una", :admin), invite(lee, "Wes"))
    expect accept(invite(zed, "Vic"))
    kill()
    start([])

    is_demoted = each(false, true)
    if is_demoted {
      admin.send(Server.people.set_role(zed_id, :lead))
    } else {
      admin.send(Server.people.set_disabled(zed_id, true))
    }

    expect not accept(unas_link) and listed() == ["Admin", "Lee", "Vic", "Wes", "Zed"]
    since = checkpoint()
    anonymous().send(Server.reset.send_link("una@example.com"))
    expect consistently(20s, () => since.outgoing_calls("MAIL").is_empty())
    expect signed_in("vic").send(Server.account.my_name()) == "Vic" and accept(wess_link)

    admin.send(Server.people.set_role(zed_id, :admin))
    admin.send(Server.people.set_disabled(zed_id, false))
    expect not accept(unas_link) and not listed().has("Una")

    // Her name and her address are free.
    lee.send(Server.people.invite("Una", "another@example.com", :tester))
    lee.send(Server.people.invite("Someone else", "una@example.com", :tester))
  })
}
