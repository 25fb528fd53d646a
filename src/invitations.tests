// What becomes of an invitation when its sender is disabled or demoted.
import server/scenarios { anonymous, checkpoint, kill, start, TestClient }
import ./account { mailed_code, signed_in }
import ./main { play }
import ./people { invited }
import ./reset
import ./roles { Role }

with scenarios

// Returns the code in the link that's mailed to them.
fn invite(sender: TestClient, name: Str, role: Role = :member) -> Text {
  since = checkpoint()
  sender.send(Server.people.invite(name, "{name}@example.com", role))
  mailed_code(name, since)
}

fn is_accepted(link: Text) -> Bool {
  reply = anonymous().post_call(Server.reset.set_password(link, "a-password"))
  expect reply.status() is 200 | 403
  reply.status() == 200
}

fn listed(staff: TestClient) -> List<Text> { staff.send(Server.people.list()).map(it => it.name) }

test "disabling someone withdraws their unaccepted invitations for good" {
  play(() => {
    (admin, (dee, dee_id), (lee, _)) =
      (signed_in("admin"), invited("dee", :admin), invited("lee", :librarian))
    (pat, quin) = (invite(dee, "pat", :admin), invite(dee, "quin"))
    expect is_accepted(invite(dee, "ray"))
    sam = invite(lee, "sam")
    kill()
    start([])

    admin.send(Server.people.set_disabled(dee_id, true))
    expect not is_accepted(pat) and not is_accepted(quin)
    expect listed(admin) == ["Admin", "dee", "lee", "ray", "sam"]
    expect signed_in("ray").send(Server.account.my_name()) == "ray"
    expect is_accepted(sam)

    admin.send(Server.people.set_disabled(dee_id, false))
    expect not is_accepted(pat)
    expect is_accepted(invite(admin, "pat"))
  })
}

test "lowering a role withdraws the invitations that they sent last, and raising it doesn't" {
  play(() => {
    (admin, (dee, dee_id), (lee, lee_id)) =
      (signed_in("admin"), invited("dee", :admin), invited("lee", :librarian))
    (pat, _, quin) = (invite(dee, "pat"), invite(dee, "quin"), invite(lee, "quin"))
    admin.send(Server.people.set_role(dee_id, :librarian))
    expect not is_accepted(pat)
    expect is_accepted(quin)

    (sam, tam) = (invite(lee, "sam"), invite(lee, "tam"))
    admin.send(Server.people.set_role(lee_id, :admin))
    expect is_accepted(sam)
    admin.send(Server.people.set_role(lee_id, :member))
    expect not is_accepted(tam)
  })
}
