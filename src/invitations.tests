import calls { ExportCall }
import server/scenarios { TestClient, anonymous, checkpoint }
import ./account { mailed_code, signed_in }
import ./main { play }
import ./people { id_of, invited }
import ./reset
import ./roles { Role }

with scenarios

fn inviting(name: Str, role: Role = :teammate) -> ExportCall<()> {
  Server.people.invite(name, "{name}@example.com", role)
}

// Returns the code in the link that's mailed to them.
fn invite(sender: TestClient, name: Str, role: Role = :teammate) -> Text {
  since = checkpoint()
  sender.send(inviting(name, role: role))
  mailed_code(name, since)
}

fn accepting(code: Str) -> ExportCall<()> { Server.reset.set_password(code, "a-password") }

fn link_works(code: Str) -> Bool {
  status = anonymous().post_call(accepting(code)).status()
  expect status is 200 | 400
  status == 200
}

test "an admin who is disabled can't come back by an invitation to a spare address" {
  play(() => {
    (admin, (cy, cy_id)) = (signed_in("admin"), invited("cy", :admin))
    spares_link = invite(cy, "spare", role: :admin)
    admin.send(Server.people.set_disabled(cy_id, true))
    expect not link_works(spares_link)
  })
}
