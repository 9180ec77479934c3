import test_tabs { open_tab }
import server/scenarios { anonymous, checkpoint }
import ./main { play }
import ./people
import ./scenes {
  accepting, choose_for, disabling, id_of, inviting, joined, listed_id, mailed_code, signed_in,
}

test "an admin invites someone as a lead, demotes them, and disables them"
    with scenarios, test_tabs {
  play(() => {
    (office, since) = (signed_in("admin").open_tab("/account"), checkpoint())
    office.click("People")
    office.type("Their name", "ann")
    office.type("Their email", "ann@example.com")
    office.type("Their role", "lead")
    office.click("Invite")
    anonymous().send(accepting(mailed_code("ann", since)))

    ann = signed_in("ann")
    expect ann.send(Server.people.list()).size == 2
    choose_for(office, "ann", "Make teammate")
    expect ann.send(Server.people.list()) fails e and e.kind is :forbidden
    choose_for(office, "ann", "Disable")
    office.click("Disable them")
    expect ann.send(Server.people.list()) fails e and e.kind is :signed_out
  })
}

test "a lead can't give a role, or change their equals or an admin" with scenarios {
  play(() => {
    (ann, _) = (joined("ann", :lead), joined("bo", :lead))
    expect ann.send(inviting("cy", role: :lead)) fails e and e.kind is :forbidden
    for person in ann.send(Server.people.list()) {
      expect ann.send(disabling(person.id)) fails e and e.kind is :forbidden
    }
  })
}

test "an admin can disable another, even the first, but not themselves" with scenarios {
  play(() => {
    (ann, first) = (joined("ann", :admin), signed_in("admin"))
    ann.send(disabling(listed_id(ann, "admin")))
    expect first.send(Server.people.list()) fails e and e.kind is :signed_out
    expect ann.send(disabling(id_of(ann))) fails e and e.kind is :forbidden
  })
}
