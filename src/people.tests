import test_tabs
import server/scenarios { checkpoint }
import ./main { play }
import ./helpers/accounts { accept_invitation, add_staff, signed_in, staff_id }

test "an admin invites someone as staff, promotes them, and disables them"
    with scenarios, test_tabs {
  play(() => {
    (office, since) = (signed_in("admin").open_tab("/account"), checkpoint())
    office.click("Team")
    office.type("Their name", "ann")
    office.type("Their email", "ann@example.com")
    office.type("Their role", "staff")
    office.click("Invite")

    ann = accept_invitation("ann", since)
    expect ann.send(Server.people.list()).size == 2
    expect not ann.send(Server.account.me()).is_admin
    office.click("Make ann@example.com admin")
    expect ann.send(Server.account.me()).is_admin
    office.click("Disable ann@example.com")
    expect ann.send(Server.people.list()) fails e and e.kind is :signed_out
  })
}

test "staff can't give a role, or change their equals or an admin" with scenarios {
  play(() => {
    ((ann, _), _) = (add_staff("ann", :staff), add_staff("bo", :staff))
    inviting = Server.people.invite("cy", "cy@example.com", :staff)
    expect ann.send(inviting) fails e and e.kind is :forbidden
    for person in ann.send(Server.people.list()) {
      expect ann.send(Server.people.set_disabled(person.id, true)) fails e and e.kind is :forbidden
    }
  })
}

test "an admin can disable another, even the first, but not themselves" with scenarios {
  play(() => {
    ((ann, ann_id), first) = (add_staff("ann", :admin), signed_in("admin"))
    ann.send(Server.people.set_disabled(staff_id(ann, "admin"), true))
    expect first.send(Server.people.list()) fails e and e.kind is :signed_out
    expect ann.send(Server.people.set_disabled(ann_id, true)) fails e and e.kind is :forbidden
  })
}
