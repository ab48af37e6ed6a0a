import test_tabs { open_tab }
import server/scenarios { TestClient, anonymous, checkpoint, kill, start }
import ./account { mailed_code, signed_in }
import ./main { play }
import ./people
import ./reset
import ./roles { Role }

// Returns someone whom the admin has invited, and their account's id.
pub fn invited(name: Str, role: Role = :member) -> (TestClient, Text) {
  (admin, since) = (signed_in("admin"), checkpoint())
  admin.send(Server.people.invite(name, "{name}@example.com", role))
  anonymous().send(Server.reset.set_password(mailed_code(name, since), "a-password"))
  (signed_in(name), id_of(admin, name))
}

fn id_of(staff: TestClient, name: Str) -> Text {
  everyone = staff.send(Server.people.list())
  copy (everyone.first_where(it => it.email == "{name}@example.com") else panic("not listed")).id
}

test "a leader invites someone as quartermaster, demotes them, and disables and enables them"
    with scenarios, test_tabs {
  play(() => {
    (office, since) = (signed_in("admin").open_tab("/account"), checkpoint())
    office.click("People")
    office.type("Their name", "ann")
    office.type("Their email", "ann@example.com")
    office.type("Their role", "quartermaster")
    office.click("Invite")
    anonymous().send(Server.reset.set_password(mailed_code("ann", since), "a-password"))

    ann = signed_in("ann")
    expect ann.send(Server.people.list()).size == 2
    office.click("Change ann@example.com")
    office.click("Make member")
    expect ann.send(Server.people.list()) fails e and e.kind is :forbidden
    office.click("Change ann@example.com")
    office.click("Disable")
    expect ann.send(Server.people.list()) fails e and e.kind is :signed_out
    office.click("Change ann@example.com")
    office.click("Enable")
    expect signed_in("ann").send(Server.account.me()).role is :member
  })
}

test "a quartermaster can't give a role, or change their equals or a leader" with scenarios {
  play(() => {
    ((ann, _), _) = (invited("ann", :quartermaster), invited("bo", :quartermaster))
    inviting = Server.people.invite("cy", "cy@example.com", :quartermaster)
    expect ann.send(inviting) fails e and e.kind is :forbidden
    for person in ann.send(Server.people.list()) {
      expect ann.send(Server.people.set_disabled(person.id, true)) fails e and e.kind is :forbidden
    }
  })
}

test "a leader can disable another, even the first, but not themselves" with scenarios {
  play(() => {
    ((ann, ann_id), first) = (invited("ann", :leader), signed_in("admin"))
    ann.send(Server.people.set_disabled(id_of(ann, "admin"), true))
    expect first.send(Server.people.list()) fails e and e.kind is :signed_out
    expect ann.send(Server.people.set_disabled(ann_id, true)) fails e and e.kind is :forbidden
  })
}

test "a quartermaster can withdraw a member's invitation, but only until it's accepted"
    with scenarios {
  play(() => {
    ((quim, _), (ann, ann_id), since) =
      (invited("quim", :quartermaster), invited("ann"), checkpoint())
    quim.send(Server.people.invite("bo", "bo@example.com", :member))
    code = mailed_code("bo", since)
    quim.send(Server.people.withdraw(id_of(quim, "bo")))
    expect anonymous().send(Server.reset.set_password(code, "a-password")) fails _

    expect quim.send(Server.people.withdraw(ann_id)) fails e and e.code == "in_use"
    expect ann.send(Server.account.me()).name == "ann"
  })
}

test "a quartermaster can't demote an invited leader by inviting them again" with scenarios {
  play(() => {
    (quim, _) = invited("quim", :quartermaster)
    signed_in("admin").send(Server.people.invite("lea", "lea@example.com", :leader))
    expect quim.send(Server.people.invite("lea", "lea@example.com", :member)) fails e
      and e.kind is :forbidden
    expect quim.send(Server.people.withdraw(id_of(quim, "lea"))) fails e and e.kind is :forbidden
  })
}

test "someone who is invited again keeps their name" with scenarios {
  play(() => {
    admin = signed_in("admin")
    admin.send(Server.people.invite("bo", "bo@example.com", :member))
    expect invited("bo").0.send(Server.account.me()).name == "bo"
  })
}

test "a new ADMIN_EMAIL adds another leader, under a name of their own" with scenarios {
  play(() => {
    kill()
    start(["ADMIN_EMAIL=rescue@example.com"])
    me = signed_in("rescue").send(Server.account.me())
    expect me.name == "Admin 2" and me.role is :leader
  })
}
