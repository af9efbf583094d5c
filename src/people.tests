import test_tabs
import server/scenarios { TestClient, anonymous, checkpoint }
import ./account { mailed_code, signed_in }
import ./main { play }
import ./people
import ./reset
import ./roles { Role }

// Returns someone whom the admin has invited, and their account's id.
pub fn invited(name: Str, role: Role = :resident) -> (TestClient, Text) {
  (admin, since) = (signed_in("admin"), checkpoint())
  admin.send(Server.people.invite(name, "{name}@example.com", role))
  anonymous().send(Server.reset.set_password(mailed_code(name, since), "a-password"))
  (signed_in(name), id_of(admin, name))
}

fn id_of(staff: TestClient, name: Str) -> Text {
  everyone = staff.send(Server.people.list())
  copy (everyone.first_where(it => it.email == "{name}@example.com") else panic("not listed")).id
}

test "an admin invites a coordinator, demotes them, and disables them" with scenarios, test_tabs {
  play(() => {
    (office, since) = (signed_in("admin").open_tab("/account"), checkpoint())
    office.click("People")
    office.click("Invite someone")
    office.type("Their name", "ann")
    office.type("Their email", "ann@example.com")
    office.type("Their role", "coordinator")
    office.click("Invite")
    anonymous().send(Server.reset.set_password(mailed_code("ann", since), "a-password"))

    ann = signed_in("ann")
    expect ann.send(Server.people.list()).size == 2
    office.click("Make ann@example.com resident")
    expect ann.send(Server.people.list()) fails e and e.kind is :forbidden
    office.click("Disable ann@example.com")
    expect ann.send(Server.people.list()) fails e and e.kind is :signed_out
  })
}

test "a coordinator can't give a role, or change their equals or an admin" with scenarios {
  play(() => {
    ((ann, _), _) = (invited("ann", :coordinator), invited("bo", :coordinator))
    inviting = Server.people.invite("cy", "cy@example.com", :coordinator)
    expect ann.send(inviting) fails e and e.kind is :forbidden
    for person in ann.send(Server.people.list()) {
      expect ann.send(Server.people.set_disabled(person.id, true)) fails e and e.kind is :forbidden
    }
  })
}

test "an admin can disable another, even the first, but not themselves" with scenarios {
  play(() => {
    ((ann, ann_id), first) = (invited("ann", :admin), signed_in("admin"))
    ann.send(Server.people.set_disabled(id_of(ann, "admin"), true))
    expect first.send(Server.people.list()) fails e and e.kind is :signed_out
    expect ann.send(Server.people.set_disabled(ann_id, true)) fails e and e.kind is :forbidden
  })
}

test "a coordinator can't change someone's role by inviting them again" with scenarios {
  play(() => {
    (admin, (cora, _)) = (signed_in("admin"), invited("cora", :coordinator))
    admin.send(Server.people.invite("dan", "dan@example.com", :crew))
    as_resident = Server.people.invite("dan", "dan@example.com", :resident)
    expect cora.send(as_resident) fails e and e.kind is :forbidden
    expect admin.send(Server.people.list()).map(it => it.role) == [:admin, :coordinator, :crew]

    // An admin may, and then a coordinator can send the resident a new link.
    for sender in [copy admin, cora] { sender.send(as_resident) }
    expect admin.send(Server.people.list()).map(it => it.role) == [:admin, :coordinator, :resident]
  })
}

fn can_sign_in(name: Str) -> Bool {
  anonymous().post_call(Server.account.sign_in("{name}@example.com", "a-password")).status() == 200
}

test "only an admin enables a crew member, but a coordinator enables a resident"
    with scenarios, test_tabs {
  play(() => {
    (admin, (cora, _)) = (signed_in("admin"), invited("cora", :coordinator))
    ((_, dan_id), _) = (invited("dan", :crew), invited("bo"))
    if each(true, false) {
      admin.send(Server.people.set_disabled(dan_id, true))
    } else {
      cora.open_tab("/people").click("Disable dan@example.com")
    }

    expect cora.send(Server.people.set_disabled(dan_id, false)) fails e and e.kind is :forbidden
    tab = cora.open_tab("/people")
    expect not tab.is_visible("Enable dan@example.com") and not can_sign_in("dan")
    admin.open_tab("/people").click("Enable dan@example.com")
    expect can_sign_in("dan")

    tab.click("Disable bo@example.com")
    expect not can_sign_in("bo")
    tab.click("Enable bo@example.com")
    expect can_sign_in("bo")
  })
}

test "inviting a disabled crew member again doesn't enable them" with scenarios {
  play(() => {
    (admin, (cora, _)) = (signed_in("admin"), invited("cora", :coordinator))
    inviting = Server.people.invite("dan", "dan@example.com", :crew)
    admin.send(inviting)
    admin.send(Server.people.set_disabled(id_of(admin, "dan"), true))
    expect cora.post_call(inviting).status() == 409
    expect admin.send(Server.people.list()).map(it => it.is_disabled) == [false, false, true]
  })
}
