import test_tabs { css }
import server/scenarios { TestClient, anonymous, checkpoint, kill, start, wait }
import ./helpers/accounts { id_of, invite_as, invited, is_let_in, mailed_code, signed_in }
import ./main { play }
import ./people
import ./reset
import ./roles { Role }

test "an admin invites someone as staff, demotes them, and disables them"
    with scenarios, test_tabs {
  play(() => {
    (office, since) = (signed_in("admin").open_tab("/account"), checkpoint())
    office.click("People")
    office.type("Their name", "ann")
    office.type("Their email", "ann@example.com")
    office.type("Their role", "staff")
    office.click("Invite")
    anonymous().send(Server.reset.set_password(mailed_code("ann", since), "a-password"))

    ann = signed_in("ann")
    expect ann.send(Server.people.list()).size == 2
    office.click("Make ann@example.com member")
    expect ann.send(Server.people.list()) fails e and e.kind is :forbidden
    office.click("Disable ann@example.com")
    expect ann.send(Server.people.list()) fails e and e.kind is :signed_out
  })
}

test "staff can't give a role, or change their equals or an admin" with scenarios {
  play(() => {
    ((ann, _), _) = (invited("ann", :staff), invited("bo", :staff))
    inviting = Server.people.invite("cy", "cy@example.com", :staff)
    expect ann.send(inviting) fails e and e.kind is :forbidden
    for person in ann.send(Server.people.list()) {
      expect ann.send(Server.people.set_disabled(person.id, true)) fails e and e.kind is :forbidden
    }
  })
}

test "an admin can disable another, even the first, but not themselves" with scenarios {
  play(() => {
    ((ann, ann_id), first) = (invited("ann", :admin), signed_in("admin"))
    ann.send(Server.people.set_disabled(id_of(ann, "admin"), true))
    expect first.send(Server.people.list()) fails e and e.kind is :signed_out
    expect ann.send(Server.people.set_disabled(ann_id, true)) fails e and e.kind is :forbidden
  })
}

fn roles_listed(staff: TestClient) -> List<Text> {
  staff.send(Server.people.list()).map(person => "{person.name} {person.role.name}").sorted()
}

test "disabling an admin withdraws the invitations that nobody has accepted"
    with scenarios, test_tabs {
  play(() => {
    ((xia, xia_id), yan) = (invited("xia", :admin), signed_in("admin"))
    links = [invite_as(xia, "pat", :admin), invite_as(xia, "quin", :member)]
    expect is_let_in(invite_as(xia, "rae", :staff))
    other_link = invite_as(yan, "sam", :member)
    kill()
    start([])

    office = yan.open_tab("/people")
    office.click("Disable xia@example.com")
    expect not links.any(is_let_in)
    for name in ["pat", "quin"] {
      expect not office.has_text(css("main"), "{name}@example.com")
    }

    expect roles_listed(yan) == ["Admin admin", "rae staff", "sam member", "xia admin"]

    wait(1h)
    since = checkpoint()
    for name in ["pat", "quin"] {
      anonymous().send(Server.reset.send_link("{name}@example.com"))
    }

    wait(1m)
    expect since.outgoing_calls("MAIL").is_empty()
    expect is_let_in(other_link)

    yan.send(Server.people.set_disabled(xia_id, false))
    expect not links.any(is_let_in) and is_let_in(invite_as(yan, "pat", :member))
  })
}

test "a demotion withdraws someone's invitations, and a promotion doesn't" with scenarios {
  play(() => {
    ((xia, xia_id), yan) = (invited("xia", :admin), signed_in("admin"))
    as_admin = invite_as(xia, "pat", :admin)
    yan.send(Server.people.set_role(xia_id, :staff))
    expect not is_let_in(as_admin)
    as_staff = invite_as(xia, "quin", :member)
    for role in [Role.staff, :admin] { yan.send(Server.people.set_role(xia_id, role)) }
    expect is_let_in(as_staff)

    _ = invite_as(xia, "tom", :member)
    sent_again = invite_as(yan, "tom", :member)
    yan.send(Server.people.set_disabled(xia_id, true))
    expect is_let_in(sent_again)
  })
}

test "giving an invited person another role doesn't change who invited them"
    with scenarios, test_tabs {
  play(() => {
    ((sam, sam_id), admin) = (invited("sam", :staff), signed_in("admin"))
    link = invite_as(sam, "quin", :member)
    admin.send(Server.people.set_role(id_of(admin, "quin"), :admin))
    admin.send(Server.people.set_disabled(sam_id, true))
    expect not is_let_in(link)
    office = admin.open_tab("/people")
    expect office.has_text(css("main"), "sam@example.com")
    expect not office.has_text(css("main"), "quin@example.com")
  })
}
