import test_tabs { css, open_tab }
import server/scenarios { TestClient, anonymous, checkpoint }
import ./account { joined, mailed_code, signed_in }
import ./attendance
import ./evenings { Evening, monday }
import ./main { play }
import ./people
import ./reset
import ./roles { Role }
import ./studio { book, instructor, march, post, seen_by, wait_until, yoga }

// Returns someone whom the admin has invited, and their account's id.
pub fn invited(name: Str, role: Role = :member) -> (TestClient, Text) {
  (admin, since) = (signed_in("admin"), checkpoint())
  admin.send(Server.people.invite(name, "{name}@example.com", role))
  anonymous().send(Server.reset.set_password(mailed_code(name, since), "a-password"))
  (signed_in(name), id_of(admin, name))
}

pub fn id_of(staff: TestClient, name: Str) -> Text {
  everyone = staff.send(Server.people.list())
  copy (everyone.first_where(it => it.email == "{name}@example.com") else panic("not listed")).id
}

test "an admin invites someone as an instructor, demotes them, and disables them"
    with scenarios, test_tabs {
  play(() => {
    (office, since) = (signed_in("admin").open_tab("/account"), checkpoint())
    office.click("People")
    office.click("Invite someone")
    office.type("Their name", "ann")
    office.type("Their email", "ann@example.com")
    office.type("Their role", "instructor")
    office.click("Invite")
    anonymous().send(Server.reset.set_password(mailed_code("ann", since), "a-password"))

    ann = signed_in("ann")
    expect ann.send(Server.people.list()).size == 2
    office.click("Change ann@example.com")
    office.click("Make member")
    expect ann.send(Server.people.list()) fails e and e.kind is :forbidden
    office.click("Change ann@example.com")
    office.click("Disable")
    office.click("Disable them")
    expect ann.send(Server.people.list()) fails e and e.kind is :signed_out
  })
}

test "an instructor can't give a role, or change their equals or an admin" with scenarios {
  play(() => {
    ((ann, _), _) = (invited("ann", :instructor), invited("bo", :instructor))
    inviting = Server.people.invite("cy", "cy@example.com", :instructor)
    expect ann.send(inviting) fails e and e.kind is :forbidden
    for person in ann.send(Server.people.list()) {
      expect ann.send(Server.people.set_disabled(person.id, true)) fails e and e.kind is :forbidden
    }
  })
}

test "an admin can disable another, even the first, but not themselves" with scenarios {
  play(() => {
    ((ann, ann_id), first) = (invited("ann", :admin), signed_in("admin"))
    ann.send(Server.people.set_disabled(id_of(ann, "admin"), true))
    expect first.send(Server.people.list()) fails e and e.kind is :signed_out
    expect ann.send(Server.people.set_disabled(ann_id, true)) fails e and e.kind is :forbidden
  })
}

test "disabling a member passes on their upcoming places, and isn't a late cancellation"
    with scenarios {
  play(() => {
    (ida, (ann, ann_id), bo) = (instructor(), invited("ann"), joined("bo"))
    [past, next, later] = [1, 2, 3].map(day => post(ida, yoga(capacity: 1, day))) else never
    for id in [past, next] { book(id, [ann, bo]) }
    book(later, [bo, ann])
    wait_until(march(2, 12))
    signed_in("admin").send(Server.people.set_disabled(ann_id, true))

    expect seen_by(bo, past).standing == :waiting(1)
    expect seen_by(bo, next).standing == :booked and seen_by(bo, later).waiting == 0
    expect ida.send(Server.attendance.register(next)).late.is_empty()
  })
}

test "only an admin disables or enables a member" with scenarios {
  play(() => {
    (Evening { id, ida, ann, cy, .. }, admin) = (monday(), signed_in("admin"))
    [disabling, enabling] =
      [true, false].map(it => Server.people.set_disabled(id_of(ida, "ann"), it)) else never
    for teacher in [ida, instructor("joe")] {
      expect teacher.send(disabling) fails e and e.kind is :forbidden
    }

    expect seen_by(ann, id).standing == :booked
    wait_until(march(2, 12))
    admin.send(disabling)
    expect seen_by(cy, id).standing == :booked
    expect ida.send(enabling) fails e and e.kind is :forbidden
    expect ida.send(Server.people.list()).filter(it => it.is_disabled).map(it => it.name) == ["ann"]
    admin.send(enabling)
    expect seen_by(signed_in("ann"), id).standing == :not_listed
  })
}

test "an instructor is only offered to invite a member, and to withdraw that"
    with scenarios, test_tabs {
  play(() => {
    (ida, admin, (_, ann_id), _) = (instructor(), signed_in("admin"), invited("ann"), joined("bo"))
    admin.send(Server.people.set_disabled(ann_id, true))
    admin.send(Server.people.invite("joe", "joe@example.com", :instructor))
    ida.send(Server.people.invite("cy", "cy@example.com", :member))
    admin.send(Server.people.set_disabled(id_of(admin, "cy"), each(false, true)))
    tab = ida.open_tab("/people")
    expect tab.is_visible("Invite someone") and tab.count(css("td button")) == 1
    tab.click("Change cy@example.com")
    expect tab.texts(css("[role=menuitem]")) == ["Withdraw invitation"]
    tab.click("Withdraw invitation")
    expect not tab.is_visible("cy@example.com")
  })
}
