import test_tabs { css, open_tab }
import server/scenarios { TestClient, anonymous, becomes_true, checkpoint }
import ./account { joined, mailed_code, signed_in }
import ./main { play }
import ./people
import ./reset
import ./roles { Role }

// Returns someone whom the leader has invited, and their account's id.
pub fn invited(name: Str, role: Role = :researcher) -> (TestClient, Text) {
  (inviter, since) = (leader(), checkpoint())
  inviter.send(Server.people.invite(name, "{name}@example.com", role))
  anonymous().send(Server.reset.set_password(mailed_code(name, since), "a-password"))
  (signed_in(name), id_of(inviter, name))
}

pub fn leader() -> TestClient { signed_in("admin") }
pub fn researcher(name: Str) -> TestClient { invited(name).0 }

pub fn id_of(staff: TestClient, name: Str) -> Text {
  everyone = staff.send(Server.people.list())
  copy (everyone.first_where(it => it.email == "{name}@example.com") else panic("not listed")).id
}

test "a leader invites another, demotes them, and disables them" with scenarios, test_tabs {
  play(() => {
    (office, since) = (leader().open_tab("/account"), checkpoint())
    office.click("People")
    office.type("Their name", "ann")
    office.type("Their email", "ann@example.com")
    office.type("Their role", "leader")
    office.click("Invite")
    anonymous().send(Server.reset.set_password(mailed_code("ann", since), "a-password"))

    ann = signed_in("ann")
    expect ann.send(Server.people.list()).size == 2
    office.click("Make ann@example.com researcher")
    expect ann.send(Server.people.list()) fails e and e.kind is :forbidden
    office.click("Disable ann@example.com")
    expect ann.send(Server.people.list()) fails e and e.kind is :signed_out
  })
}

test "a researcher can't invite anyone, give a role or disable anyone" with scenarios {
  play(() => {
    (ann, _) = (researcher("ann"), joined("bo"))
    inviting = Server.people.invite("cy", "cy@example.com", :researcher)
    expect ann.send(inviting) fails e and e.kind is :forbidden
    for person in leader().send(Server.people.list()) {
      expect ann.send(Server.people.set_role(person.id, :leader)) fails e and e.kind is :forbidden
      expect ann.send(Server.people.set_disabled(person.id, true)) fails e and e.kind is :forbidden
    }
  })
}

test "a leader can disable another, even the first, but not themselves" with scenarios {
  play(() => {
    ((ann, ann_id), first) = (invited("ann", :leader), leader())
    ann.send(Server.people.set_disabled(id_of(ann, "admin"), true))
    expect first.send(Server.people.list()) fails e and e.kind is :signed_out
    expect ann.send(Server.people.set_disabled(ann_id, true)) fails e and e.kind is :forbidden
  })
}

test "a withdrawn invitation lets nobody in, and frees its address" with scenarios, test_tabs {
  play(() => {
    (boss, since) = (leader(), checkpoint())
    boss.send(Server.people.invite("ann", "ann@example.com", :leader))
    code = mailed_code("ann", since)
    boss.open_tab("/people").click("Delete ann@example.com")
    expect boss.send(Server.people.list()).map(it => it.email) == ["admin@example.com"]
    expect anonymous().send(Server.reset.set_password(code, "a-password")) fails e
      and e.kind is :invalid
    expect joined("ann").send(Server.account.me()).role is :waiting
  })
}

test "only a leader withdraws an invitation, and not once it's accepted" with scenarios {
  play(() => {
    (ann, ann_id) = invited("ann")
    leader().send(Server.people.invite("bo", "bo@example.com", :researcher))
    expect ann.send(Server.people.withdraw(id_of(leader(), "bo"))) fails e and e.kind is :forbidden
    expect leader().send(Server.people.withdraw(ann_id)) fails e and e.code == "in_use"
    expect leader().send(Server.people.list()).map(it => it.name) == ["Group leader", "ann", "bo"]
  })
}

test "a newcomer waits until a leader lets them in" with scenarios, test_tabs {
  play(() => {
    tab = joined("ann").open_tab("/papers")
    expect tab.texts(css("h1")) == ["The group's leader hasn't let you in yet."]
    leader().open_tab("/people").click("Let ann@example.com in")
    expect becomes_true(15s, () => tab.texts(css("h1")) == ["Papers"])
    expect not tab.is_visible("People")
  })
}
