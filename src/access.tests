import calls { Edit }
import server/access_test { Customer }
import server/request_search
import server/scenarios { anonymous }
import server/two_worlds
import ./account { joined }
import ./links { Group, NewLink }
import ./main { play }
import ./papers { Citation, add_paper, citation_of }
import ./people { invited, leader, researcher }
import ./quantities { add_quantity }

// The whole group shares one reference, so this tests the roles. It finds each export by itself.
test "each route refuses those who may not use it" with scenarios {
  set_time_limit(5m)
  access_test.run(play, set_up_users, [
    :shared("/*"),
    // It needs an empty reference, so sample.tests tries each role.
    :untested("/_calls/sample/load"),
  ])
}

// Each of these plays a scene twice, changing only a secret, and fails if any route then sends an
// outsider something different.
test "only a leader can tell what a member's email address is" with scenarios {
  set_time_limit(5m)
  two_worlds.run(play, worlds => {
    (owner, bo) = (leader(), researcher("bo"))
    _ = worlds.secretly_either(
      owner: owner,
      outsiders: [bo, anonymous()],
      () => owner.post_call(Server.people.invite("Ann", "ann@example.com", :researcher)),
      () => owner.post_call(Server.people.invite("Ann", "amy@example.com", :researcher)),
    )
  })
}

test "someone who hasn't been let in can't tell what a link says" with scenarios {
  set_time_limit(5m)
  two_worlds.run(play, worlds => {
    (group, mal) = (Group(), joined("mal"))
    _ = worlds.secretly_either(
      owner: group.ann,
      outsiders: [copy mal, anonymous()],
      () => group.ann.post_call(group.recording("A = 2 B")),
      () => group.ann.post_call(group.recording("C = -3 D")),
    )
    asking = Server.links.outlook(group.quantity, group.papers["A"], group.papers["B"])
    expect mal.send(asking) fails e and e.kind is :forbidden
    expect anonymous().send(asking) fails e and e.kind is :signed_out
  })
}

// What a role may use is listed after `except`, so that a route that's added later is refused too.
const only_for_members = """
  /_calls/* except /_calls/account/* /_calls/reset/* /_calls/session /_calls/sign_out
  """

const only_for_leaders = "/_calls/people/* /_calls/retiring/*"

// This is called for each of two users, on one server.
fn set_up_users(name: Str) -> Customer {
  (member, newcomer, signed_out) = (researcher(name), joined("new-{name}"), joined("old-{name}"))
  expect signed_out.post("/_calls/sign_out", "").status() == 204
  (leaver, leaver_id) = invited("left-{name}")
  leader().send(Server.people.set_disabled(leaver_id, true))
  dated = Citation { ..citation_of("{name} 1999"), year: 1999, url: "https://example.com/{name}" }
  (left, right) = (member.send(Server.papers.add(dated)), add_paper(member, "{name} 2001"))
  _ = member.send(Server.papers.update(left, Edit.of(dated, Citation { ..dated, year: 1998 })))
  quantity = add_quantity(member, "{name}'s constant")
  for factor in ["2", "-2"] {
    _ = member.send(Server.links.record(NewLink {
      quantity,
      left,
      factor,
      right,
      note: "By {name}.",
    }))
  }

  _ = member.send(Server.links.outlook(quantity, left, right))
  Customer {
    people: [copy member],
    staff: [leader()],
    staff_only: ["/_calls/people/*", "/_calls/retiring/*"],
    refused: [
      (signed_out, "/_calls/account/me"),
      (leaver, only_for_members),
      (newcomer, only_for_members),
      (member, only_for_leaders),
    ],
  }
}

test "no request breaks a rule, or makes the server panic" (seed: request_search.Seed)
    with scenarios {
  set_time_limit(10m)
  request_search.run(play, seed, set_up_users)
}
