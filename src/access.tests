import calls { Edit, Seen }
import server/access_test { Customer }
import server/request_search
import server/scenarios { anonymous }
import server/two_worlds
import ./account { joined }
import ./group { Group, add_paper, add_quantity, citation_of, new_formula, retirement }
import ./links { NewLink }
import ./main { play }
import ./names { renaming }
import ./papers { Citation, Paper }
import ./people { invited, leader, researcher }
import ./sample
import ./conversions
import ./quantities
import ./formulas

// The whole group shares one reference, so this tests the roles. It finds each export by itself.
test "each route refuses those who may not use it" with scenarios {
  set_time_limit(5m)
  access_test.run(play, set_up_reference, [:shared("/*")])
}

// Above, the sample is refused whoever asks, so a missing check of the role wouldn't fail the test.
test "only a leader's request loads the sample into an empty reference" with scenarios {
  set_time_limit(5m)
  access_test.run(play, set_up_empty, [
    :shared("/*"),
    // The test above covers these, which fill the reference or need something in it.
    :untested("/_calls/formulas/add"),
    :untested("/_calls/papers/add"),
    :untested("/_calls/papers/update"),
    :untested("/_calls/quantities/add"),
    :untested("/_calls/retiring/*"),
  ])
}

// Each of these plays a scene twice, changing only a secret, and fails if any route then sends an
// outsider something different.
test "only a leader can tell what a member's email address is" with scenarios {
  set_time_limit(5m)
  two_worlds.run(play, worlds => {
    (owner, bo) = (leader(), researcher("bo"))
    _ = worlds.secretly_either(
      owner: owner,
      outsiders: [bo, anonymous()],
      () => owner.post_call(Server.people.invite("Ann", "ann@example.com", :researcher)),
      () => owner.post_call(Server.people.invite("Ann", "amy@example.com", :researcher)),
    )

    // The test can't try every argument of the first by itself, or get the second to work.
    (quantity, left, right) = (add_quantity(bo, "Metric"), add_paper(bo, "A"), add_paper(bo, "B"))
    for outsider in [bo, anonymous()] {
      _ = outsider.post_call(Server.links.outlook(quantity, left, right))
      _ = outsider.post_call(Server.sample.load())
    }
  })
}

test "someone who hasn't been let in can't tell what a link says" with scenarios {
  set_time_limit(5m)
  two_worlds.run(play, worlds => {
    (group, mal) = (Group(), joined("mal"))
    _ = worlds.secretly_either(
      owner: group.ann,
      outsiders: [copy mal, anonymous()],
      () => group.ann.post_call(group.recording("A = 2 B")),
      () => group.ann.post_call(group.recording("C = -3 D")),
    )
    asking = Server.links.outlook(group.quantity, group.papers["A"], group.papers["B"])
    expect mal.send(asking) fails e and e.kind is :forbidden
    expect anonymous().send(asking) fails e and e.kind is :signed_out
  })
}

test "someone who hasn't been let in can't tell what a formula says" with scenarios {
  set_time_limit(5m)
  two_worlds.run(play, worlds => {
    (group, mal) = (Group.for_formulas(), joined("mal"))
    group.record_for("g", "A = 2 B")
    _ = worlds.secretly_either(
      owner: group.ann,
      outsiders: [copy mal, anonymous()],
      () => group.ann.post_call(group.adding_formula("Unit", "A", "1 g^2 = 1", is_ticked: true)),
      () => group.ann.post_call(group.adding_formula("Dust", "C", "1 T = 0")),
    )

    // The test can't try every argument of these by itself.
    (metric, a, b) = (group.quantities["g"], group.papers["A"], group.papers["B"])
    id = copy group.ann.send(Server.formulas.list())[0].id
    for outsider in [mal, anonymous()] {
      _ = outsider.post_call(Server.formulas.convert(id, b))
      _ = outsider.post_call(Server.conversions.between(a, b))
      _ = outsider.post_call(Server.links.outlook(metric, a, b))
      _ = outsider.post_call(Server.quantities.get(metric, a))
    }
  })
}

test "someone who hasn't been let in can't tell what a member's name is" with scenarios {
  set_time_limit(5m)
  two_worlds.run(play, worlds => {
    (group, mal) = (Group(), joined("mal"))
    _ = worlds.secretly_either(
      owner: group.ann,
      outsiders: [copy mal, anonymous()],
      () => group.ann.post_call(renaming(group.ann, "Emmy")),
      () => group.ann.post_call(renaming(group.ann, "Lise")),
    )

    // The test wouldn't guess the name by itself.
    expect mal.send(renaming(mal, "Emmy")) == "Emmy"
    expect joined("Emmy").send(Server.account.me()).name == "Emmy"
    asking = Server.links.outlook(group.quantity, group.papers["A"], group.papers["B"])
    for outsider in [mal, anonymous()] { _ = outsider.post_call(asking) }
  })
}

// What a role may use is listed after `except`, so that a route that's added later is refused too.
const only_for_members = """
  /_calls/* except /_calls/account/* /_calls/reset/* /_calls/session /_calls/sign_out
  """

const only_for_leaders: List<Text> = ["/_calls/people/*", "/_calls/retiring/*", "/_calls/sample/*"]

// A set-up is called for each of two users, on one server. This one removes what it adds.
fn set_up_empty(name: Str) -> Customer {
  (member, newcomer, signed_out) = (researcher(name), joined("new-{name}"), joined("old-{name}"))
  expect signed_out.post("/_calls/sign_out", "").status() == 204
  (leaver, leaver_id) = invited("left-{name}")
  leader().send(Server.people.set_disabled(leaver_id, true))
  spare = add_quantity(member, "{name}'s spare")
  definition = member.send(Server.quantities.get(spare, "")).definition
  member.send(Server.quantities.remove(spare, Seen.of(definition)))
  unused = Paper { id: add_paper(member, "{name} 2003"), citation: citation_of("{name} 2003") }
  member.send(Server.papers.remove(Seen.of(unused)))
  Customer {
    people: [copy member],
    staff: [leader()],
    staff_only: only_for_leaders,
    refused: [
      (signed_out, "/_calls/account/me"),
      (leaver, only_for_members),
      (newcomer, only_for_members),
      (member, only_for_leaders.join(" ")),
    ],
  }
}

fn set_up_reference(name: Str) -> Customer {
  customer = set_up_empty(name)
  member = customer.people[0]
  dated = Citation { ..citation_of("{name} 1999"), year: 1999, url: "https://example.com/{name}" }
  (left, right) = (member.send(Server.papers.add(dated)), add_paper(member, "{name} 2001"))
  _ = member.send(Server.papers.update(left, Edit.of(dated, Citation { ..dated, year: 1998 })))
  quantity = add_quantity(member, "{name}'s constant")
  for factor in ["2", "-2", "3"] {
    _ = member.send(Server.links.record(NewLink {
      quantity,
      left,
      factor,
      right,
      note: "By {name}.",
    }))
  }

  _ = member.send(Server.links.outlook(quantity, left, right))
  leader().send(retirement(quantity, 1))
  both = "2 {quantity}^2 {add_quantity(member, "{name}'s field")}"
  square = new_formula("{name}'s square", left, "{both} = {both}", holds_everywhere: true)
  member.send(Server.formulas.remove(member.send(Server.formulas.add(square))))
  _ = member.send(Server.formulas.add(square))
  customer
}

// The search can't follow a code in a mail or an invitation's id, so scenes cover these two.
const out_of_reach: [Str] = ["POST /_calls/reset/set_password", "POST /_calls/people/withdraw"]

test "no request breaks a rule, or makes the server panic" (seed: request_search.Seed)
    with scenarios {
  set_time_limit(10m)
  request_search.run(
    play,
    seed,
    set_up_reference,
    except: out_of_reach + ["POST /_calls/sample/load"],
  )
}

// The sample only loads into an empty reference. The search above covers the routes in `except`.
test "no request breaks a rule, before or after the sample is loaded" with scenarios {
  set_time_limit(10m)
  request_search.run(
    play,
    u8(each(0..6)),
    set_up_empty,
    except: out_of_reach + [
      "POST /_calls/discussion/add",
      "POST /_calls/formulas/add",
      "POST /_calls/formulas/remove",
      "POST /_calls/links/record",
      "POST /_calls/retiring/retire",
      "POST /_calls/papers/set_notation",
      "POST /_calls/papers/update",
      "POST /_calls/quantities/update",
    ],
  )
}
