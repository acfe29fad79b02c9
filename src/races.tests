// Calls that arrive at the same moment. One simulation of the whole server only gets through about
// ten orders, so each race is simulated once for each seed, which sets how its calls are staggered.
import calls { Edit, Seen }
import random
import sim { Seed }
import tasks
import server/scenarios { Reply, checkpoint, wait }
import ./discussion
import ./editing { in_use, is_locked_out }
import ./group { Group, retirement }
import ./main { play }
import ./names { renaming, taken }
import ./people { id_of, invited, leader, researcher }
import ./retirement_mail { mailed }
import ./overview
import ./words { ShortName }
import ./links
import ./formulas

// Makes `count` calls together, each starting within 2 ms.
fn race<T: Owned, E>(seed: Seed, count: Size, call: concurrent fn(Int) -> T fails E) -> List<T>
    fails E {
  var rng = random.new(seed)
  delays = List.filled_by(count, _ => 1ms * rng.below(3))
  simulate(only: [], () => tasks.map_index(count, i => {
    wait(delays[i])
    call(i)
  }))
}

fn is_stale(reply: Reply) -> Bool {
  reply.status() == 400 and reply.text_at("code") == "changed_elsewhere"
}

test "of two clashing links that are sent at once, exactly one is accepted" (seed: Seed)
    with scenarios {
  set_time_limit(2m)
  (sent, factors) =
    each((["A = 2 B", "B = 2 A"], ["2", "1/2"]), (["A = 1 B", "A = -1 B"], ["1", "-1"]))
  play(() => {
    (group, senders) = (Group(), [researcher("bo"), researcher("cy")])
    numbers = race(seed, 2, i => senders[i].send(group.recording(sent[i])))
    expect numbers.sorted() == [1, 2] and group.statuses() == "accepted held"

    // These are separate so that the report says if either sender never came first.
    if numbers[0] == 1 {
      expect group.factor("A", "B") == factors[0]
    } else {
      expect group.factor("A", "B") == factors[1]
    }
  })
}

test "of three links that only clash together, the last to arrive is held" (seed: Seed)
    with scenarios {
  set_time_limit(2m)
  play(() => {
    (group, senders) = (Group(), ["bo", "cy", "di"].map(name => researcher(name)))
    sent = [("A", "B"), ("B", "C"), ("C", "A")]
    numbers = race(seed, 3, i => senders[i].send(group.recording("{sent[i].0} = -1 {sent[i].1}")))
    expect numbers.sorted() == [1, 2, 3] and group.statuses() == "accepted accepted held"
    for i, (left, right) in sent {
      expect group.factor(left, right) == if numbers[i] == 3 { "1" } else { "-1" }
    }
  })
}

test "two leaders who settle a clash in different ways at once retire one link" (seed: Seed)
    with scenarios {
  set_time_limit(2m)
  play(() => {
    (group, leaders) = (Group.with_clash(), [leader(), invited("bo", :leader).0])
    chosen = [retirement(group.quantity, 2), retirement(group.quantity, 4)]
    replies = race(seed, 2, i => leaders[i].post_call(chosen[i]))
    if replies[0].status() < 300 {
      expect is_stale(replies[1])
        and group.statuses() == "accepted retired accepted accepted accepted"
    } else {
      expect is_stale(replies[0]) and replies[1].status() < 300
      expect group.statuses() == "accepted accepted accepted retired accepted"
    }
  })
}

// Link 2 is held. Retiring link 1 lets it in, and that decides what becomes of the new link.
test "a new link either stops a retirement, or is judged by what it left" (seed: Seed)
    with scenarios {
  set_time_limit(2m)
  (sent, if_link_is_first, if_retirement_is_first) = each(
    ("A = 2 B", "accepted held accepted", "retired accepted held"),
    ("A = 3 B", "accepted held held", "retired accepted accepted"),
  )

  play(() => {
    (group, boss) = (Group(), leader())
    group.record(["A = 2 B", "A = 3 B"])
    retiring_it = retirement(group.quantity, 1)
    replies = race(seed, 2, i => {
      if i == 0 { boss.post_call(retiring_it) } else { group.ann.post_call(group.recording(sent)) }
    })

    expect replies[1].body == "3"
    if replies[0].status() < 300 {
      expect group.statuses() == if_retirement_is_first and group.factor("A", "B") == "3"
    } else {
      expect is_stale(replies[0])
      expect group.statuses() == if_link_is_first and group.factor("A", "B") == "2"
    }
  })
}

// The new link would leave Trace failing from B to C, and the leader was told that it would stop.
test "another quantity's link either stops a retirement, or comes after it" (seed: Seed)
    with scenarios {
  set_time_limit(2m)
  play(() => {
    (group, boss) = (Group.for_formulas(), leader())
    _ = group.add_failing_trace()
    group.record_for("P g", "B = -1 C")
    retiring_it = retirement(group.quantities["P"], 1)
    seen = race(seed, 2, i => {
      if i == 0 {
        return if is_stale(boss.post_call(retiring_it)) { "refused" } else { "saved" }
      }

      group.record_for("R", "B = -1 C")
      group.about("P").statuses()
    })

    // The link's sender looks just after it's saved, and a retirement can't come any later.
    if seen[0] == "saved" {
      expect seen[1] == "retired accepted"
    } else {
      expect seen[1] == "accepted accepted"
    }

    expect group.about("P").statuses() == seen[1]
  })
}

test "a new link either stops its paper or quantity being removed, or is refused" (seed: Seed)
    with scenarios {
  set_time_limit(2m)
  play(() => {
    (group, bo) = (Group(), researcher("bo"))
    removing = group.removing(each("B", "R"))
    replies = race(seed, 2, i => {
      if i == 0 { group.ann.post_call(removing) } else { bo.post_call(group.recording("A = 2 B")) }
    })

    if replies[0].status() < 300 {
      expect replies[1].status() == 404 and bo.send(Server.overview.get()).recent.is_empty()
    } else {
      expect replies[0].contains("has to stay") and group.factor("A", "B") == "2"
    }
  })
}

test "an edit that's sent with a colleague's link is saved before it, or not at all" (seed: Seed)
    with scenarios {
  set_time_limit(2m)
  play(() => {
    (group, bo) = (Group(), researcher("bo"))
    (of_paper, of_quantity) = (group.renaming_paper("A", "Z"), group.renaming_quantity("R", "Z"))
    (is_paper, if_edited) = each((true, "Ricci scalar in Z"), (false, "Z in A"))
    outcomes = race(seed, 2, i => {
      if i == 1 {
        _ = bo.send(group.recording("A = 2 B"))
        return first_subject(group)
      }

      reply = if is_paper {
        group.ann.post_call(of_paper)
      } else {
        group.ann.post_call(of_quantity)
      }

      expect reply.status() == 200 or is_locked_out(reply)
      if reply.status() == 200 { "saved" } else { "refused" }
    })

    // The link still reads as it did just after it was saved.
    expect first_subject(group) == outcomes[1]
    if outcomes[0] == "saved" {
      expect outcomes[1] == if_edited
    } else {
      expect outcomes[1] == "Ricci scalar in A"
    }
  })
}

// What the left side of the group's first link is about.
fn first_subject(group: Group) -> Text {
  shown = group.ann.send(Server.links.get(group.quantity, 1))
  "{shown.quantity.name} in {shown.link.equation.left.paper}"
}

test "of a formula and the removal of what it uses, exactly one is saved" (seed: Seed)
    with scenarios {
  set_time_limit(2m)
  play(() => {
    (group, bo) = (Group.for_formulas(), researcher("bo"))
    removing = group.removing(each("T", "A"))
    replies = race(seed, 2, i => {
      if i == 0 {
        group.ann.post_call(removing)
      } else {
        bo.post_call(group.adding_formula("Dust", "A", "1 T = 0"))
      }
    })

    if replies[0].status() < 300 {
      expect replies[1].status() == 404 and group.formula_names().is_empty()
    } else {
      expect replies[0].contains("has to stay") and group.formula_names() == ["Dust"]
    }
  })
}

test "an edit that's sent with a colleague's formula is saved before it, or not at all" (seed: Seed)
    with scenarios {
  set_time_limit(2m)
  play(() => {
    (group, bo) = (Group.for_formulas(), researcher("bo"))
    renaming_it = group.renaming_paper("A", "Z")
    names = race(seed, 2, i => {
      if i == 1 {
        _ = bo.send(group.adding_formula("Dust", "A", "1 T = 0"))
        return copy bo.send(Server.formulas.list())[0].recorded.paper.name
      }

      reply = group.ann.post_call(renaming_it)
      expect reply.status() == 200 or reply.contains(in_use)
      if reply.status() == 200 { "Z" } else { "A" }
    })

    expect names[0] == names[1]
  })
}

test "of two formulas that are given one name at once, one is saved" (seed: Seed) with scenarios {
  set_time_limit(2m)
  play(() => {
    (group, sent) = (Group.for_formulas(), [ShortName("Dust"), ShortName("DUST")])
    replies = race(seed, 2, i => group.ann.post_call(group.adding_formula(sent[i], "A", "1 T = 0")))
    if replies[0].status() == 200 {
      expect replies[1].contains("already has that name") and group.formula_names() == ["Dust"]
    } else {
      expect replies[0].contains("already has that name") and group.formula_names() == ["DUST"]
    }
  })
}

test "of two researchers who choose one name at once, one gets it" (seed: Seed) with scenarios {
  set_time_limit(2m)
  play(() => {
    senders = [researcher("ann"), researcher("bo")]
    sent = [renaming(senders[0], "Emmy"), renaming(senders[1], "EMMY")]
    replies = race(seed, 2, i => senders[i].post_call(sent[i]))
    saved = leader().send(Server.people.list())[1..].map(it => copy it.name)
    if replies[0].status() == 200 {
      expect replies[1].contains(taken) and saved == ["Emmy", "bo"]
    } else {
      expect replies[0].contains(taken) and saved == ["ann", "EMMY"]
    }
  })
}

test "of two leaders who remove each other at once, one is left" (seed: Seed) with scenarios {
  set_time_limit(2m)
  is_demoted = each(true, false)
  play(() => {
    leaders = [leader(), invited("bo", :leader).0]
    targets = [id_of(leaders[0], "bo"), id_of(leaders[0], "admin")]
    succeeded = race(seed, 2, i => {
      removal = if is_demoted {
        Server.people.set_role(targets[i], :researcher)
      } else {
        Server.people.set_disabled(targets[i], true)
      }

      leaders[i].post_call(removal).status() == 200
    })

    expect succeeded[0] != succeeded[1]
    expect leaders.map(it => it.post_call(Server.people.list()).status() == 200) == succeeded
  })
}

test "a retirement and the link that it lets in are saved together, whatever fails" with scenarios {
  play(() => {
    group = Group.with_clash()
    retiring_it = retirement(group.quantity, 2)
    same_call = leader().with_header("idempotency-key", "retire-link-2")
    reply = simulate(() => same_call.post_call(retiring_it))
    (untouched, settled) =
      ("accepted accepted accepted held accepted", "accepted retired accepted accepted accepted")
    expect group.statuses() == settled
      or (group.statuses() == untouched and reply.end is not :status(200..=299))
    same_call.send(retiring_it)
    expect group.statuses() == settled
    expect group.ann.send(Server.links.get(group.quantity, 4)).released_by == 2
  })
}

test "two leaders who retire one link at once mail once, as does a comment that beats them" (
  seed: Seed,
) with scenarios {
  set_time_limit(2m)
  play(() => {
    (group, bo) = (Group(), researcher("bo"))
    leaders = [leader(), invited("lea", :leader).0]
    group.record(["A = 1 B"])
    (retiring_it, since) = (retirement(group.quantity, 1), checkpoint())
    are_saved = race(seed, 3, i => {
      if i < 2 { return leaders[i].post_call(retiring_it).status() < 300 }
      bo.post_call(Server.discussion.add(group.quantity, 1, "I agree.")).status() < 300
    })

    expect are_saved[0] != are_saved[1] and are_saved[2]
    retired = bo.send(Server.links.get(group.quantity, 1)).retirement else panic("it was saved")
    written_at = bo.send(Server.discussion.list(group.quantity, 1))[0].written_at
    if written_at < retired.retired_at {
      expect mailed(since) == "ann bo"
    } else if written_at > retired.retired_at {
      expect mailed(since) == "ann"
    } else {
      expect mailed(since) is "ann" | "ann bo"  // Within one instant, either may have been first.
    }
  })
}
