import calls { Seen }
import test_tabs { css }
import server/scenarios { anonymous, kill, start }
import ./account { joined }
import ./group { Group, as_typed, einstein }
import ./main { play }
import ./papers { Notation, Paper }
import ./people { leader, researcher }
import ./quantities { Definition }
import ./clashes
import ./screens { printed }

test "a formula is saved once, even if the server crashes or its disk fails" with scenarios {
  play(() => {
    group = Group.for_formulas()
    same_call = group.ann.with_header("idempotency-key", "first-formula")
    _ = simulate(() => same_call.post_call(group.adding_formula("Einstein", "A", einstein)))
    id = same_call.send(group.adding_formula("Einstein", "A", einstein))
    kill()
    start([])
    [listed] = group.ann.send(Server.formulas.list()) else panic("there should be one")
    expect listed.id == id and listed.author == "ann" and listed.recorded.paper.name == "A"
    expect listed.recorded.formula.left.map(as_typed)
      == group.typed_formula("E", "A", einstein, false).left
  })
}

// The page's types can't hold most of these, so this writes the request by hand.
test "a formula that breaks a rule is refused with a reason" with scenarios {
  play(() => {
    group = Group.for_formulas()
    _ = group.add_formula("Einstein", "A", einstein)
    power = `{"quantity":"` + group.quantities["g"] + `","exponent":2}`
    term = `{"coefficient":"3","powers":[` + power + "]}"
    valid = `{"typed":{"name":"New","paper":"`
      + group.papers["A"]
      + `","note":"Seen.","left":[`
      + term
      + `],"right":[{"coefficient":"1","powers":[]}],"holds_everywhere":false}}`
    all_five = group.quantities.values().map(id => power.replace(group.quantities["g"], id))
    mistakes: List<(Text, Text, Text)> = [
      ("New", " einstein ", "already has that name"),
      ("Seen.", " ", "Write a few words"),
      (`"3"`, `"0"`, "Enter a fraction"),
      (`"3"`, `"0.5"`, "Enter a fraction"),
      (":2}", ":0}", "from -9 to 9, but not 0"),
      (":2}", ":10}", "from -9 to 9, but not 0"),
      (":2}", ":-10}", "from -9 to 9, but not 0"),
      (":2}", ":0.5}", "whole number"),
      (power, "{power},{power}", "each only once"),
      (power, all_five.join(","), "up to four quantities"),
      (term, List.filled(7, term).join(","), "up to six terms"),
      (power, "", "at least one quantity"),
      (group.papers["A"], "missing", "That paper isn't"),
      (group.quantities["g"], "missing", "That quantity isn't"),
    ]

    for (right, wrong, reason) in mistakes {
      reply = group.ann.post("/_calls/formulas/add", valid.replace(right, wrong))
      expect reply.status() == (if wrong == "missing" { 404 } else { 400 })
        and reply.contains(reason)
    }

    expect group.formula_names() == ["Einstein"]
    fullest = List.filled(6, term.replace(power, all_five[..4].join(","))).join(",")
    expect group.ann.post("/_calls/formulas/add", valid.replace(term, fullest)).status() == 200
  })
}

test "a visitor or a waiting person can't read, add or remove a formula" with scenarios {
  play(() => {
    group = Group.for_formulas()
    id = group.add_formula("Einstein", "A", einstein)
    for (outsider, status) in [(anonymous(), 401), (joined("mal"), 403)] {
      expect outsider.post_call(Server.formulas.list()).status() == status
      expect outsider.post_call(Server.formulas.get(id)).status() == status
      expect outsider.post_call(Server.clashes.failing()).status() == status
      expect outsider.post_call(Server.formulas.convert(id, group.papers["A"])).status() == status
      expect outsider.post_call(group.adding_formula("New", "A", "1 g = 0")).status() == status
      expect outsider.post_call(Server.formulas.remove(id)).status() == status
    }

    expect group.formula_names() == ["Einstein"]
  })
}

test "a formula's paper and quantities stay until its author or a leader removes it"
    with scenarios {
  play(() => {
    (group, bo) = (Group.for_formulas(), researcher("bo"))
    id = bo.send(group.adding_formula("Unit", "A", each("1 g^2 = 1", "1 = 1 g^2")))
    expect group.ann.send(Server.formulas.remove(id)) fails e and e.kind is :forbidden
    removals = [group.removing("A"), group.removing("g")]
    for it in removals {
      expect leader().send(it) fails e and e.message.contains("has to stay")
    }

    expect not leader().send(Server.papers.get(group.papers["A"])).may_remove
    expect not leader().send(Server.quantities.get(group.quantities["g"], "")).may_remove
    for it in [group.removing("B"), group.removing("x")] { group.ann.send(it) }

    (if each(true, false) { bo } else { leader() }).send(Server.formulas.remove(id))
    for it in removals { group.ann.send(it) }
    expect group.formula_names().is_empty()
  })
}

// ## Through the page

test "formulas are listed by name, as their papers write them" with scenarios, test_tabs {
  play(() => {
    group = Group.for_formulas()
    tab = group.ann.open_tab("/")
    tab.click("Formulas")
    expect tab.has_text(css("main"), "No formulas yet")
    group.set_symbol("C", "x", "h^a")
    group.set_symbol("C", "T", "t - 1")
    _ = group.add_formula("Trace", "C", "1 R = 1 g^-1 P", is_ticked: true)
    _ = group.add_formula("Einstein", "A", einstein)
    _ = group.add_formula("Quadratic", "C", "-1 x^2, -3/4 x^-1 T, -1, 1 = 0")
    tab.reload()
    expect tab.texts(css("tbody .row-link")) == ["Einstein", "Quadratic", "Trace"]
    expect printed(tab, "tbody .formula")
      == ["P −1/2 g R = 8 πG T", "−(ha)2 −3/4 (ha)−1 (t-1) −1 + 1 = 0", "R = g−1 P"]
    expect tab.texts(css("tbody .exponent")) == ["2", "−1", "−1"]
    expect tab.count(css("tbody .byline", text: "Holds in every paper")) == 1
  })
}

test "a formula's screen has its author and note, and only they or a leader can remove it"
    with scenarios, test_tabs {
  play(() => {
    group = Group.for_formulas()
    address = "/formulas/{group.add_formula("Einstein", "A", einstein)}"
    theirs = researcher("bo").open_tab(address)
    expect theirs.texts(css("hgroup p")) == ["From A, added by ann"]
    expect theirs.is_visible("From equation 1.") and not theirs.is_visible("Remove")
    expect printed(theirs, ".formula") == ["P −1/2 g R = 8 πG T"]
    expect printed(theirs, ".legend li")
      == ["g Metric", "R Ricci scalar", "P Ricci tensor", "T Stress"]

    tab = (if each(true, false) { group.ann } else { leader() }).open_tab(address)
    tab.click("Remove")
    tab.click("Remove it")
    expect tab.has_text(css("main"), "No formulas yet") and group.formula_names().is_empty()
  })
}
