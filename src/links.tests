import test_tabs { css }
import server/scenarios { anonymous, kill, start, wait }
import ./account { joined }
import ./group { Group }
import ./main { play }
import ./people { researcher }
import ./screens { fill_in_link, printed }

test "links multiply, and one that contradicts them is held out, even after a restart"
    with scenarios {
  play(() => {
    group = Group()
    group.record(["A = -1/2 B", "C = 3 B", "A = 1/6 C"])
    kill()
    start([])
    expect group.statuses() == "accepted accepted held"
    expect group.factor("A", "C") == "-1/6" and group.factor("C", "A") == "-6"
    expect group.factor("A", "D") == "unknown"
  })
}

test "links of different quantities have nothing to do with each other" with scenarios {
  play(() => {
    group = Group()
    other = group.about_new("Metric")
    group.record(["A = 2 B", "B = 2 C"])
    other.record(["A = 3 B"])
    expect other.statuses() == "accepted" and other.factor("A", "C") == "unknown"
  })
}

test "a link is saved once, even if the server crashes or its disk fails" with scenarios {
  play(() => {
    group = Group()
    same_call = group.ann.with_header("idempotency-key", "first-link")
    _ = simulate(() => same_call.post_call(group.recording("A = 2 B")))
    expect same_call.send(group.recording("A = 2 B")) == 1 and group.statuses() == "accepted"
  })
}

test "a link needs two different papers, a quantity and a member" with scenarios {
  play(() => {
    group = Group()
    expect group.record(["A = 1 A"]) fails e and e.message == "Choose two different papers."
    expect group.record([each("A = 1 Z", "Z = 1 A")]) fails e
      and e.message == "That paper isn't in the reference."
    expect Group { ..group, quantity: "missing" }.record(["A = 1 B"]) fails e
      and e.kind is :not_found
    expect joined("mal").send(group.recording("A = 1 B")) fails e and e.kind is :forbidden
    expect anonymous().send(group.recording("A = 1 B")) fails e and e.kind is :signed_out
    expect group.statuses() == ""
  })
}

// ## Through the page

test "a researcher records a link, and sees it both ways first" with scenarios, test_tabs {
  play(() => {
    _ = Group()
    tab = researcher("bo").open_tab("/record")
    fill_in_link(tab, "A", "-2/4", "B")
    expect printed(tab, ".equation") == ["R A = −1/2 × R B", "R B = −2 × R A"]
    expect tab.has_text(css(".alert"), "Nothing connects these two papers yet")
    tab.click("Record link")
    expect tab.texts(css("h1")) == ["Link 1 Accepted"]
    expect printed(tab, ".equation") == ["R A = −1/2 × R B"]
    expect tab.is_visible("Compared the definitions.") and tab.has_text(css("hgroup"), "bo")
  })
}

test "the form says whether a link agrees with the chain or will be held"
    with scenarios, test_tabs {
  play(() => {
    group = Group()
    group.record(["A = 2 B", "C = -3 B"])
    tab = group.ann.open_tab("/record")
    fill_in_link(tab, "A", "-2/3", "C")
    expect tab.has_text(css(".alert"), "This agrees with the chain through B")
    tab.type("equals this factor", "-3/2")
    expect printed(tab, ".alert")[0].starts_with("The chain through B gives −2/3")
    tab.click("Record link")
    expect tab.texts(css("h1")) == ["Link 3 Held"]
  })
}

test "a mistake in the form is explained, and nothing is saved" with scenarios, test_tabs {
  play(() => {
    group = Group()
    tab = group.ann.open_tab("/record")
    (factor, right, reason) = each(
      ("0.5", "B", "Enter a fraction"),
      ("0", "B", "Enter a fraction"),
      ("2", "A", "two different papers"),
    )
    fill_in_link(tab, "A", factor, right)
    tab.click("Record link")
    expect tab.has_text(css("form"), reason) and group.statuses() == ""
    expect tab.value("How did you check it?") == "Compared the definitions."
  })
}

test "a link is recorded once, whatever the network does" with scenarios, test_tabs {
  play(() => {
    group = Group()
    tab = group.ann.open_tab("/record")
    fill_in_link(tab, "A", "2", "B")
    tab.set_network(each(:lost_request(1), :lost_reply(1), :repeat(5s)))
    tab.click("Record link")
    wait(45s)
    expect group.statuses() == "accepted" and tab.texts(css("h1")) == ["Link 1 Accepted"]
  })
}

test "a link that looked fine is held if a clashing one overtakes it" with scenarios, test_tabs {
  play(() => {
    group = Group()
    tab = researcher("bo").open_tab("/record")
    fill_in_link(tab, "A", "2", "B")
    tab.set_network(:late_request(2s))
    tab.click("Record link")
    group.record(["A = -2 B"])
    wait(20s)
    expect tab.texts(css("h1")) == ["Link 2 Held"] and group.factor("A", "B") == "-2"
  })
}

test "a paper that's missing is added without leaving the form" with scenarios, test_tabs {
  play(() => {
    tab = Group().ann.open_tab("/record")
    fill_in_link(tab, "A", "3", "B")
    tab.click("Add a paper")
    tab.type("Short name", "Fock")
    tab.click("Save")

    // Moving on from a name chooses it, as Enter does.
    tab.type("times the one in", "fock")
    tab.press("tab")
    tab.click("Record link")
    expect tab.texts(css("h1")) == ["Link 1 Accepted"]
      and printed(tab, ".equation") == ["R A = 3 × R Fock"]
  })
}
