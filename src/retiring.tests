import calls { ExportCall }
import test_tabs { BrowserTab, css }
import server/scenarios { kill, start, wait }
import ./group { Group, new_formula, retirement }
import ./main { play }
import ./people { leader, researcher }
import ./sample
import ./screens { open_convert, open_in, pairs_shown, printed }
import ./formulas

test "the leader retires a link in the loop, and the held one takes over"
    with scenarios, test_tabs {
  play(() => {
    (group, tab) = (Group.with_clash(), leader().open_tab("/clashes"))
    tab.click("Retire link 2")

    // A, B and E are on one side of link 2, and C and D on the other.
    expect tab.texts(css(".consequences li"))
      == ["Link 4 will be accepted.", "6 pairs of papers will convert by a different factor."]
    tab.type("Why is it being retired?", "C uses the other signature.")
    tab.click("Retire for good")
    expect tab.has_text(css(".empty"), "No link is held.")

    kill()
    start([])
    expect group.statuses() == "accepted retired accepted accepted accepted"
    expect group.factor("A", "D") == "2/5" and group.factor("C", "B") == "-1"
    tab.visit("/quantities/{group.quantity}/links/2")
    expect tab.has_text(css(".alert"), "Group leader retired this link")
    expect tab.is_visible("C uses the other signature.") and not tab.is_visible("Retire link 2")
    tab.visit("/quantities/{group.quantity}/links/4")
    expect tab.has_text(css(".alert"), "held until link 2 was retired")
    tab.visit("/quantities/{group.quantity}/links/3")
    expect tab.count(css(".alert")) == 0
  })
}

test "the leader is told when retiring changes nothing, or cuts papers off"
    with scenarios, test_tabs {
  play(() => {
    group = Group.with_clash()
    (number, told) = each(
      (4, "Every factor stays as it is."),
      (5, "Link 4 will still be held. 4 pairs of papers will no longer convert."),
    )

    tab = leader().open_tab("/quantities/{group.quantity}/links/{number}")
    tab.click(css("main > header button"))
    expect tab.texts(css(".consequences li")).join(" ") == told
  })
}

test "a researcher can't retire a link, even their own" with scenarios, test_tabs {
  play(() => {
    group = Group.with_clash()
    expect not group.ann.open_tab("/clashes").is_visible("Retire link 4")
    expect group.ann.send(retirement(group.quantity, 4)) fails e
      and e.message == "Only a leader can retire a link."
    expect group.statuses() == "accepted accepted accepted held accepted"
  })
}

test "a leader is stopped once if a link arrives while they decide" with scenarios, test_tabs {
  play(() => {
    (group, tab) = (Group.with_clash(), leader().open_tab("/clashes"))
    tab.click("Retire link 4")
    tab.type("Why is it being retired?", "A slip.")
    group.record(["D = 5/2 A"])
    wait(each(0s, 15s))
    tab.click("Retire for good")
    expect tab.has_text(css("dialog"), "changed since") and not group.statuses().contains("retired")
    expect tab.has_text(css(".consequences"), "Link 6 will still be held.")
    tab.click("Retire for good")
    expect group.statuses() == "accepted accepted accepted retired accepted held"
  })
}

test "a link that's retired or missing can't be retired" with scenarios {
  play(() => {
    group = Group.with_clash()
    retiring_it = retirement(group.quantity, 4)
    leader().send(retiring_it)
    expect leader().send(retiring_it) fails e and e.message == "That link has already been retired."
    expect retirement(group.quantity, each(0, 6, Int.min_value())) fails e and e.kind is :not_found
  })
}

// ## Formulas

fn told(tab: BrowserTab) -> List<Text> { tab.texts(css(".consequences li")) }

fn confirm(tab: BrowserTab) {
  tab.type("Why is it being retired?", "A sign slipped.")
  tab.click("Retire for good")
}

test "the leader is told that a formula will stop failing, and then it does"
    with scenarios, test_tabs {
  play(() => {
    group = Group.for_formulas()
    _ = group.add_failing_trace()
    square = group.add_formula("Square", "A", "3 P^2 = 1")
    group.record_for("P", "A = 1 B")
    tab = leader().open_tab("/clashes")
    expect group.about("P").statuses() == "accepted held" and tab.texts(css("nav .badge")) == ["2"]
    tab.click(css(".failure [aria-label='Ricci tensor'] button"))
    expect told(tab) == [
      "Link 2 will be accepted.",
      "1 pair of papers will convert by a different factor.",
      "The formula Trace will stop failing.",
    ]

    confirm(tab)
    expect tab.count(css(".empty")) == 1 and tab.count(css("article, nav .badge")) == 0
    hers = open_in(group, square, "B")
    expect printed(hers, ".converted .formula") == ["3 P2 = 1"] and hers.count(css(".badge")) == 0
  })
}

test "a retirement is refused if what was said of the formulas is no longer true"
    with scenarios, test_tabs {
  play(() => {
    group = Group.for_formulas()
    _ = group.add_failing_trace()
    group.record_for("P", "B = -1 C")
    tab = leader().open_tab("/clashes")
    tab.click(css(".failure [aria-label='Ricci tensor'] button"))
    lost = "2 pairs of papers will no longer convert."
    expect told(tab) == [lost, "The formula Trace will stop failing."]
    stale = retirement(group.quantities["P"], 1)

    group.record_for("g R", "B = 1 C")
    expect leader().send(stale) fails e and e.code == "changed_elsewhere"
    wait(each(0s, 15s))
    confirm(tab)
    expect tab.has_text(css("dialog"), "changed since")
    expect group.about("P").statuses() == "accepted accepted"
    expect open_convert(group, "A", "C").count(css("summary .badge")) == 0

    // A link that changes nothing that the leader was told doesn't stop them.
    expect told(tab) == [lost]
    _ = researcher("cy").send(group.about("T").recording("A = 2 B"))
    wait(each(0s, 15s))
    tab.click("Retire for good")
    expect group.about("P").statuses() == "retired accepted"
    expect pairs_shown(tab) == ["B to C"] and printed(tab, ".multiplier") == ["1", "−1"]
  })
}

test "adding or removing a formula stops a retirement only if it changes what was said"
    with scenarios {
  play(() => {
    group = Group.for_formulas()
    id = group.add_failing_trace()
    retiring_it = retirement(group.quantities["P"], 1)
    (change, is_refused) = each(("1 P^2 = 1", false), ("1 P = 1", true), ("remove", true))
    if change == "remove" {
      group.ann.send(Server.formulas.remove(id))
    } else {
      _ = group.add_formula("New", "A", change, is_ticked: true)
    }

    expect leader().post_call(retiring_it).contains("would begin or stop failing") == is_refused
    expect group.about("P").statuses() == if is_refused { "accepted" } else { "retired" }
  })
}

test "settling the sample's clash the wrong way makes a formula begin failing"
    with scenarios, test_tabs {
  play(() => {
    leader().send(Server.sample.load())
    typed =
      new_formula("Contraction", "mtw", "1 ricci = 1 metric^-1 riemann", holds_everywhere: true)
    _ = leader().send(Server.formulas.add(typed))
    tab = leader().open_tab("/clashes")
    expect tab.texts(css("nav .badge")) == ["1"]
    tab.click("Retire link 6")
    expect told(tab) == ["Every factor stays as it is."]
    tab.click("Keep it")
    tab.click("Retire link 4")
    expect told(tab).first() == "Link 6 will be accepted."
    expect told(tab).last() == "The formula Contraction will begin failing."
    confirm(tab)
    expect tab.texts(css("nav .badge")) == ["1"] and tab.texts(css("article h2")) == ["Contraction"]
    expect pairs_shown(tab) == ["Birrell & Davies to Carroll"]
    expect printed(tab, ".multiplier") == ["−1", "1"]
  })
}
