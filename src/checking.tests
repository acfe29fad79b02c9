import test_tabs { BrowserTab, css }
import server/scenarios { becomes_true }
import ./group { Group, add_paper }
import ./main { play }
import ./people { leader }
import ./screens { open_convert, open_in, pairs_shown, printed }
import ./words { ShortName }
import ./formulas

test "a formula that fails is on Clashes with its multipliers and links, until it's removed"
    with scenarios, test_tabs {
  play(() => {
    (group, tab) = (Group.for_formulas(), leader().open_tab("/clashes"))
    id = group.add_failing_trace()
    expect becomes_true(15s, () => tab.texts(css("nav .badge")) == ["1"])
    expect ["g", "R", "P"].all(it => group.about(it).statuses() == "accepted")
    expect tab.texts(css("article h2")) == ["Trace"] and tab.count(css(".empty")) == 0
    expect pairs_shown(tab) == ["A to B"]
    expect printed(tab, ".verdict > div") == ["R is multiplied by −1", "g−1 P is multiplied by 1"]
    expect tab.texts(css(".failure h3")) == ["Metric", "Ricci scalar", "Ricci tensor"]
    expect printed(tab, ".steps .equation")
      == ["g A = −1 × g B", "R A = −1 × R B", "P A = −1 × P B"]
    expect tab.texts(css(".steps .byline")) == ["Link 1, by ann", "Link 1, by ann", "Link 1, by bo"]
    expect tab.count(css(".steps button")) == 3

    hers = group.ann.open_tab("/clashes")
    expect hers.count(css(".steps button")) == 0
    hers.click("Trace")
    expect hers.has_text(css(".alert"), "This fails between A and B")
    group.ann.send(Server.formulas.remove(id))
    expect becomes_true(15s, () => tab.count(css("nav .badge, article")) == 0)
  })
}

test "failing formulas come once each, after the held links, and only if they're ticked"
    with scenarios, test_tabs {
  play(() => {
    group = Group.for_formulas()
    for name in [ShortName("Zeta"), "Écart", "alpha"] {
      _ = group.add_formula(name, "A", "1 x^2 = 1", is_ticked: true)
    }

    unticked = group.add_formula("Unticked", "A", "1 x^2 = 1")
    holding = group.add_formula("Holding", "A", "1 x^2 = 3 x^2", is_ticked: true)
    for link in ["A = 2 B", "B = 2 C", "A = 5 C"] { group.record_for("x", link) }
    tab = group.ann.open_tab("/clashes")
    expect tab.texts(css("article h2")) == ["Coupling", "alpha", "Écart", "Zeta"]
    expect tab.texts(css("nav .badge")) == ["4"]
    tab.visit("/formulas/{each(unticked, holding)}")
    expect tab.count(css(".alert")) == 0
  })
}

test "the pair that's shown is the alphabetically first, with its whole chain"
    with scenarios, test_tabs {
  play(() => {
    var group = Group.for_formulas()
    for name in [ShortName("Zee"), "Émile", "dirac"] {
      group.papers[name] = add_paper(group.ann, name)
    }

    _ = group.add_formula("Unit", "A", "1 x^2 = 1", is_ticked: true)
    for link in ["Zee = 1/2 dirac", "Émile = -1 Zee"] { group.record_for("x", link) }
    tab = group.ann.open_tab("/clashes")
    expect pairs_shown(tab) == ["dirac to Émile"] and printed(tab, ".multiplier") == ["4", "1"]
    expect printed(tab, ".steps .equation") == ["x dirac = 2 × x Zee", "x Zee = −1 × x Émile"]
  })
}

// Each formula has five chains of ten links.
test "after 500 links, a formula's chains are shown when they're asked for"
    with scenarios, test_tabs {
  set_time_limit(2m)
  play(() => {
    var group = Group.for_formulas()
    way = ["A", "D", "E", "F", "G", "H", "I", "J", "K", "L", "B"]
    for name in way[1..10] { group.papers[name] = add_paper(group.ann, ShortName(name)) }
    for i in 0..10 { group.record_for("g P R T x", "{way[i]} = 2 {way[i + 1]}") }
    for i in 0..10 {
      _ = group.add_formula("F{i}", "A", "1 g P R T = 1 x", is_ticked: true)
    }

    _ = group.add_formula("Last", "A", "1 T = 1 x^2", is_ticked: true)
    tab = leader().open_tab("/clashes")
    expect pairs_shown(tab) == List.filled(11, "A to B") and tab.count(css(".steps li")) == 500
    last = "article:last-of-type"
    expect printed(tab, "{last} .multiplier") == ["1024", "1048576"]

    tab.click("Show the chains of Last")
    expect tab.texts(css("{last} h3")) == ["Coupling", "Stress"]
    expect printed(tab, "{last} .steps .equation")
      == ["x", "T"].flat_map(it => List.filled_by(10, i => "{it} {way[i]} = 2 × {it} {way[i + 1]}"))
    expect tab.count(css("{last} .steps button")) == 20
  })
}

// ## Doubt

fn copied_comments(tab: BrowserTab) -> List<Text> {
  tab.click("Copy as LaTeX")
  (tab.copied() else "").cut_text(`\begin`).0.lines().map(it => Text(it))
}

test "a failing formula's quantities keep their factors, but are disputed and name it"
    with scenarios, test_tabs {
  play(() => {
    group = Group.for_formulas()
    id = group.add_failing_trace()
    group.record_for("T", "A = 2 B")
    tab = open_convert(group, "A", "B")
    factors: List<Text> = ["g A = −1 × g B", "R A = −1 × R B", "P A = −1 × P B", "T A = 2 × T B"]
    expect printed(tab, "summary .equation") == factors
    expect tab.count(css("summary .badge", text: "Disputed")) == 3
    for name in ["Metric", "Ricci scalar", "Ricci tensor", "Stress"] {
      tab.click(css("summary strong", text: name))
    }

    expect tab.texts(css(".alert a")) == ["Trace", "Trace", "Trace"]
    expect copied_comments(tab)
      == ["% Disputed: Metric", "% Disputed: Ricci scalar", "% Disputed: Ricci tensor"]

    group.ann.send(Server.formulas.remove(id))
    tab.reload()
    expect printed(tab, "summary .equation") == factors and tab.count(css("summary .badge")) == 0
    expect copied_comments(tab).is_empty()
  })
}

test "a converted formula is disputed by another that fails between the same papers"
    with scenarios, test_tabs {
  play(() => {
    group = Group.for_formulas()
    _ = group.add_failing_trace()
    group.record_for("P", "B = -1 C")
    square = group.add_formula("Square", "A", "3 P^2 = 1")
    tab = open_in(group, square, "B")
    expect printed(tab, ".converted .formula") == ["3 P2 = 1"] and tab.count(css("mark")) == 0
    expect tab.texts(css(".converted h2")) == ["In B Disputed"]
    expect copied_comments(tab) == ["% Disputed: Ricci tensor"]

    // The chain to C has a link that's in doubt, but Trace itself doesn't convert that far.
    expect open_in(group, square, "C").texts(css(".converted h2")) == ["In C"]
  })
}
