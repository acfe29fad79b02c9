import test_tabs { BrowserTab, css }
import server/scenarios { becomes_true }
import ./formulas { Shelf, printed }
import ./main { play }
import ./papers { add_paper }
import ./people { leader, researcher }
import ./words { ShortName }
import ./clashes

pub const trace = "1 R = 1 g^-1 P"

// Trace fails from A to B, though no link is held. Returns its id.
pub fn with_failing_trace(shelf: Shelf) -> Text {
  id = shelf.add("Trace", "C", trace, is_ticked: true)
  shelf.record("g R", "A = -1 B")
  expect shelf.ann.send(Server.clashes.count()) == 0
  _ = researcher("bo").send(shelf.group("P").recording("A = -1 B"))
  id
}

// Each is such as "A to B".
pub fn pairs_shown(tab: BrowserTab) -> List<Text> {
  tab.texts(css(".failure hgroup p")).map(it => it.replace(".", "").split_text("from ").list()[1])
}

test "a formula that fails is on Clashes with its multipliers and links, until it's removed"
    with scenarios, test_tabs {
  play(() => {
    (shelf, tab) = (Shelf(), leader().open_tab("/clashes"))
    id = with_failing_trace(shelf)
    expect becomes_true(15s, () => tab.texts(css("nav .badge")) == ["1"])
    expect ["g", "R", "P"].all(it => shelf.group(it).statuses() == "accepted")
    expect tab.texts(css("article h2")) == ["Trace"] and tab.count(css(".empty")) == 0
    expect pairs_shown(tab) == ["A to B"]
    expect printed(tab, ".verdict > div") == ["Rismultipliedby−1", "g−1Pismultipliedby1"]
    expect tab.texts(css(".failure h3")) == ["Metric", "Ricci scalar", "Ricci tensor"]
    expect printed(tab, ".steps .equation") == ["gA=−1×gB", "RA=−1×RB", "PA=−1×PB"]
    expect tab.texts(css(".steps .byline")) == ["Link 1, by ann", "Link 1, by ann", "Link 1, by bo"]
    expect tab.count(css(".steps button")) == 3

    hers = shelf.ann.open_tab("/clashes")
    expect hers.count(css(".steps button")) == 0
    hers.click("Trace")
    expect hers.has_text(css(".alert"), "This fails between A and B")
    shelf.ann.send(Server.formulas.remove(id))
    expect becomes_true(15s, () => tab.count(css("nav .badge, article")) == 0)
  })
}

test "failing formulas come once each, after the held links, and only if they're ticked"
    with scenarios, test_tabs {
  play(() => {
    shelf = Shelf()
    for name in [ShortName("Zeta"), "Écart", "alpha"] {
      _ = shelf.add(name, "A", "1 x^2 = 1", is_ticked: true)
    }

    unticked = shelf.add("Unticked", "A", "1 x^2 = 1")
    holding = shelf.add("Holding", "A", "1 x^2 = 3 x^2", is_ticked: true)
    for link in ["A = 2 B", "B = 2 C", "A = 5 C"] { shelf.record("x", link) }
    tab = shelf.ann.open_tab("/clashes")
    expect tab.texts(css("article h2")) == ["Coupling", "alpha", "Écart", "Zeta"]
    expect tab.texts(css("nav .badge")) == ["4"]
    tab.visit("/formulas/{each(unticked, holding)}")
    expect tab.count(css(".alert")) == 0
  })
}

test "the pair that's shown is the alphabetically first, with its whole chain"
    with scenarios, test_tabs {
  play(() => {
    var shelf = Shelf()
    for name in [ShortName("Zee"), "Émile", "dirac"] {
      shelf.papers[name] = add_paper(shelf.ann, name)
    }

    _ = shelf.add("Unit", "A", "1 x^2 = 1", is_ticked: true)
    for link in ["Zee = 1/2 dirac", "Émile = -1 Zee"] { shelf.record("x", link) }
    tab = shelf.ann.open_tab("/clashes")
    expect pairs_shown(tab) == ["dirac to Émile"] and printed(tab, ".multiplier") == ["4", "1"]
    expect printed(tab, ".steps .equation") == ["xdirac=2×xZee", "xZee=−1×xÉmile"]
  })
}
