// A formula in another paper's conventions.
import test_tabs { css }
import server/scenarios { kill, start }
import ./group { Group, einstein }
import ./main { play }
import ./screens { open_in, pick, printed }

// Returns the formula's id.
fn with_einstein(group: Group) -> Text {
  group.record_for("g T", "A = 1 B")
  group.record_for("P R", "A = -1 B")
  group.add_formula("Einstein", "A", einstein)
}

test "a formula is shown in the chosen paper, also after a reload and a restart"
    with scenarios, test_tabs {
  play(() => {
    group = Group.for_formulas()
    tab = group.ann.open_tab("/formulas/{with_einstein(group)}")
    expect tab.count(css(".converted, .empty")) == 0
    pick(tab, "Show it in", "B")
    for round in 0..3 {
      if round == 2 {
        kill()
        start([])
      }

      if round > 0 { tab.reload() }
      expect printed(tab, ".formula") == ["P −1/2 g R = 8 πG T", "−P + 1/2 g R = 8 πG T"]
      expect printed(tab, "mark") == ["−", "+ 1/2"] and tab.value("Show it in") == "B"
    }

    expect tab.texts(css("summary strong")) == ["Metric", "Ricci scalar", "Ricci tensor", "Stress"]
    expect printed(tab, "summary .equation")
      == ["g A = 1 × g B", "R A = −1 × R B", "P A = −1 × P B", "T A = 1 × T B"]
    pick(tab, "Show it in", "A")
    expect printed(tab, ".converted .formula") == ["P −1/2 g R = 8 πG T"]
      and tab.count(css("mark")) == 0
    tab.visit("/clashes")
    expect tab.count(css(".empty")) == 1 and tab.count(css("nav .badge")) == 0
  })
}

test "the quantities that don't convert are listed in place of the formula"
    with scenarios, test_tabs {
  play(() => {
    group = Group.for_formulas()
    tab = open_in(group, with_einstein(group), "C")
    expect tab.texts(css(".unconnected a")) == ["Metric", "Ricci scalar", "Ricci tensor", "Stress"]
    expect tab.count(css(".formula")) == 1
    group.record_for("g P R", "B = 1 C")
    tab.reload()
    expect tab.texts(css(".unconnected a")) == ["Stress"] and tab.count(css(".formula")) == 1
    tab.click(css(".unconnected a"))
    expect ["Quantity", "In this paper", "times the one in"].map(it => tab.value(it))
      == ["Stress", "A", "C"]
  })
}

test "powers and chains multiply, in the chosen paper's symbols, and convert back"
    with scenarios, test_tabs {
  play(() => {
    group = Group.for_formulas()
    group.record_for("x", "A = 1/2 B")
    group.record_for("x", "B = 1/3 C")
    group.record_for("x", "A = 7 C")  // This one is held.
    group.set_symbol("C", "x", "h^a")
    there = open_in(group, group.add_formula("There", "A", "18 x^2, -3/4 x^-1, 5 = 0"), "C")
    expect printed(there, ".formula") == ["18 x2 −3/4 x−1 + 5 = 0", "1/2 (ha)2 −9/2 (ha)−1 + 5 = 0"]
    expect printed(there, "mark") == ["1/2", "−9/2"]
    expect there.texts(css("summary .byline")) == ["Through B"]
    there.click(css("summary strong"))
    expect printed(there, ".steps .equation") == ["x A = 1/2 × x B", "x B = 1/3 × ha C"]

    back = open_in(group, group.add_formula("Back", "C", "1/2 x^2, -9/2 x^-1, 5 = 0"), "A")
    expect printed(back, ".converted .formula") == ["18 x2 −3/4 x−1 + 5 = 0"]
  })
}

// Python gives this for 999999999999 ** 9.
const ninth_power = "999999999991000000000035999999999916000000000125999999999874000000000083999999999964000000000008999999999999"

test "a coefficient keeps all its digits, and one that becomes 1 is still highlighted"
    with scenarios, test_tabs {
  (link, recorded, converted, highlighted) = each(
    ("A = 999999999999 B", "1 T^9 = 1", "{ninth_power} T9 = 1", ninth_power),
    ("A = -1 B", "-1 T = 1 T^2", "+T = T2", "+"),
  )

  play(() => {
    group = Group.for_formulas()
    group.record_for("T", link)
    tab = open_in(group, group.add_formula("Power", "A", recorded), "B")
    expect printed(tab, ".converted .formula") == [converted]
      and printed(tab, "mark") == [highlighted]
  })
}

test "a converted formula is copied as LaTeX, after the quantities that are disputed"
    with scenarios, test_tabs {
  play(() => {
    group = Group.for_formulas()
    tab = open_in(group, with_einstein(group), "B")
    group.record_for("x", "A = 1 B")
    group.record_for("x", "A = 2 B")  // This is held, but the formula has no coupling.
    tab.reload()
    tab.click("Copy as LaTeX")
    copied = "\\begin\{equation*}\n  -P + \\frac\{1}\{2} g R = 8 \\pi G T\n\\end\{equation*}"
    expect tab.copied() == copied and tab.texts(css(".converted h2")) == ["In B"]

    group.record_for("T P", "A = 2 B")
    tab.reload()
    tab.click("Copy as LaTeX")
    expect tab.copied() == "% Disputed: Ricci tensor\n% Disputed: Stress\n{copied}"
    expect tab.texts(css(".converted h2")) == ["In B Disputed"]
    pick(tab, "Show it in", "A")
    expect tab.texts(css(".converted h2")) == ["In A"]
  })
}

// This one needs a layout, so it runs in a real browser.
test "a long formula fits a phone, on every screen that shows it" with scenarios, test_tabs {
  set_time_limit(2m)
  play(() => {
    group = Group.for_formulas()
    group.record_for("g P R T", "A = 999999999999/7 B")
    side = List.filled(6, `-1/2 \pi~G g^-9 P^2 R T`).join(", ")
    id = group.add_formula("Long", "A", "1 T^9 = {side}", is_ticked: true)
    tab = group.ann.open_tab("/")
    tab.resize(390, 800)
    for address in [
      "/formulas",
      "/formulas/{id}?to={group.papers["B"]}",
      "/clashes",
      "/formulas/new",
    ] {
      tab.visit(address)
      expect not tab.overflows_horizontally(css("html, td, article, .blackboard"))
    }
  })
}
