// How symbols and fixed TeX look on the screen. These need a layout, so they run in a real browser.
import test_tabs { BrowserTab, css }
import server/scenarios
import ./group { Group }
import ./main { play }
import ./people { researcher }
import ./screens { open_in, printed }
import ./formulas

// A tab with the form for a new quantity, whose `output` previews this symbol.
fn previewing(symbol: Str) -> BrowserTab {
  tab = researcher("ann").open_tab("/quantities")
  tab.click("Add a quantity")
  tab.type("Usual symbol, in TeX", symbol)
  tab
}

test "a barred field and its time derivative are told apart in a formula"
    with scenarios, test_tabs {
  play(() => {
    group = Group.for_formulas()
    for (usual, symbol) in [("g", "H"), ("P", `\bar\phi`), ("R", `\dot{\bar\phi}`)] {
      for paper in ["A", "B"] { group.set_symbol(paper, usual, symbol) }
    }

    group.record_for("g P R", "A = 1 B")
    var typed = group.typed_formula("Slow roll", "A", "3 g R = -1 P", false)
    typed.right[0].fixed = "m^2"
    id = group.ann.send(Server.formulas.add(typed))
    tab = open_in(group, id, "B")
    shown = "3 H ϕ\u{304}\u{307} = −m2 ϕ\u{304}"
    expect printed(tab, ".formula") == [shown, shown]
    expect printed(tab, ".legend .symbol") == ["H", "ϕ\u{304}\u{307}", "ϕ\u{304}"]
    tab.click("Copy as LaTeX")
    expect (tab.copied() else "").contains(`3 H \dot{\bar\phi} = -m^2 \bar\phi`)
  })
}

test "each accent is over just what it was typed over" with scenarios, test_tabs {
  (typed, shown) = each(
    (`\dot{\vec{x}}`, "x\u{20d7}\u{307}"),
    (`\bar{\dot\phi}`, "ϕ\u{307}\u{304}"),
    (`\overline{\psi\chi}`, `\overline{ψχ}`),
    (`\bar\psi\chi`, "ψ\u{304}χ"),
    (`g_{\hat{a}b}`, "ga\u{302}b"),
  )

  play(() => { expect printed(previewing(typed), "output") == [shown] })
}

test "an outer accent is drawn above an inner one, and both over their letter"
    with scenarios, test_tabs {
  (typed, outer, inner) = each(
    (`\dot{\bar\phi}x`, "dot", "bar"),
    (`\bar{\dot\phi}x`, "bar", "dot"),
    (`g_{\dot{\vec{x}}b}`, "dot", "arrow"),
  )

  play(() => {
    tab = previewing(typed)
    [upper, lower] = [outer, inner].map(it => tab.bounding_box(css("output .{it}-accent")))
      else panic("there are two")
    letter = tab.bounding_box(css("output .accented"))
    expect upper.y + upper.height < lower.y
    for it in [upper, lower] {
      expect letter.x < it.x + it.width / 2.0 < letter.x + letter.width
    }
  })
}

test "a script H and a plain one are told apart in a formula" with scenarios, test_tabs {
  play(() => {
    group = Group.for_formulas()
    for (usual, symbol) in [("g", `\mathcal{H}`), ("P", "H")] {
      group.set_symbol("A", usual, symbol)
    }

    var typed = group.typed_formula("Conformal rate", "A", "1 g = 1 P", false)
    typed.right[0].fixed = "a"
    id = group.ann.send(Server.formulas.add(typed))
    tab = open_in(group, id, "A")
    expect printed(tab, ".formula") == ["ℋ = a H", "ℋ = a H"]
    expect printed(tab, ".legend .symbol") == ["ℋ", "H"]
    tab.click("Copy as LaTeX")
    expect (tab.copied() else "").contains(`\mathcal{H} = a H`)
  })
}

test "a font is on just what it was typed on" with scenarios, test_tabs {
  (typed, shown, bold) = each<(Str, Str, List<Text>)>(
    (`{\cal H}H`, "ℋH", []),
    (`\mathbf{p}p`, "pp", ["p"]),
    (`\dot{\mathcal{H}}`, "ℋ\u{307}", []),
    (`M_{\mathrm{Pl}}`, "MPl", []),
    (`\mathcal{\phi}`, `\mathcal{ϕ}`, []),
  )

  play(() => {
    tab = previewing(typed)
    expect printed(tab, "output") == [shown] and printed(tab, "output b") == bold
  })
}
