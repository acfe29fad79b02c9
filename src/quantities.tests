import test_tabs { css }
import server/scenarios { TestClient }
import ./group { Group, add_quantity, retirement }
import ./main { play }
import ./people { leader, researcher }
import ./screens { pick, printed }

test "a researcher adds a quantity, and its symbol is typeset" with scenarios, test_tabs {
  play(() => {
    ann = researcher("ann")
    tab = ann.open_tab("/quantities")
    expect tab.has_text(css("main"), "No quantities yet")
    _ = add_quantity(ann, "Ricci scalar")
    tab.click("Add a quantity")
    tab.type("Name", "ricci scalar")
    tab.type("Usual symbol, in TeX", `g_{\mu\nu}`)
    expect tab.texts(css("output sub")) == ["μν"]
    tab.click("Save")
    expect tab.has_text(css("form"), "Another quantity already has that name.")
    tab.type("Name", "Metric")
    tab.click("Save")
    expect tab.texts(css("tbody .row-link")) == ["Metric", "Ricci scalar"]
    expect tab.texts(css("tbody .symbol")) == ["gμν", "R"]
  })
}

test "a command that the page doesn't know is shown with its braces" with scenarios, test_tabs {
  play(() => {
    tab = researcher("ann").open_tab("/quantities")
    tab.click("Add a quantity")
    tab.type("Name", "Generator")
    tab.type("Usual symbol, in TeX", `\sqrt{2\pi}T_{\mathfrak{g}}x`)
    tab.click("Save")
    expect tab.texts(css("tbody .symbol")) == [`\sqrt{2π}T\mathfrak{g}x`]
    expect tab.texts(css("tbody sub")) == [`\mathfrak{g}`]
  })
}

test "two quantities can't share a name, whatever its case or spacing" with scenarios {
  play(() => {
    ann = researcher("ann")
    _ = add_quantity(ann, "Ricci scalar")
    expect add_quantity(ann, each(" ricci  SCALAR", "Ricci\u{a0}scalar")) fails e
      and e.message == "Another quantity already has that name."
  })
}

test "each paper is given in terms of the one that's chosen" with scenarios, test_tabs {
  play(() => {
    group = Group.with_clash()
    leader().send(retirement(group.quantity, 5))
    tab = group.ann.open_tab("/quantities")
    expect tab.texts(css("tbody td")) == ["Ricci scalar", "R", "5", "3", "1"]

    tab.click("Ricci scalar")
    expect tab.has_text(css(".alert"), "1 held link contradicts")
    expect printed(tab, ".conventions tbody tr") == [
      "A R is the reference 0",
      "B R = −2 × R in A 1",
      "C R = −6 × R in A 2",
      "D R = −15/2 × R in A 3",
      "E R isn't connected to A",
    ]

    pick(tab, "In terms of", "C")
    expect printed(tab, ".conventions tbody tr")[..4] == [
      "C R is the reference 0",
      "B R = 1/3 × R in C 1",
      "D R = 5/4 × R in C 1",
      "A R = −1/6 × R in C 2",
    ]
  })
}

test "a quantity's links are listed newest first, with their statuses" with scenarios, test_tabs {
  play(() => {
    group = Group.with_clash()
    leader().send(retirement(group.quantity, 5))
    tab = group.ann.open_tab("/quantities/{group.quantity}")
    expect tab.texts(css(".links tbody .badge"))
      == ["Retired", "Held", "Accepted", "Accepted", "Accepted"]
    expect printed(tab, ".links .equation")[..2] == ["R E = 7 × R A", "R A = 2/5 × R D"]
    tab.visit("/quantities/{add_quantity(group.ann, "Metric")}")
    expect tab.is_visible("Nobody has compared this between two papers yet.")
  })
}

test "the map has a line for each link that isn't retired" with scenarios, test_tabs {
  play(() => {
    group = Group.with_clash()
    leader().send(retirement(group.quantity, 5))
    tab = group.ann.open_tab("/quantities/{group.quantity}")
    expect tab.texts(css(".map .node")) == ["A", "B", "C", "D"]
    expect tab.texts(css(".map .edge")) == ["−1/2", "3", "4/5", "2/5"]
    expect tab.attribute(css(".map .held"), "aria-label") == "Link 4, held: A = 2/5 × D"

    // Link 2 says that C = 3 B, so its arrow ends at B, which is drawn after the four lines and A.
    b = ["cx", "cy"].map(it => tab.attribute(css(".map > g:nth-of-type(6) circle"), it) else "?")
    arrow = tab.attribute(css(".map > g:nth-of-type(2) polygon"), "transform") else ""
    expect arrow.starts_with("translate({b.join(" ")})")
  })
}

test "whoever added a quantity corrects it, and removes it while it has no links"
    with scenarios, test_tabs {
  play(() => {
    ann = researcher("ann")
    tab = ann.open_tab("/quantities/{add_quantity(ann, "Metirc")}")
    tab.click("Edit")
    tab.type("Name", "Metric")
    tab.click("Save")
    expect tab.texts(css("h1")) == ["Metric R"]
    tab.click("Remove")
    tab.click("Remove it")
    expect tab.has_text(css("main"), "No quantities yet")
  })
}

test "a quantity isn't changed by another researcher, or removed with links"
    with scenarios, test_tabs {
  play(() => {
    (group, bo) = (Group.with_clash(), researcher("bo"))
    expect not bo.open_tab("/quantities/{group.quantity}").is_visible("Edit")
    expect bo.send(group.renaming_quantity("R", "Z")) fails e and e.kind is :forbidden

    removing = group.removing("R")
    expect not group.ann.open_tab("/quantities/{group.quantity}").is_visible("Remove")
    expect bo.send(removing) fails e and e.kind is :forbidden
    expect group.ann.send(removing) fails e and e.message.contains("has to stay")
  })
}
