import test_tabs { css }
import server/scenarios { TestClient }
import ./main { play }
import ./people { researcher }
import ./words { ShortName }

// Returns the id of a new quantity, whose symbol is R.
pub fn add_quantity(member: TestClient, name: ShortName) -> Text {
  member.send(Server.quantities.add(Definition { name, symbol: "R", description: "" }))
}

test "a researcher adds a quantity, and its symbol is typeset" with scenarios, test_tabs {
  play(() => {
    ann = researcher("ann")
    tab = ann.open_tab("/quantities")
    expect tab.has_text(css("main"), "No quantities yet")
    _ = add_quantity(ann, "Ricci scalar")
    tab.click("Add a quantity")
    tab.type("Name", "ricci scalar")
    tab.type("Usual symbol, in TeX", `g_{\mu\nu}`)
    expect tab.texts(css("output sub")) == ["μν"]
    tab.click("Save")
    expect tab.has_text(css("form"), "Another quantity already has that name.")
    tab.type("Name", "Metric")
    tab.click("Save")
    expect tab.texts(css("tbody .row-link")) == ["Metric", "Ricci scalar"]
    expect tab.texts(css("tbody .symbol")) == ["gμν", "R"]
  })
}
