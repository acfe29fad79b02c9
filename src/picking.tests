// Choosing a paper or a quantity by typing its name.
import test_tabs { BrowserTab, css }
import server/scenarios
import ./links { Group, formulas }
import ./main { play }
import ./quantities { add_quantity }

// What the field shows afterward, with its spaces as they were saved.
fn chosen_by(tab: BrowserTab, field: Str, typed: Str, key: Str) -> Text {
  tab.type(field, typed)
  tab.press(key)
  tab.value(field)
}

test "a paper's whole name chooses it, however its spaces were saved" with scenarios, test_tabs {
  (typed, key) = (each("Hawking 1975", "HAWKING 1975"), each("tab", "enter"))
  play(() => {
    group = Group.named(["A", "Gibbons & Hawking 1975", "Hawking  1975"])
    tab = group.ann.open_tab("/record?quantity={group.quantity}&right={group.papers["A"]}")
    expect chosen_by(tab, "In this paper", "gibb", key) == "Gibbons & Hawking 1975"
    expect chosen_by(tab, "In this paper", typed, key) == "Hawking  1975"
    tab.type("equals this factor", "2")
    tab.type("How did you check it?", "Compared the definitions.")
    tab.click("Record link")
    expect group.factor("C", "A") == "2" and group.factor("B", "A") == "unknown"

    for (address, field) in [("/", "From"), ("/formulas/new", "From this paper")] {
      tab.visit(address)
      expect chosen_by(tab, field, typed, key) == "Hawking  1975"
    }
  })
}

test "an accent tells two names apart in any case, and a quantity is chosen as a paper is"
    with scenarios, test_tabs {
  key = each("tab", "enter")
  play(() => {
    group = Group.named(["Ost", "Öst"])
    for name in ["Conformal Ricci tensor", "Ricci  tensor"] { _ = add_quantity(group.ann, name) }
    tab = group.ann.open_tab("/record")
    expect chosen_by(tab, "In this paper", "öst", key) == "Öst"
    expect chosen_by(tab, "In this paper", "ost", key) == "Ost"
    expect chosen_by(tab, "Quantity", "ricci tensor", key) == "Ricci  tensor"
  })
}

test "the paper that a quantity is given in terms of is chosen by its whole name too"
    with scenarios, test_tabs {
  key = each("tab", "enter")
  play(() => {
    group = Group.named(["Adams", "Ost", "Öst"])
    group.record(["A = 2 B", "A = 3 C"])
    tab = group.ann.open_tab("/quantities/{group.quantity}")
    expect tab.value("In terms of") == "Adams"
    for (typed, name) in [("öst", "Öst"), ("ost", "Ost")] {
      expect chosen_by(tab, "In terms of", typed, key) == name
      expect formulas(tab, ".conventions tbody tr")[0] == "{name} R is the reference 0"
    }
  })
}
