// The form for a new formula.
import test_tabs { BrowserTab, css }
import server/scenarios { wait }
import ./group { Group, einstein }
import ./main { play }
import ./screens { pick, printed }

// `term` is a group of fields, such as "Left side, term 1".
fn type_in(tab: BrowserTab, term: Str, field: Str, text: Str) {
  tab.type(css("[aria-label='{term}'] {field}"), text)
}

fn add_power(tab: BrowserTab, term: Str, quantity: Str, exponent: Str) {
  tab.click("{term}: add a quantity")
  row = ".power-fields:nth-child({tab.count(css("[aria-label='{term}'] .power-fields"))})"
  type_in(tab, term, "{row} [role=combobox]", quantity)
  tab.press("enter")
  type_in(tab, term, "{row} [name$=exponent]", exponent)
}

// Leaves the form with 1 = 1.
fn begin(group: Group, name: Str) -> BrowserTab {
  tab = group.ann.open_tab("/formulas")
  tab.click("Add a formula")
  tab.type("Name", name)
  pick(tab, "From this paper", "A")
  tab.type("Note", "Equation 4.")
  tab
}

test "a formula is previewed in its paper's symbols, and saved as it looked"
    with scenarios, test_tabs {
  play(() => {
    group = Group.for_formulas()
    group.set_symbol("A", "T", `\Theta`)
    tab = begin(group, "Einstein")
    add_power(tab, "Left side, term 1", "Ricci tensor", "1")
    for _ in 0..2 { tab.click("Left side: add a term") }
    type_in(tab, "Left side, term 3", "[name$=coefficient]", "-2/4")
    for name in ["Metric", "Coupling", "Ricci scalar"] {
      add_power(tab, "Left side, term 3", name, if name == "Metric" { "-1" } else { "1" })
    }

    type_in(tab, "Right side, term 1", "[name$=coefficient]", "8")
    type_in(tab, "Right side, term 1", "[name$=fixed]", `\pi G`)
    add_power(tab, "Right side, term 1", "Stress", "2")
    expect printed(tab, ".formula") == ["P + 1 −1/2 g−1 x R = 8 πG Θ2"]

    tab.click("Left side, term 3: remove quantity 2")
    tab.click("Left side, term 2: remove")
    expect printed(tab, ".formula") == ["P −1/2 g−1 R = 8 πG Θ2"]
    is_ticked = each(true, false)
    if is_ticked { tab.click("Holds in every paper") }
    tab.set_network(:lost_reply(1))
    tab.click("Add formula")
    wait(45s)
    expect tab.texts(css("h1")) == ["Einstein"]
      and printed(tab, ".formula") == ["P −1/2 g−1 R = 8 πG Θ2"]
    expect tab.is_visible("Equation 4.") and tab.is_visible("Holds in every paper") == is_ticked
    expect group.formula_names() == ["Einstein"]
  })
}

test "a side with no terms is 0, and the form stops at six terms and four quantities"
    with scenarios, test_tabs {
  play(() => {
    tab = begin(Group.for_formulas(), "Long")
    tab.click("Right side, term 1: remove")
    for _ in 0..5 { tab.click("Left side: add a term") }
    for name in ["Metric", "Coupling", "Stress", "Ricci scalar"] {
      add_power(tab, "Left side, term 6", name, "1")
    }

    expect tab.is_disabled("Left side: add a term")
      and tab.is_visible("A side can have up to six terms.")
    expect tab.is_disabled("Left side, term 6: add a quantity")
      and tab.is_visible("A term can have up to four quantities.")
    tab.click("Add formula")
    expect tab.texts(css("h1")) == ["Long"]
      and printed(tab, ".formula") == ["1 + 1 + 1 + 1 + 1 + g x T R = 0"]
  })
}

test "a mistake in a formula is explained, and nothing is saved" with scenarios, test_tabs {
  (mistake, text, reason) = each(
    ("Name", " einstein ", "Another formula already has that name."),
    ("Note", " ", "Write a few words"),
    ("coefficient", "0", "Enter a fraction"),
    ("coefficient", "0.5", "Enter a fraction"),
    ("exponent", "0", "from -9 to 9, but not 0"),
    ("exponent", "10", "from -9 to 9, but not 0"),
    ("exponent", "1/2", "whole"),
    ("twice", "Metric", "each only once"),
    ("none", "", "at least one quantity"),
  )

  play(() => {
    (group, term) = (Group.for_formulas(), "Left side, term 1")
    _ = group.add_formula("Einstein", "A", einstein)
    tab = begin(group, "New")
    add_power(tab, term, "Metric", "2")
    match mistake {
      "Name" | "Note" => tab.type(mistake, text)
      "twice" => add_power(tab, term, text, "1")
      "none" => tab.click("{term}: remove quantity 1")
      else => type_in(tab, term, "[name$={mistake}]", text)
    }

    tab.click("Add formula")
    expect tab.has_text(css(".field-error, .form-error"), reason)
      and group.formula_names() == ["Einstein"]
  })
}
