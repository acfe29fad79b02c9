import test_tabs { css, role }
import server/scenarios
import ./group { Group }
import ./main { play }
import ./screens { open_convert, pick, printed }

// The Ricci scalar connects A to D through B and C, with a held link from A to D. The metric
// connects them directly, and the coupling doesn't.
fn three_quantities() -> Group {
  group = Group()
  group.record(["A = -1/2 B", "C = 3 B", "C = 4/5 D", "A = 7 D"])
  group.about_new("Metric").record(["D = -1 A"])
  group.about_new("Coupling").record(["A = 6 B"])
  group
}

test "two papers that nobody has compared are converted, there and back" with scenarios, test_tabs {
  play(() => {
    tab = three_quantities().ann.open_tab("/")
    expect tab.has_text(css(".prompt"), "Choose two different papers")
    pick(tab, "From", "A")
    tab.click("To")
    tab.click(role(:option, "D"))
    expect tab.texts(css("summary strong")) == ["Metric", "Ricci scalar"]
    expect printed(tab, "summary .equation") == ["R A = −1 × R D", "R A = −2/15 × R D"]
    expect tab.texts(css("summary .byline")) == ["Compared directly", "Through B, C"]
    expect tab.texts(css(".unconnected a")) == ["Coupling"]
      and tab.is_visible("2 quantities convert")

    tab.click(css("summary strong", text: "Ricci scalar"))
    expect printed(tab, ".steps .equation")
      == ["R A = −1/2 × R B", "R B = 1/3 × R C", "R C = 4/5 × R D"]
    expect tab.texts(css(".steps .note"))[1] == "Checked C = 3 B."

    tab.click("Swap the papers")
    tab.reload()
    expect printed(tab, "summary .equation") == ["R D = −1 × R A", "R D = −15/2 × R A"]
    expect tab.value("From") == "D" and tab.value("To") == "A"
  })
}

test "the conversions are copied as LaTeX" with scenarios, test_tabs {
  play(() => {
    group = three_quantities()
    tab = open_convert(group, "A", "D")
    tab.click("Copy as LaTeX")
    expect (tab.copied() else "").lines() == [
      "% Disputed: Ricci scalar",
      `\begin{align*}`,
      `  \left.R\right|_{\text{A}} &= -\left.R\right|_{\text{D}} \\`,
      `  \left.R\right|_{\text{A}} &= -\frac{2}{15}\left.R\right|_{\text{D}}`,
      `\end{align*}`,
    ]
  })
}

test "a factor multiplies the whole of a symbol that's a sum or begins with a number"
    with scenarios, test_tabs {
  play(() => {
    (symbol, drawn) = each((`8\pi G`, "8πG"), ("n - 1", "n-1"))
    group = Group().about_new("Q", symbol: symbol)
    group.record(["A = 2 B"])
    tab = open_convert(group, "A", "B")
    tab.click("Copy as LaTeX")
    expect (tab.copied() else "").contains(`&= 2\left.(` + symbol + `)\right|`)
    expect printed(tab, "summary .equation") == ["({drawn}) A = 2 × ({drawn}) B"]
    tab.visit("/quantities/{group.quantity}")
    expect printed(tab, ".relation")[1] == "{drawn} = 1/2 × ({drawn}) in A"
  })
}

test "a gap leads to a form that's filled in" with scenarios, test_tabs {
  play(() => {
    group = Group()
    tab = open_convert(group, "E", "B")
    expect tab.is_visible("No chain of accepted links connects these two papers yet.")
    tab.click("Ricci scalar")
    expect ["Quantity", "In this paper", "times the one in"].map(it => tab.value(it))
      == ["Ricci scalar", "E", "B"]
  })
}
