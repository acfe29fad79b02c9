import /share/formula { formula_of }

// One part of a sum, such as "-3x".
data Summand { is_negative: Bool, multiple: u8? }
type Sum = List<Summand> where 1 <= it.size <= 3

fn symbol_for(sum: Sum) -> Text {
  parts =
    sum.map(it => "{if it.is_negative { "-" } else { "+" }}{it.multiple.map(n => "{n}") else ""}x")
  written = parts.join("")
  written.strip_prefix("+") else written
}

// What a reader makes of a printed formula, if x is 7.
fn value_of(formula: Str) -> Int {
  var total = 0, product = 1, at = 0
  while at < formula.size {
    var end = at + 1
    match formula[at] {
      '-' if at > 0 and formula[at - 1] == '-' => product = -product
      '+' | '-' => {
        if at > 0 { total += product }
        product = if formula[at] == '-' { -1 } else { 1 }
      }
      'x' => product *= 7
      '(' => {
        end = 1 + (formula.find_last(')') else panic("a bracket isn't closed"))
        product *= value_of(formula[at + 1..end - 1])
      }
      else => {
        while end < formula.size and formula[end].is_digit() { end += 1 }
        product *= formula[at..end].to_int() else panic("not a number")
      }
    }

    at = end
  }

  total + product
}

expect [value_of("-2x+x"), value_of("23x"), value_of("-2(3x-x)"), value_of("--x")]
  == [-7, 161, -28, 7]

test "once it's typeset, an equation has the factor times the symbol" (times: i8, sum: Sum) {
  symbol = symbol_for(sum)
  shown = PaperSymbol { paper_id: "", paper: "P", symbol }
  equation = Equation { left: shown, factor: factor.parse("{times}") else return, right: shown }
  right_side = aligned([equation]).lines()[1].cut_text("&= ").1 else panic("not an equation")

  // Neither of these puts anything round the symbol.
  printed = right_side.replace(`\left.`, "").replace(`\right|_{\text{P}}`, "")
  expect value_of(printed) == Int(times) * value_of(symbol)
}

test "a formula keeps its terms' signs, order and powers" {
  symbols = Map.of([("x", "h^a"), ("y", `$\mu$`), ("z", "n - 1")], it => (Text(it.0), Text(it.1)))
  (typed, expected) = each(
    (`-1 y, 1/2 y z = 8 \pi~G x`, `-\mu + \frac{1}{2} \mu (n - 1) = 8 \pi G h^a`),
    ("1/2 x^2, -9/2 x^-1, 5 = 0", `\frac{1}{2} (h^a)^{2} - \frac{9}{2} (h^a)^{-1} + 5 = 0`),
    (`0 = -1, 1, -1 \pi/2 y^-9`, `0 = -1 + 1 - (\pi/2) \mu^{-9}`),
  )

  expect displayed(formula_of(typed), symbols).lines()
    == [`\begin{equation*}`, "  {expected}", `\end{equation*}`]
}

test "a font that one symbol switches on doesn't run on into the rest of a formula" {
  symbols =
    Map.of([("x", `\cal H`), ("y", `$\bf p$q`), ("z", `{\cal L}`)], it => (Text(it.0), Text(it.1)))
  expect displayed(formula_of("1 x = 1 y z"), symbols).lines()[1]
    == `  {\cal H} = {\bf p}q {\cal L}`
}

expect disputed_lines(["A\nB", "C"]) == "% Disputed: A B\n% Disputed: C\n"
