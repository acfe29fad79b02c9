// One part of a sum, such as "-3x".
data Summand { is_negative: Bool, multiple: u8? }
type Sum = List<Summand> where 1 <= it.size <= 3

fn symbol_for(sum: Sum) -> Text {
  parts =
    sum.map(it => "{if it.is_negative { "-" } else { "+" }}{it.multiple.map(n => "{n}") else ""}x")
  written = parts.join("")
  written.strip_prefix("+") else written
}

// What a reader makes of a printed formula, if x is 7.
fn value_of(formula: Str) -> Int {
  var total = 0, product = 1, at = 0
  while at < formula.size {
    var end = at + 1
    match formula[at] {
      '-' if at > 0 and formula[at - 1] == '-' => product = -product
      '+' | '-' => {
        if at > 0 { total += product }
        product = if formula[at] == '-' { -1 } else { 1 }
      }
      'x' => product *= 7
      '(' => {
        end = 1 + (formula.find_last(')') else panic("a bracket isn't closed"))
        product *= value_of(formula[at + 1..end - 1])
      }
      else => {
        while end < formula.size and formula[end].is_digit() { end += 1 }
        product *= formula[at..end].to_int() else panic("not a number")
      }
    }

    at = end
  }

  total + product
}

expect [value_of("-2x+x"), value_of("23x"), value_of("-2(3x-x)"), value_of("--x")]
  == [-7, 161, -28, 7]

test "once it's typeset, an equation has the factor times the symbol" (times: i8, sum: Sum) {
  symbol = symbol_for(sum)
  shown = Term { paper_id: "", paper: "P", symbol }
  equation = Equation { left: shown, factor: factor.parse("{times}") else return, right: shown }
  right_side = aligned([equation]).lines()[1].cut_text("&= ").1 else panic("not an equation")

  // Neither of these puts anything round the symbol.
  printed = right_side.replace(`\left.`, "").replace(`\right|_{\text{P}}`, "")
  expect value_of(printed) == Int(times) * value_of(symbol)
}
