// Equations and formulas as LaTeX, to paste into a draft.
import /share/factor { Factor }
import /share/formula { Formula, Term }
import ../../src/entry { Equation, PaperSymbol }
import ./brackets { as_one_term }
import ./formula_view { parts_of, shows_number }
import ./tex_source { with_fonts_ended }

pub fn aligned(equations: [Equation]) -> Text {
  lines =
    equations.map(it => "  {with_paper(it.left)} &= {coefficient(it.factor)}{with_paper(it.right)}")
  "\\begin\{align*}\n{lines.join(" \\\\\n")}\n\\end\{align*}"
}

// `symbols` is by quantity id.
pub fn displayed(shown: Formula, symbols: Map<Text, Text>) -> Text {
  "\\begin\{equation*}\n  {side(shown.left, symbols)} = {side(shown.right, symbols)}\n\\end\{equation*}"
}

fn side(terms: [Term], symbols: Map<Text, Text>) -> Text {
  if terms.is_empty() { return "0" }
  var text = ""
  for i, it in terms {
    is_negative = it.coefficient.is_negative()
    if i > 0 {
      text.add(if is_negative { " - " } else { " + " })
    } else if is_negative {
      text.add("-")
    }

    var words = List<Text>()
    if shows_number(it) { words.push(magnitude(it.coefficient)) }
    for (source, exponent) in parts_of(it, symbols) {
      plain = without_dollars("{source}$")  // The extra one keeps its font from what follows.
      words.push(if exponent == 1 { plain } else { "{plain}^\{{exponent}}" })
    }

    text.add(words.join(" "))
  }

  text
}

// A comment for each of these quantities. A line break in a name would end its comment.
pub fn disputed_lines(names: [Text]) -> Text {
  names.map(name => "% Disputed: {name.replace("\r", " ").replace("\n", " ")}\n").join("")
}

// The paper's name goes on a bar, since the symbol may have indices of its own.
fn with_paper(shown: PaperSymbol) -> Text {
  symbol = without_dollars(as_one_term(shown.symbol))
  "\\left.{symbol}\\right|_\{\\text\{{escaped(shown.paper)}}}"
}

// What's copied is in math mode already.
fn without_dollars(symbol: Str) -> Text { with_fonts_ended(symbol).replace("$", "") }

fn coefficient(factor: Factor) -> Text {
  sign = if factor.is_negative() { "-" } else { "" }
  size = magnitude(factor)
  if size == "1" { sign } else { "{sign}{size}" }
}

fn magnitude(factor: Factor) -> Text {
  match factor.digits() {
    (above, some(below)) => "\\frac\{{above}}\{{below}}"
    (whole, none) => whole
  }
}

fn escaped(name: Str) -> Text {
  var text = ""
  for char in name.chars {
    match char {
      '&' | '%' | '$' | '#' | '_' | '{' | '}' => text.add("\\{char}")
      '\\' => text.add("\\textbackslash\{}")
      '^' | '~' => text.add("\\{char}\{}")
      else => text.push_char(char)
    }
  }

  text
}

expect escaped(`P&S_2 ~{x}\`) == `P\&S\_2 \~{}\{x\}\textbackslash{}`

expect ["1", "-1", "-12", "3/4"].filter_map(it => factor.parse(it)).map(coefficient)
  == ["", "-", "-12", `\frac{3}{4}`]
