// Equations as LaTeX, to paste into a draft.
import /share/factor { Factor }
import ../../src/entry { Equation, Term }
import ./tex

pub fn aligned(equations: [Equation]) -> Text {
  lines = equations.map(it => "  {term(it.left)} &= {coefficient(it.factor)}{term(it.right)}")
  "\\begin\{align*}\n{lines.join(" \\\\\n")}\n\\end\{align*}"
}

// The paper's name goes on a bar, since the symbol may have indices of its own.
fn term(shown: Term) -> Text {
  "\\left.{tex.as_one_term(shown.symbol).replace("$", "")}\\right|_\{\\text\{{escaped(shown.paper)}}}"
}

fn coefficient(factor: Factor) -> Text {
  sign = if factor.is_negative() { "-" } else { "" }
  match factor.digits() {
    (above, some(below)) => "{sign}\\frac\{{above}}\{{below}}"
    (whole, none) => if whole == "1" { sign } else { "{sign}{whole}" }
  }
}

fn escaped(name: Str) -> Text {
  var text = ""
  for char in name.chars {
    match char {
      '&' | '%' | '$' | '#' | '_' | '{' | '}' => text.add("\\{char}")
      '\\' => text.add("\\textbackslash\{}")
      '^' | '~' => text.add("\\{char}\{}")
      else => text.push_char(char)
    }
  }

  text
}

expect escaped(`P&S_2 ~{x}\`) == `P\&S\_2 \~{}\{x\}\textbackslash{}`

expect ["1", "-1", "-12", "3/4"].filter_map(it => factor.parse(it)).map(coefficient)
  == ["", "-", "-12", `\frac{3}{4}`]
