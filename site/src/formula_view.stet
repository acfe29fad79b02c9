// Draws a whole formula as it would be printed.
import /share/formula { Formula, Term }
import ./brackets { in_product }
import ./notation { Fraction, Symbol }

// `symbols` is by quantity id. The coefficients that aren't as in `recorded` are highlighted.
pub view FormulaView(shown: Formula, symbols: Map<Text, Text>, recorded: Formula? = none, ...span) {
  <span class="formula" ...>
    <SideView terms={shown.left} symbols={symbols} recorded={recorded?.left else []}/>
    " = "
    <SideView terms={shown.right} symbols={symbols} recorded={recorded?.right else []}/>
  </span>
}

pub view SideView(terms: [Term], symbols: Map<Text, Text>, recorded: [Term] = []) {
  if terms.is_empty() { "0" }
  for i, term in terms key i {
    if i > 0 { " " }
    <span class="summand">
      if recorded.get(i) is some(was) and not was.coefficient.equals(term.coefficient) {
        // A first term that has lost its minus sign needs something to highlight.
        <mark class="coefficient">
          <Coefficient term={term} is_first={i == 0} shows_plus={i > 0 or not shows_number(term)}/>
        </mark>
      } else {
        <span class="coefficient">
          <Coefficient term={term} is_first={i == 0} shows_plus={i > 0}/>
        </span>
      }
      for at, (source, exponent) in parts_of(term, symbols) key at {
        if at > 0 or shows_number(term) { " " }
        <Symbol source={source}/>
        if exponent != 1 {
          <sup class="exponent">{"{exponent}".replace("-", "−")}</sup>
        }
      }
    </span>
  }
}

view Coefficient(term: Term, is_first: Bool, shows_plus: Bool) {
  if term.coefficient.is_negative() { "−" } else if shows_plus { "+" }
  if not is_first { " " }
  if shows_number(term) { <Fraction factor={term.coefficient} has_sign={false}/> }
}

// A coefficient of 1 or -1 is only a sign, unless it's the whole term.
pub fn shows_number(term: Term) -> Bool {
  term.coefficient.digits() != ("1", none) or (term.fixed is none and term.powers.is_empty())
}

// The TeX and the exponent of each thing that follows the term's coefficient.
pub fn parts_of(term: Term, symbols: Map<Text, Text>) -> List<(Text, Int)> {
  var parts = List<(Text, Int)>()
  if term.fixed is some(fixed) { parts.push((in_product(fixed, 1), 1)) }
  for power in term.powers {
    parts.push((in_product(symbols[power.quantity], power.exponent), power.exponent))
  }

  parts
}
