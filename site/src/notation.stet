// Draws symbols, factors and equations as they'd be printed.
import /share/factor { Factor }
import ../../src/entry { Equation, Term }
import ./tex

pub view Symbol(source: Str) {
  <span class="symbol">
    for i, piece in tex.pieces(source) key i {
      match piece.level {
        :base => "{piece.text}"
        :sub => <sub>{piece.text}</sub>
        :sup => <sup>{piece.text}</sup>
      }
    }
  </span>
}

// The slash is only for screen readers and for text that's copied.
pub view Fraction(factor: Factor, has_sign: Bool = true) {
  live digits = factor.digits()

  <span class="factor" class.negative={factor.is_negative()}>
    if has_sign and factor.is_negative() { "−" }
    if @digits.1 is some(below) {
      <span class="stacked">
        <span>{@digits.0}</span>
        <span class="sr-only">"/"</span>
        <span>{below}</span>
      </span>
    } else {
      <span>{@digits.0}</span>
    }
  </span>
}

// A symbol, with the name of its paper underneath.
pub view TermView(term: Term) {
  <span class="term">
    <Symbol source={tex.as_one_term(term.symbol)}/> " " <small>{term.paper}</small>
  </span>
}

pub view EquationView(equation: Equation, ...span) {
  <span class="equation" ...>
    <TermView term={equation.left}/>
    <span class="product">" = " <Fraction factor={equation.factor}/> " × "</span>
    <TermView term={equation.right}/>
  </span>
}
