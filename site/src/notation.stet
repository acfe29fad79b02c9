// Draws symbols, factors and equations as they'd be printed.
import /share/factor { Factor }
import ../../src/entry { Equation, Term }
import ./tex { Accent, Piece }

pub view Symbol(source: Str) {
  <span class="symbol">
    for i, piece in tex.pieces(source) key i {
      match piece.level {
        :base => <Letters piece={piece}/>
        :sub => <sub><Letters piece={piece}/></sub>
        :sup => <sup><Letters piece={piece}/></sup>
      }
    }
  </span>
}

view Letters(piece: Piece) {
  if piece.stack.is_empty() { {piece.text} } else { <Accented piece={piece}/> }
}

// The others have an ascender, or are as tall as one.
const short_letters = "acegmnopqrsuvwxyzαγϵεηικμνπρστυφχω"

// Each accent has a row of its own. Their marks are only for screen readers and text that's copied.
view Accented(piece: Piece) {
  live letter = piece.text.chars.first() else panic("an accent is on a letter")
  live rows = piece.stack.size

  <span class="accented" class.tall={not short_letters.chars.has(@letter)}>
    <svg viewBox="0 0 50 {25 * @rows}" style.height="{0.25 * F64(@rows)}em" aria-hidden="true">
      for row, accent in piece.stack key row {
        <path
          class="{accent.name}-accent"
          d={stroke_of(accent)}
          transform="translate(0 {25 * (@rows - 1 - row)})"
        />
      }
    </svg>
    "{@letter}"
    <span class="marks">{piece.text["{@letter}".size..]}</span>
  </span>
}

// In a box that's 50 wide and 25 high, in hundredths of an em.
table stroke_of(accent: Accent) -> Str {
  :bar   => "M 6 16 H 44"
  :hat   => "M 11 20 L 25 7 L 39 20"
  :tilde => "M 7 18 Q 14 4 25 13 T 43 9"
  :dot   => "M 21.5 13 a 3.5 3.5 0 0 0 7 0 a 3.5 3.5 0 0 0 -7 0"
  :arrow => "M 4 13 H 46 M 36 5 L 46 13 L 36 21"
}

// The slash is only for screen readers and for text that's copied.
pub view Fraction(factor: Factor, has_sign: Bool = true) {
  live digits = factor.digits()

  <span class="factor" class.negative={factor.is_negative()}>
    if has_sign and factor.is_negative() { "−" }
    if @digits.1 is some(below) {
      <span class="stacked">
        <span>{@digits.0}</span>
        <span class="sr-only">"/"</span>
        <span>{below}</span>
      </span>
    } else {
      <span>{@digits.0}</span>
    }
  </span>
}

// A symbol, with the name of its paper underneath.
pub view TermView(term: Term) {
  <span class="term">
    <Symbol source={tex.as_one_term(term.symbol)}/> " " <small>{term.paper}</small>
  </span>
}

pub view EquationView(equation: Equation, ...span) {
  <span class="equation" ...>
    <TermView term={equation.left}/>
    <span class="product">" = " <Fraction factor={equation.factor}/> " × "</span>
    <TermView term={equation.right}/>
  </span>
}
