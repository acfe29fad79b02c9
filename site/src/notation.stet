// Draws symbols, factors and equations as they'd be printed.
import /share/factor { Factor }
import ../../src/entry { Equation, PaperSymbol }
import ./brackets { as_one_term }
import ./tex { Accent, Piece }
import ./tex_source { Font }

pub view Symbol(source: Str) {
  <span class="symbol">
    for i, piece in tex.pieces(source) key i {
      // A screen may have thousands of symbols, and most of their pieces need no view of their own.
      is_plain = piece.font is :roman and piece.stack.is_empty() and not has_digit(piece.text)
      match piece.level {
        :base if is_plain => "{piece.text}"
        :sub if is_plain => <sub>{piece.text}</sub>
        :sup if is_plain => <sup>{piece.text}</sup>
        :base => <Letters piece={piece}/>
        :sub => <sub><Letters piece={piece}/></sub>
        :sup => <sup><Letters piece={piece}/></sup>
      }
    }
  </span>
}

view Letters(piece: Piece) {
  if piece.stack.is_empty() {
    <InFont font={piece.font} text={piece.text}/>
  } else {
    <Accented piece={piece}/>
  }
}

view InFont(font: Font, text: Str) {
  match font {
    :roman => <WithWholeNumbers text={text}/>
    :script => <span class="script">{text}</span>
    :bold => <b><WithWholeNumbers text={text}/></b>
  }
}

view WithWholeNumbers(text: Str) {
  for i, run in split_at_numbers(text) key i {
    if run.size > 1 and has_digit(run) and not may_wrap(run) {
      <span class="unbroken">{run}</span>
    } else {
      {run}
    }
  }
}

fn has_digit(text: Str) -> Bool { text.bytes.any(it => it.is_digit()) }

// Each number, with its sign and its point, is a run of its own.
fn split_at_numbers(text: Str) -> List<Text> {
  var runs = List<Text>(), was_numeric = false
  for char in text.chars {
    is_sign = char is '-' | '−' | '+'
    is_numeric = is_sign or char is '0'..='9' | '.'
    if runs.is_empty() or is_sign or is_numeric != was_numeric { runs.push("") }
    runs[runs.size - 1].push_char(char)
    was_numeric = is_numeric
  }

  runs
}

expect split_at_numbers("16πG-0.25+x") == ["16", "πG", "-0.25", "+", "x"]

// The others have an ascender, or are as tall as one.
const short_letters = "acegmnopqrsuvwxyzαγϵεηικμνπρστυφχω"

// Each accent has a row of its own. Their marks are only for screen readers and text that's copied.
view Accented(piece: Piece) {
  live rows = piece.stack.size

  <span class="accented" class.tall={not short_letters.contains(piece.text)}>
    <svg viewBox="0 0 50 {25 * @rows}" style.height="{0.25 * F64(@rows)}em" aria-hidden="true">
      for row, accent in piece.stack key row {
        <path
          class="{accent.name}-accent"
          d={stroke_of(accent)}
          transform="translate(0 {25 * (@rows - 1 - row)})"
        />
      }
    </svg>
    <InFont font={piece.font} text={piece.text}/>
    <span class="marks">{tex.marks_of(piece.stack)}</span>
  </span>
}

// In a box that's 50 wide and 25 high, in hundredths of an em.
table stroke_of(accent: Accent) -> Str {
  :bar   => "M 6 16 H 44"
  :hat   => "M 11 20 L 25 7 L 39 20"
  :tilde => "M 7 18 Q 14 4 25 13 T 43 9"
  :dot   => "M 21.5 13 a 3.5 3.5 0 0 0 7 0 a 3.5 3.5 0 0 0 -7 0"
  :arrow => "M 4 13 H 46 M 36 5 L 46 13 L 36 21"
}

// The slash is only for screen readers and for text that's copied.
pub view Fraction(factor: Factor, has_sign: Bool = true) {
  live digits = factor.digits()

  <span class="factor" class.negative={factor.is_negative()}>
    if has_sign and factor.is_negative() { "−" }
    if @digits.1 is some(below) {
      <span class="stacked">
        <span class.long={may_wrap(@digits.0)}>{@digits.0}</span>
        <span class="sr-only">"/"</span>
        <span class.long={may_wrap(below)}>{below}</span>
      </span>
    } else {
      <span class.long={may_wrap(@digits.0)}>{@digits.0}</span>
    }
  </span>
}

// A number that's broken reads as two, or as a fraction, so only a very long one may be.
fn may_wrap(number: Str) -> Bool { number.bytes.count(it => it.is_digit()) > 12 }

// A symbol, with the name of its paper underneath.
pub view PaperSymbolView(shown: PaperSymbol) {
  <span class="term">
    <Symbol source={as_one_term(shown.symbol)}/> " " <small>{shown.paper}</small>
  </span>
}

pub view EquationView(equation: Equation, ...span) {
  <span class="equation" ...>
    <PaperSymbolView shown={equation.left}/>
    <span class="product">" = " <Fraction factor={equation.factor}/> " × "</span>
    <PaperSymbolView shown={equation.right}/>
  </span>
}
