// When a symbol needs brackets, on the screen and in the copied LaTeX.
import ./tex { Glyph }

// The symbol, in brackets if a factor before it would run into it or seem to multiply only a part.
// A command that isn't known could be a sign or a fraction, so that gets them too.
pub fn as_one_term(symbol: Str) -> Text {
  found = contents(symbol)
  begins_plainly =
    found.first() is some(first) and first.level is :base and not first.text[0].is_digit()
  has_sign = found.any(it => it.level is :base and it.text.chars.any(c => "+-−–±∓\\".chars.has(c)))
  if begins_plainly and not has_sign { symbol } else { "({symbol})" }
}

// The symbol as it's written in a product, before its exponent. A slash would seem to divide by
// what follows too, and an exponent could be taken for an index, or for the last letter's alone.
pub fn in_product(symbol: Str, exponent: Int) -> Text {
  found = contents(symbol)
  has_slash = found.any(it => it.level is :base and it.text.has('/'))
  is_one_letter = found is [only]
    and only.text.char_count() == 1
    and only.accents.is_empty()
    and not symbol.has('^')
  if has_slash or (exponent != 1 and not is_one_letter) {
    "({symbol})"
  } else {
    as_one_term(symbol)
  }
}

// What decides a symbol's brackets. A command that isn't known may take no argument, so a sign in a
// group after it may be outside its index.
fn contents(symbol: Str) -> List<Glyph> {
  tex.glyphs(symbol, keeps_arguments: false).filter(it => not it.is_markup)
}
