// Enough TeX for a symbol, such as `R^\rho{}_{\sigma\mu\nu}`: Greek letters, accents and indices.
import unicode

pub type Level = base | sub | sup

pub table Accent | mark: Char {
  bar            | '\u{304}'
  hat            | '\u{302}'
  tilde          | '\u{303}'
  dot            | '\u{307}'
  arrow          | '\u{20d7}'
}

// In `text`, each letter is followed by its accents' marks, from the lowest up. If `stack` isn't
// empty, the text is one letter, and the page has to draw those accents since a font may not.
pub data Piece { level: Level, text: Text, stack: List<Accent> = [] }

const names = """
  alpha α beta β gamma γ delta δ epsilon ϵ varepsilon ε zeta ζ eta η theta θ vartheta ϑ iota ι
  kappa κ lambda λ mu μ nu ν xi ξ pi π rho ρ sigma σ tau τ upsilon υ phi ϕ varphi φ chi χ psi ψ
  omega ω Gamma Γ Delta Δ Theta Θ Lambda Λ Xi Ξ Pi Π Sigma Σ Upsilon Υ Phi Φ Psi Ψ Omega Ω
  hbar ħ ell ℓ partial ∂ nabla ∇ Box □ dagger † prime ′ star ⋆ pm ± infty ∞ langle ⟨ rangle ⟩
  """

fn character_named(name: Str) -> Text? {
  Text((try names.words().list().chunks(2).list().first_where(pair => pair[0] == name))[1])
}

table accent_named(name: Str) -> Accent? {
  "bar" or "overline"    => :bar
  "hat" or "widehat"     => :hat
  "tilde" or "widetilde" => :tilde
  "dot"                  => :dot
  "vec"                  => :arrow
  else                   => none
}

// These only choose a font or a space, so the symbol still reads well without them.
const ignored: List<Text> = ["mathrm", "mathcal", "mathbf", "text", "rm", "cal", ",", ";", "!"]

// Splits a symbol into runs of text at each level. A command that isn't known is shown as typed,
// with the braces of the groups that directly follow it. So is an accent that isn't on one letter.
pub fn pieces(symbol: Str) -> List<Piece> {
  all = glyphs(symbol, keeps_arguments: true)
  var found = List<Piece>()
  for at, glyph in all {
    var text = "{glyph.text}{glyph.accents.map(it => "{it.mark}").join("")}"
    if all.get(at + 1) is some(next) and glyph.runs_into(next) { text.add(" ") }
    stack = if glyph.needs_stack() { copy glyph.accents } else { [] }
    if found.last() is some(last)
        and last.level == glyph.level
        and last.stack.is_empty()
        and stack.is_empty() {
      found[found.size - 1].text.add(text)
    } else {
      found.push(Piece { level: glyph.level, text, stack })
    }
  }

  found
}

// The symbol, in brackets if a factor before it would run into it or seem to multiply only a part.
// A command that isn't known could be a sign or a fraction, so that gets them too.
pub fn as_one_term(symbol: Str) -> Text {
  found = contents(symbol)
  begins_plainly =
    found.first() is some(first) and first.level is :base and not first.text[0].is_digit()
  has_sign = found.any(it => it.level is :base and it.text.chars.any(c => "+-−–±∓\\".chars.has(c)))
  if begins_plainly and not has_sign { symbol } else { "({symbol})" }
}

// The symbol as it's written in a product, before its exponent. A slash would seem to divide by
// what follows too, and an exponent could be taken for an index, or for the last letter's alone.
pub fn in_product(symbol: Str, exponent: Int) -> Text {
  found = contents(symbol)
  has_slash = found.any(it => it.level is :base and it.text.has('/'))
  is_one_letter = found is [only]
    and only.text.char_count() == 1
    and only.accents.is_empty()
    and not symbol.has('^')
  if has_slash or (exponent != 1 and not is_one_letter) {
    "({symbol})"
  } else {
    as_one_term(symbol)
  }
}

// What decides a symbol's brackets. A command that isn't known may take no argument, so a sign in a
// group after it may be outside its index.
fn contents(symbol: Str) -> List<Glyph> {
  glyphs(symbol, keeps_arguments: false).filter(it => not it.is_markup)
}

// ## Reading a symbol

// A character, or a command as it was typed. It's markup if it's a known command that couldn't be
// drawn, or one of that command's braces.
data Glyph { level: Level, text: Text, accents: List<Accent> = [], is_markup: Bool = false }

// A font may draw two accents on top of each other, and puts a dot in place of an i's own.
fn Glyph.needs_stack(self) -> Bool {
  @accents.size > 1 or (@accents is [:dot] and @text is "i" | "j")
}

// Whether the two would read as one longer command.
fn Glyph.runs_into(self, next: Glyph) -> Bool {
  @text.starts_with(`\`)
    and @level == next.level
    and is_latin(Char(@text[@text.size - 1]))
    and is_latin(Char(next.text[0]))
}

fn is_latin(char: Char) -> Bool { char is 'a'..='z' | 'A'..='Z' }

// `at` is the next token to be read.
type Reader { tokens: List<Text>, keeps_arguments: Bool, at: Size = 0 }

fn glyphs(symbol: Str, keeps_arguments: Bool) -> List<Glyph> {
  var reader = Reader { tokens: tokens(symbol), keeps_arguments }, found = List<Glyph>()
  loop {
    // A saved symbol is too short to be this deep, but one that's being previewed may not be.
    found += reader.rest_of_group(:base) catch _ { return [Glyph { level: :base, text: symbol }] }
    if not reader.skip("}") { return found }
  }
}

fn Reader.next(self) -> Str { @tokens.get(@at) else "" }

fn Reader.skip(edit self, token: Str) -> Bool {
  is_next = @next() == token
  if is_next { @at += 1 }
  is_next
}

fn Reader.rest_of_group(edit self, level: Level) -> List<Glyph> {
  var found = List<Glyph>()
  while @next() is not "" | "}" { found += @item(level) }
  found
}

// Reads what TeX would take as one argument, such as a letter, a group or an accented letter.
fn Reader.item(edit self, level: Level) -> List<Glyph> {
  max_depth 200

  token = Text(@next())
  if token is "" | "}" { return [] }
  @at += 1
  command = token.strip_prefix(`\`) else ""
  if token == "\{" {
    inner = @rest_of_group(level)
    _ = @skip("}")
    inner
  } else if token is "_" | "^" {
    @item(if level is not :base { level } else if token == "_" { :sub } else { :sup })
  } else if ignored.has(command) {
    @item(level)
  } else if accent_named(command) is some(accent) {
    @accented(token, accent, level)
  } else if token.starts_with(`\`) and character_named(command) is none {
    @unknown(token, level)
  } else {
    var text = character_named(command) else token
    while @next().chars.first() is some('\u{300}'..='\u{36f}' | '\u{20d0}'..='\u{20ff}') {
      text.add(@tokens[@at])
      @at += 1
    }

    [Glyph { level, text }]
  }
}

fn Reader.accented(edit self, command: Str, accent: Accent, level: Level) -> List<Glyph> {
  start = @at

  // A bracket that as_one_term has added isn't the argument.
  inner = if @next() == ")" { [] } else { @item(level) }

  // A letter that was typed with an accent of its own would have the two on top of each other.
  if inner is [only] and only.level == level and unicode.nfd(only.text).char_count() == 1 {
    [Glyph { ..only, accents: only.accents + [accent] }]
  } else {
    as_typed(command, inner, level, has_braces: @at > start)
  }
}

fn as_typed(command: Str, inner: [Glyph], level: Level, has_braces: Bool) -> List<Glyph> {
  opening = Glyph { level, text: if has_braces { "{command}\{" } else { command }, is_markup: true }
  [opening] + inner + if has_braces { [Glyph { level, text: "}", is_markup: true }] } else { [] }
}

fn Reader.unknown(edit self, command: Str, level: Level) -> List<Glyph> {
  var found: List<Glyph> = [Glyph { level, text: command }]
  while @keeps_arguments and @skip("\{") {
    found.push(Glyph { level, text: "\{" })
    found += @rest_of_group(level)
    if @skip("}") { found.push(Glyph { level, text: "}" }) }
  }

  found
}

// A token is a command such as `\mu` or `\,`, or any other character but a space or a dollar sign.
fn tokens(symbol: Str) -> List<Text> {
  var found = List<Text>(), is_in_command = false
  for char in symbol.chars {
    is_letter = is_latin(char)
    if is_in_command and (is_letter or found.last() == "\\") {
      found[found.size - 1].push_char(char)
      is_in_command = is_letter
    } else {
      if char is not ' ' | '$' { found.push("{char}") }
      is_in_command = char == '\\'
    }
  }

  found
}
