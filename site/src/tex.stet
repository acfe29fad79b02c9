// Reads enough TeX to draw a symbol, such as `R^\rho{}_{\sigma\mu\nu}`: Greek letters, accents,
// fonts and indices.
import unicode
import ./tex_source { Font, FontCommand, font_command, is_latin, tokens, with_fonts_ended }

pub type Level = base | sub | sup

pub table Accent | mark: Char {
  bar            | '\u{304}'
  hat            | '\u{302}'
  tilde          | '\u{303}'
  dot            | '\u{307}'
  arrow          | '\u{20d7}'
}

// An accent that a font can be trusted with is in `text`, as a mark after its letter. Otherwise the
// text is one letter, and the page has to draw the accents in `stack` over it, from the lowest up.
pub data Piece { level: Level, text: Text, font: Font = :roman, stack: List<Accent> = [] }

// The combining characters for these accents.
pub fn marks_of(accents: [Accent]) -> Text {
  var marks = ""
  for accent in accents { marks.push_char(accent.mark) }
  marks
}

const names = """
  alpha α beta β gamma γ delta δ epsilon ϵ varepsilon ε zeta ζ eta η theta θ vartheta ϑ iota ι
  kappa κ lambda λ mu μ nu ν xi ξ pi π rho ρ sigma σ tau τ upsilon υ phi ϕ varphi φ chi χ psi ψ
  omega ω Gamma Γ Delta Δ Theta Θ Lambda Λ Xi Ξ Pi Π Sigma Σ Upsilon Υ Phi Φ Psi Ψ Omega Ω
  hbar ħ ell ℓ partial ∂ nabla ∇ Box □ dagger † prime ′ star ⋆ pm ± infty ∞ langle ⟨ rangle ⟩
  """

const characters = Map.of(names.words().list().chunks(2).list(), it => (Text(it[0]), Text(it[1])))

table accent_named(name: Str) -> Accent? {
  "bar" or "overline"    => :bar
  "hat" or "widehat"     => :hat
  "tilde" or "widetilde" => :tilde
  "dot"                  => :dot
  "vec"                  => :arrow
  else                   => none
}

const latin_letters = "ABCDEFGHIJKLMNOPQRSTUVWXYZabcdefghijklmnopqrstuvwxyz"
const script_letters = "𝒜ℬ𝒞𝒟ℰℱ𝒢ℋℐ𝒥𝒦ℒℳ𝒩𝒪𝒫𝒬ℛ𝒮𝒯𝒰𝒱𝒲𝒳𝒴𝒵𝒶𝒷𝒸𝒹ℯ𝒻ℊ𝒽𝒾𝒿𝓀𝓁𝓂𝓃ℴ𝓅𝓆𝓇𝓈𝓉𝓊𝓋𝓌𝓍𝓎𝓏"

fn in_script(letter: Str) -> Char? {
  if letter.size != 1 { return none }
  script_letters.chars.get(try latin_letters.find(letter[0]))
}

// Splits a symbol into runs of text at each level and in each font. A command that isn't known is
// shown as typed, with the braces of the groups that directly follow it. So is an accent that isn't
// on one letter, and a font that its letters don't come in.
pub fn pieces(symbol: Str) -> List<Piece> {
  all = glyphs(symbol, keeps_arguments: true)
  var found = List<Piece>()
  for at, glyph in all {
    var piece = glyph.piece()
    if all.get(at + 1) is some(next) and glyph.runs_into(next) { piece.text.add(" ") }
    if found.last() is some(last) and last.continues_with(piece) {
      found[found.size - 1].text.add(piece.text)
    } else {
      found.push(piece)
    }
  }

  found
}

fn Piece.continues_with(self, next: Piece) -> Bool {
  @level == next.level and @font == next.font and @stack.is_empty() and next.stack.is_empty()
}

// ## Reading a symbol

// A character, or a command as it was typed. It's markup if it's a known command that couldn't be
// drawn, or one of that command's braces.
pub data Glyph {
  level: Level,
  text: Text,
  accents: List<Accent> = [],
  font: Font? = none,
  is_markup: Bool = false,
}

fn Glyph.piece(self) -> Piece {
  script = if @font == :script { in_script(@text) } else { none }
  var piece = Piece {
    level: @level,
    text: if script is some(letter) { "{letter}" } else { Text(@text) },
    font: @font else :roman,
  }

  // A font may draw two accents on top of each other, put a dot in place of an i's own, or have no
  // accents for its script letters.
  needs_stack =
    @accents.size > 1 or (@accents is [:dot] and @text is "i" | "j") or script is not none
  if needs_stack { piece.stack = @accents } else { piece.text.add(marks_of(@accents)) }
  piece
}

// Whether the two would read as one longer command.
fn Glyph.runs_into(self, next: Glyph) -> Bool {
  @text.starts_with(`\`)
    and @level == next.level
    and is_latin(Char(@text[@text.size - 1]))
    and is_latin(Char(next.text[0]))
}

// `at` is the next token to be read.
type Reader { tokens: List<Text>, keeps_arguments: Bool, at: Size = 0 }

pub fn glyphs(symbol: Str, keeps_arguments: Bool) -> List<Glyph> {
  var reader = Reader { tokens: tokens(with_fonts_ended(symbol)), keeps_arguments }
  var found = List<Glyph>()
  loop {
    // A saved symbol is too short to be this deep, but one that's being previewed may not be.
    found += reader.rest_of_group(:base) catch _ { return [Glyph { level: :base, text: symbol }] }
    if not reader.skip("}") { return found }
  }
}

fn Reader.next(self) -> Str { @tokens.get(@at) else "" }

fn Reader.skip(edit self, token: Str) -> Bool {
  is_next = @next() == token
  if is_next { @at += 1 }
  is_next
}

fn Reader.rest_of_group(edit self, level: Level) -> List<Glyph> {
  var found = List<Glyph>()
  while @next() is not "" | "}" { found += @item(level, is_argument: false) }
  found
}

// Reads what TeX would take as one argument, such as a letter, a group or an accented letter.
fn Reader.item(edit self, level: Level, is_argument: Bool = true) -> List<Glyph> {
  max_depth 200

  token = Text(@next())
  if token is "" | "}" { return [] }
  @at += 1
  if token == "\{" {
    inner = @rest_of_group(level)
    _ = @skip("}")
    return inner
  }

  if token is "_" | "^" {
    return @item(if level is not :base { level } else if token == "_" { :sub } else { :sup })
  }

  name = token.strip_prefix(`\`) else return [@character(token, level)]
  if name is "," | ";" | "!" {
    @item(level, is_argument: is_argument)  // The symbol still reads well without its spaces.
  } else if accent_named(name) is some(accent) {
    @accented(token, accent, level)
  } else if font_command(token) is some(FontCommand { font, is_switch }) {
    if is_switch and not is_argument {
      @switched(token, font, level)
    } else {
      @in_font(token, font, level)
    }
  } else if characters.get(name) is some(text) {
    [@character(text, level)]
  } else {
    @unknown(token, level)
  }
}

// Any marks that were typed after the character belong to it.
fn Reader.character(edit self, take text: Text, level: Level) -> Glyph {
  while @next().chars.first() is some('\u{300}'..='\u{36f}' | '\u{20d0}'..='\u{20ff}') {
    text.add(@tokens[@at])
    @at += 1
  }

  Glyph { level, text }
}

fn Reader.accented(edit self, command: Str, accent: Accent, level: Level) -> List<Glyph> {
  // At the end of the symbol, a group or a pair of brackets, there's nothing for it to be over.
  if @next() is "" | "}" | ")" { return [markup(command, level)] }
  inner = @item(level)

  // A letter that was typed with an accent of its own would have the two on top of each other.
  if inner is [only] and only.level == level and unicode.nfd(only.text).char_count() == 1 {
    [Glyph { ..only, accents: only.accents + [accent] }]
  } else {
    as_typed(command, inner, level)
  }
}

fn Reader.in_font(edit self, command: Str, font: Font, level: Level) -> List<Glyph> {
  has_argument = @next() is not "" | "}"
  inner = @item(level)
  if with_font(inner, font) is some(drawn) { return drawn }
  if has_argument { as_typed(command, inner, level) } else { [markup(command, level)] }
}

fn Reader.switched(edit self, command: Str, font: Font, level: Level) -> List<Glyph> {
  inner = @rest_of_group(level)
  if with_font(inner, font) is some(drawn) { return drawn }
  typed = [markup(command, level)] + inner
  if @next() == "}" { [markup("\{", level)] + typed + [markup("}", level)] } else { typed }
}

// As in TeX, an inner font wins. This is none if the font couldn't be seen on any of the glyphs, or
// if it's script and one of them is neither a Latin letter nor punctuation.
fn with_font(glyphs: [Glyph], font: Font) -> List<Glyph>? {
  var found = List<Glyph>()
  for glyph in glyphs {
    is_punctuation =
      glyph.text.size == 1 and not is_latin(Char(glyph.text[0])) and not glyph.text[0].is_digit()
    if glyph.is_markup or glyph.font is not none or (font is :script and is_punctuation) {
      found.push(glyph)
    } else if font is :script and in_script(glyph.text) is none {
      return none
    } else {
      found.push(Glyph { ..glyph, font })
    }
  }

  if font is :roman or found.any(it => it.font == font) { found } else { none }
}

fn as_typed(command: Str, inner: [Glyph], level: Level) -> List<Glyph> {
  [markup("{command}\{", level)] + inner + [markup("}", level)]
}

fn markup(text: Str, level: Level) -> Glyph { Glyph { level, text, is_markup: true } }

fn Reader.unknown(edit self, command: Str, level: Level) -> List<Glyph> {
  var found: List<Glyph> = [Glyph { level, text: command }]
  while @keeps_arguments and @skip("\{") {
    found.push(Glyph { level, text: "\{" })
    found += @rest_of_group(level)
    if @skip("}") { found.push(Glyph { level, text: "}" }) }
  }

  found
}
