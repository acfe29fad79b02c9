// Enough TeX for a symbol, such as `R^\rho{}_{\sigma\mu\nu}`: Greek letters, accents and indices.

pub type Level = base | sub | sup
pub data Piece { level: Level, text: Text }

const names = """
  alpha α beta β gamma γ delta δ epsilon ϵ varepsilon ε zeta ζ eta η theta θ vartheta ϑ iota ι
  kappa κ lambda λ mu μ nu ν xi ξ pi π rho ρ sigma σ tau τ upsilon υ phi ϕ varphi φ chi χ psi ψ
  omega ω Gamma Γ Delta Δ Theta Θ Lambda Λ Xi Ξ Pi Π Sigma Σ Upsilon Υ Phi Φ Psi Ψ Omega Ω
  hbar ħ ell ℓ partial ∂ nabla ∇ Box □ dagger † prime ′ star ⋆ pm ± infty ∞ langle ⟨ rangle ⟩
  """

fn character_named(name: Str) -> Text? {
  Text((try names.words().list().chunks(2).list().first_where(pair => pair[0] == name))[1])
}

table accent_named(name: Str) -> Str? {
  "bar" or "overline"    => "\u{304}"
  "hat" or "widehat"     => "\u{302}"
  "tilde" or "widetilde" => "\u{303}"
  "dot"                  => "\u{307}"
  "vec"                  => "\u{20d7}"
  else                   => none
}

// These only choose a font or a space, so the symbol still reads well without them.
const ignored: List<Text> = ["mathrm", "mathcal", "mathbf", "text", "rm", "cal", ",", ";", "!"]

// Splits a symbol into runs of text at each level. A command that isn't known is shown as typed.
pub fn pieces(symbol: Str) -> List<Piece> {
  var found = List<Piece>(), level = Level.base, index_depth = 0, accent = ""
  for token in tokens(symbol) {
    command = token.strip_prefix("\\")
    if token is "_" | "^" {
      if level is :base {
        level = if token == "_" { :sub } else { :sup }
      }
    } else if token == "\{" {
      if level is not :base { index_depth += 1 }
    } else if token == "}" {
      index_depth = max(0, index_depth - 1)
      if index_depth == 0 { level = :base }
    } else if command is some(name) and accent_named(name) is some(mark) {
      accent = mark
    } else if not ignored.has(command else "") {
      add(edit found, level, "{character_named(command else "") else token}{accent}")
      accent = ""
      if index_depth == 0 { level = :base }
    }
  }

  found
}

// The symbol, in brackets if a factor before it would run into it or seem to multiply only a part.
// A command that isn't known could be a sign or a fraction, so that gets them too.
pub fn as_one_term(symbol: Str) -> Text {
  found = pieces(symbol)
  begins_plainly =
    found.first() is some(first) and first.level is :base and not first.text[0].is_digit()
  has_sign = found.any(it => it.level is :base and it.text.chars.any(c => "+-−–±∓\\".chars.has(c)))
  if begins_plainly and not has_sign { symbol } else { "({symbol})" }
}

fn add(edit found: List<Piece>, level: Level, text: Str) {
  if found.last()?.level == level {
    found[found.size - 1].text.add(text)
  } else {
    found.push(Piece { level, text })
  }
}

// A token is a command such as `\mu` or `\,`, or any other character but a space or a dollar sign.
fn tokens(symbol: Str) -> List<Text> {
  var found = List<Text>(), is_in_command = false
  for char in symbol.chars {
    is_letter = char is 'a'..='z' | 'A'..='Z'
    if is_in_command and (is_letter or found.last() == "\\") {
      found[found.size - 1].push_char(char)
      is_in_command = is_letter
    } else {
      if char is not ' ' | '$' { found.push("{char}") }
      is_in_command = char == '\\'
    }
  }

  found
}
