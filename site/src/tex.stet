// Enough TeX for a symbol, such as `R^\rho{}_{\sigma\mu\nu}`: Greek letters, accents and indices.

pub type Level = base | sub | sup
pub data Piece { level: Level, text: Text }

const names = """
  alpha α beta β gamma γ delta δ epsilon ϵ varepsilon ε zeta ζ eta η theta θ vartheta ϑ iota ι
  kappa κ lambda λ mu μ nu ν xi ξ pi π rho ρ sigma σ tau τ upsilon υ phi ϕ varphi φ chi χ psi ψ
  omega ω Gamma Γ Delta Δ Theta Θ Lambda Λ Xi Ξ Pi Π Sigma Σ Upsilon Υ Phi Φ Psi Ψ Omega Ω
  hbar ħ ell ℓ partial ∂ nabla ∇ Box □ dagger † prime ′ star ⋆ pm ± infty ∞ langle ⟨ rangle ⟩
  """

fn character_named(name: Str) -> Text? {
  Text((try names.words().list().chunks(2).list().first_where(pair => pair[0] == name))[1])
}

table accent_named(name: Str) -> Str? {
  "bar" or "overline"    => "\u{304}"
  "hat" or "widehat"     => "\u{302}"
  "tilde" or "widetilde" => "\u{303}"
  "dot"                  => "\u{307}"
  "vec"                  => "\u{20d7}"
  else                   => none
}

// These only choose a font or a space, so the symbol still reads well without them.
const ignored: List<Text> = ["mathrm", "mathcal", "mathbf", "text", "rm", "cal", ",", ";", "!"]

// Splits a symbol into runs of text at each level. A command that isn't known is shown as typed.
// With `keeps_arguments`, so are the braces of the groups that directly follow it, which stay at
// its level.
pub fn pieces(symbol: Str, keeps_arguments: Bool = true) -> List<Piece> {
  all = tokens(symbol)
  var found = List<Piece>(), level = Level.base, index_depth = 0, accent = ""

  // For each group that's open, the level of its braces, or none if they aren't shown.
  var groups = List<Level?>(), is_argument_next = false
  for at, token in all {
    command = token.strip_prefix("\\")
    is_group_next = keeps_arguments and all.get(at + 1) == "\{"
    if token is "_" | "^" {
      if level is :base {
        level = if token == "_" { :sub } else { :sup }
      }
    } else if token == "\{" {
      if is_argument_next { add(edit found, level, token) }
      groups.push(if is_argument_next { level } else { none })
      is_argument_next = false
      if level is not :base { index_depth += 1 }
    } else if token == "}" {
      if groups.pop() is some(some(opened_at)) {
        level = opened_at
        add(edit found, level, token)
        is_argument_next = is_group_next
      }

      index_depth = max(0, index_depth - 1)
      if index_depth == 0 and not is_argument_next { level = :base }
    } else if command is some(name) and accent_named(name) is some(mark) {
      accent = mark
    } else if not ignored.has(command else "") {
      character = character_named(command else "")
      add(edit found, level, "{character else token}{accent}")
      accent = ""
      is_argument_next = is_group_next and command is not none and character is none
      if index_depth == 0 and not is_argument_next { level = :base }
    }
  }

  found
}

// The symbol, in brackets if a factor before it would run into it or seem to multiply only a part.
// A command that isn't known could be a sign or a fraction, so that gets them too.
pub fn as_one_term(symbol: Str) -> Text {
  // Such a command may take no argument, so a sign in a group after it may be outside its index.
  found = pieces(symbol, keeps_arguments: false)
  begins_plainly =
    found.first() is some(first) and first.level is :base and not first.text[0].is_digit()
  has_sign = found.any(it => it.level is :base and it.text.chars.any(c => "+-−–±∓\\".chars.has(c)))
  if begins_plainly and not has_sign { symbol } else { "({symbol})" }
}

// The symbol as it's written in a product, before its exponent. A slash would seem to divide by
// what follows too, and an exponent could be taken for an index, or for the last letter's alone.
pub fn in_product(symbol: Str, exponent: Int) -> Text {
  found = pieces(symbol, keeps_arguments: false)
  has_slash = found.any(it => it.level is :base and it.text.has('/'))
  is_one_letter = found is [only] and only.text.char_count() == 1 and not symbol.has('^')
  if has_slash or (exponent != 1 and not is_one_letter) {
    "({symbol})"
  } else {
    as_one_term(symbol)
  }
}

fn add(edit found: List<Piece>, level: Level, text: Str) {
  if found.last()?.level == level {
    found[found.size - 1].text.add(text)
  } else {
    found.push(Piece { level, text })
  }
}

// A token is a command such as `\mu` or `\,`, or any other character but a space or a dollar sign.
fn tokens(symbol: Str) -> List<Text> {
  var found = List<Text>(), is_in_command = false
  for char in symbol.chars {
    is_letter = char is 'a'..='z' | 'A'..='Z'
    if is_in_command and (is_letter or found.last() == "\\") {
      found[found.size - 1].push_char(char)
      is_in_command = is_letter
    } else {
      if char is not ' ' | '$' { found.push("{char}") }
      is_in_command = char == '\\'
    }
  }

  found
}
