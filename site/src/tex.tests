import ./brackets { as_one_term }

fn drawn(symbol: Str) -> Text {
  pieces(symbol)
    .map(piece => match piece.level {
      :base => starred(piece)
      :sub => "[{starred(piece)}]"
      :sup => "<{starred(piece)}>"
    })
    .join("")
}

fn starred(piece: Piece) -> Text {
  if piece.font is :bold { "*{spelled(piece)}*" } else { spelled(piece) }
}

// Each letter is followed by its accents' marks, whoever draws them.
fn spelled(piece: Piece) -> Text { piece.text + marks_of(piece.stack) }

expect drawn(`R^\rho{}_{\sigma\mu\nu}`) == "R<ρ>[σμν]"
expect drawn(`$T^aT^b$`) == "T<a>T<b>"
expect drawn(`M_\mathrm{Pl}^2`) == "M[Pl]<2>"
expect drawn(`\bar\psi\,\gamma_5 \psi`) == "ψ\u{304}γ[5]ψ"
expect drawn(`g_{\hat{a}b}x`) == "g[a\u{302}b]x"
expect drawn(`λ_4`) == "λ[4]"
expect drawn(`\unknown x`) == `\unknown x`

test "an accent that can't be drawn over just its own letter is shown as typed" {
  for typed in [`\overline{ab}`, `\bar{}x`, `x\dot`, `\dot{ā}`, `\hat{\mathfrak{g}}`, `\ddot a`] {
    expect drawn(typed) == typed
  }

  expect drawn(`\dot{\phi_0}`) == `\dot{ϕ[0]}`
  expect drawn(`\dot\overline{ab}`) == `\dot{\overline{ab}}`
  expect drawn(`\overline{\hat{a}b}`) == "\\overline\{a\u{302}b}"
  expect drawn(`T_\bar{ab}c`) == `T[\bar{ab}]c`
  expect drawn("\\dot x\u{304}") == "\\dot\{x\u{304}}"
  expect drawn(as_one_term(`a+\bar`)) == `(a+\bar)`
  expect drawn(`f(\bar)x`) == `f(\bar)x`
}

// A font is trusted with one accent, unless that would look like the letter's own dot.
expect pieces(`\bar x\hat i\dot{\bar x}\dot i\dot j`).map(it => it.stack.size) == [0, 2, 1, 1]
expect pieces(`\bar x\dot{\bar x}`).map(it => it.text) == ["x\u{304}", "x"]

test drawn {
  `\mathcal{L}_\mathrm{int}`  => "ℒ[int]"
  `{\cal L_{\rm int}}x`       => "ℒ[int]x"
  `\mathcal O(\mathcal{PT}')` => "𝒪(𝒫𝒯')"
  `\mathcal{H'_{\mathbf k}}`  => "ℋ'[*k*]"
  `$\cal N$=4x`               => "𝒩=4x"
  `M_\rm{Pl}x`                => "M[Pl]x"
  `\mathbf{\hat p\sigma_1}p`  => "*p\u{302}σ*[*1*]p"
  `\mathcal{H_0}`             => `\mathcal{H[0]}`
  `{\cal H\phi}H`             => `{\cal Hϕ}H`
  `\mathbf{\mathrm{p}}`       => `\mathbf{p}`
  `\mathbf{\mathcal{H}}`      => `\mathbf{ℋ}`
}

test "each Latin letter has its own script letter" {
  for letter in latin_letters.chars {
    script = drawn("\\mathcal {letter}")
    expect script != "{letter}" and unicode.nfkd(script) == "{letter}"
  }
}

expect drawn("\{".repeat(5_000)) == "\{".repeat(5_000)

test "a command that isn't known keeps the braces of the groups that follow it" {
  for typed in [`\sqrt{-g}`, `\sqrt{2}G`, `\sqrt{2G}`] { expect drawn(typed) == typed }
  expect drawn(`\frac{\lambda}{4!}`) == `\frac{λ}{4!}`
  expect drawn(`\sqrt{\frac{\pi}{2}}`) == `\sqrt{\frac{π}{2}}`
  expect drawn(`T_{\mathfrak{g}}x`) == `T[\mathfrak{g}]x`
  expect drawn(`T_\mathfrak{g}x`) == `T[\mathfrak{g}]x`
  expect drawn(`\frac {\hat{a}} {b^2}c{d}`) == "\\frac\{a\u{302}}\{b<2>}cd"
  expect drawn(`M_{\mathrm{Pl}}`) == "M[Pl]"
}

test "any text can be drawn" (symbol: Text) {
  expect pieces(symbol).all(it => not it.text.is_empty())
  expect as_one_term(symbol).contains(symbol)
}

// ## Symbols that are built from their parts

type Part =
  | letter
  | greek
  | roman(List<Part>)
  | unknown(List<List<Part>>)
  | superscript(List<Part>)
  | subscript(Part)
  | accented(TypedAccent, List<Part>)
  | accented_without_braces(TypedAccent, Part)

table TypedAccent | mark: Char {
  bar             | '\u{304}'
  overline        | '\u{304}'
  hat             | '\u{302}'
  widetilde       | '\u{303}'
  dot             | '\u{307}'
  vec             | '\u{20d7}'
}

fn source_of(parts: [Part]) -> Text {
  parts
    .map(part => match part {
      :letter => "x"
      :greek => `\pi `
      :roman(inner) => "\\mathrm\{{source_of(inner)}}"
      :unknown(groups) => "\\odd {groups.map(it => "\{{source_of(it)}}").join("")}"
      :superscript(inner) => "T^\{{source_of(inner)}}"
      :subscript(inner) if is_indexed(inner) => "T_\{{source_of([inner])}}"
      :subscript(inner) => "T_{source_of([inner])}"
      :accented(accent, inner) => "\\{accent.name}\{{source_of(inner)}}"
      :accented_without_braces(accent, inner) if is_indexed(inner) =>
        source_of([:accented(accent, [inner])])
      :accented_without_braces(accent, inner) => "\\{accent.name} {source_of([inner])}"
    })
    .join("")
}

// Such a part needs braces to be an index itself.
fn is_indexed(part: Part) -> Bool { part is :superscript(_) | :subscript(_) }

fn at_level(level: Level, text: Str) -> List<(Level, Char)> { text.chars.map(it => (level, it)) }

// An index inside another stays at the outer one's level.
fn meant(parts: [Part], level: Level) -> List<(Level, Char)> {
  parts.flat_map(part => match part {
    :letter => at_level(level, "x")
    :greek => at_level(level, "π")
    :roman(inner) => meant(inner, level)
    :unknown(groups) => at_level(level, `\odd`)
      + groups.flat_map(it => at_level(level, `{`) + meant(it, level) + at_level(level, `}`))
    :superscript(inner) =>
      at_level(level, "T") + meant(inner, if level is :base { :sup } else { level })
    :subscript(inner) =>
      at_level(level, "T") + meant([inner], if level is :base { :sub } else { level })
    :accented(accent, inner) => with_accent(accent, meant(inner, level), level)
    :accented_without_braces(accent, inner) => with_accent(accent, meant([inner], level), level)
  })
}

// A letter's marks follow it, from the lowest to the highest.
fn with_accent(accent: TypedAccent, inner: [(Level, Char)], level: Level) -> List<(Level, Char)> {
  if inner.count(((_, char)) => not TypedAccent.all.any(it => it.mark == char)) == 1 {
    inner + [(level, accent.mark)]
  } else {
    at_level(level, "\\{accent.name}\{") + inner + at_level(level, "}")
  }
}

// A command doesn't run into the letter after it.
fn with_spaces(shown: [(Level, Char)]) -> List<(Level, Char)> {
  var spaced = List<(Level, Char)>()
  for at, (level, char) in shown {
    if char is 'x' | 'T' and at >= 4 and shown[at - 4..at] == at_level(level, `\odd`) {
      spaced.push((level, ' '))
    }

    spaced.push((level, char))
  }

  spaced
}

test "each character of a symbol is shown at its level with its accents, however it's nested" (
  parts: List<Part>,
) {
  expect pieces(source_of(parts)).flat_map(it => at_level(it.level, spelled(it)))
    == with_spaces(meant(parts, :base))
}

table TypedFont  | opening: Str | closing: Str {
  mathcal        | `\mathcal{`  | `}`
  cal            | `{\cal `     | `}`
  cal_in_dollars | `$\cal `     | `$`
  mathbf         | `\mathbf{`   | `}`
  bf             | `{\bf `      | `}`
}

// A piece for each character, with all that decides how it looks.
fn one_by_one(symbol: Str) -> List<Piece> {
  pieces(symbol).flat_map(piece => spelled(piece).chars.map(it => Piece { ..piece, text: "{it}" }))
}

test "a font changes each letter that it's on, or else is shown as typed, and changes no other" (
  before: List<Part>,
  font: TypedFont,
  inner: List<Part>,
  after: List<Part>,
) {
  (start, middle, end) = ("{source_of(before)}(", source_of(inner), "){source_of(after)}")
  all = one_by_one("{start}{font.opening}{middle}{font.closing}{end}")
  (from, to) = (one_by_one(start).size, all.size - one_by_one(end).size)
  expect all[..from] == one_by_one(start) and all[to..] == one_by_one(end)

  (shown, plain) = (all[from..to], one_by_one(middle))
  text = shown.map(it => copy it.text).join("")
  if not (text.contains(`cal`) or text.contains(`bf`)) {
    expect shown != plain

    // What's in \mathrm keeps its own font.
    if not middle.contains("mathrm") {
      expect not shown.any(it => it.text is "x" | "T" | "π" and plain.has(it))
    }
  }
}
