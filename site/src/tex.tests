fn drawn(symbol: Str) -> Text {
  pieces(symbol)
    .map(piece => match piece.level {
      :base => piece.text
      :sub => "[{piece.text}]"
      :sup => "<{piece.text}>"
    })
    .join("")
}

expect drawn(`R^\rho{}_{\sigma\mu\nu}`) == "R<ρ>[σμν]"
expect drawn(`$T^aT^b$`) == "T<a>T<b>"
expect drawn(`M_\mathrm{Pl}^2`) == "M[Pl]<2>"
expect drawn(`\bar\psi\,\gamma_5 \psi`) == "ψ\u{304}γ[5]ψ"
expect drawn(`g_{\hat{a}b}x`) == "g[a\u{302}b]x"
expect drawn(`λ_4`) == "λ[4]"
expect drawn(`\unknown x`) == `\unknownx`

test "a command that isn't known keeps the braces of the groups that follow it" {
  for typed in [`\sqrt{-g}`, `\sqrt{2}G`, `\sqrt{2G}`] { expect drawn(typed) == typed }
  expect drawn(`\frac{\lambda}{4!}`) == `\frac{λ}{4!}`
  expect drawn(`\sqrt{\frac{\pi}{2}}`) == `\sqrt{\frac{π}{2}}`
  expect drawn(`T_{\mathfrak{g}}x`) == `T[\mathfrak{g}]x`
  expect drawn(`T_\mathfrak{g}x`) == `T[\mathfrak{g}]x`
  expect drawn(`\frac {\hat{a}} {b^2}c{d}`) == "\\frac\{a\u{302}}\{b<2>}cd"
  expect drawn(`M_{\mathrm{Pl}}`) == "M[Pl]"
}

test "only a symbol that a factor could be misread with gets brackets" {
  plain = each(`R^\rho{}_{\sigma\mu\nu}`, `\epsilon^{0123}`, `g^{-1}`, `\bar\psi\psi`, `|V_{cb}|`)
  expect as_one_term(plain) == plain
  unclear = each(`16\pi G`, `{}^4R`, `n_s - 1`, `a \pm b`, `a \mp b`, `\frac12 m`)
  expect as_one_term(unclear) == "({unclear})"
}

test "any text can be drawn" (symbol: Text) {
  expect pieces(symbol).all(it => not it.text.is_empty())
  expect as_one_term(symbol).contains(symbol)
}
