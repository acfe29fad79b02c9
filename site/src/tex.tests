fn drawn(symbol: Str) -> Text {
  pieces(symbol)
    .map(piece => match piece.level {
      :base => piece.text
      :sub => "[{piece.text}]"
      :sup => "<{piece.text}>"
    })
    .join("")
}

expect drawn(`R^\rho{}_{\sigma\mu\nu}`) == "R<ρ>[σμν]"
expect drawn(`$T^aT^b$`) == "T<a>T<b>"
expect drawn(`M_\mathrm{Pl}^2`) == "M[Pl]<2>"
expect drawn(`\bar\psi\,\gamma_5 \psi`) == "ψ\u{304}γ[5]ψ"
expect drawn(`g_{\hat{a}b}x`) == "g[a\u{302}b]x"
expect drawn(`λ_4`) == "λ[4]"
expect drawn(`\unknown x`) == `\unknownx`

test "any text can be drawn" (symbol: Text) {
  expect pieces(symbol).all(it => not it.text.is_empty())
}
