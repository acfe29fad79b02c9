test "only a symbol that a factor could be misread with gets brackets" {
  plain = each(`R^\rho{}_{\sigma\mu\nu}`, `\epsilon^{0123}`, `g^{-1}`, `\bar\psi\psi`, `|V_{cb}|`)
  expect as_one_term(plain) == plain
  unclear = each(`16\pi G`, `{}^4R`, `n_s - 1`, `a \pm b`, `a \mp b`, `\frac12 m`)
  expect as_one_term(unclear) == "({unclear})"
}

expect as_one_term(`\sqrt{-g}`) == `(\sqrt{-g})`
expect as_one_term(`e^\sqrt{-g}`) == `(e^\sqrt{-g})`
expect as_one_term(`T_{\mathfrak{g}}`) == `T_{\mathfrak{g}}`

test "in a product, a symbol gets brackets if a neighbor or its power could be misread with it" {
  (symbol, is_bare, is_bare_if_raised) = each(
    ("x", true, true),
    (`\lambda`, true, true),
    (`\mathcal{L}`, true, true),
    ("h^a", true, false),
    ("h^\{}", true, false),
    ("x'", true, false),
    (`g_{\mu\nu}`, true, false),
    (`\pi G`, true, false),
    (`s_{1/2}`, true, false),
    ("a/b", false, false),
    ("-g", false, false),
    ("n - 1", false, false),
    ("2", false, false),
  )

  expect in_product(symbol, 1) == if is_bare { symbol } else { "({symbol})" }
  expect in_product(symbol, each(2, -1)) == if is_bare_if_raised { symbol } else { "({symbol})" }
}
