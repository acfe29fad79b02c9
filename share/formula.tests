// Reads a formula such as "1 P, -1/2 g R^2 = 8 \pi T", whose quantities' ids are their symbols.
pub fn formula_of(text: Str) -> Formula {
  (left, some(right)) = text.cut('=') else panic("not a formula")
  Formula { left: side_of(left), right: side_of(right) }
}

fn side_of(text: Str) -> List<Term> {
  if text.trim() == "0" { [] } else { text.split(',').list().map(term_of) }
}

// A word that begins with a backslash is fixed TeX, in which "~" stands for a space.
fn term_of(text: Str) -> Term {
  words = text.words().list()
  Term {
    coefficient: factor.parse(words[0]) else panic("not a coefficient"),
    fixed: words.first_where(it => it.starts_with(`\`)).map(it => it.replace("~", " ")),
    powers: words[1..].filter(it => not it.starts_with(`\`)).map(word => {
      (quantity, exponent) = word.cut('^')
      Power { quantity, exponent: (exponent else "1").to_int() else panic("not a power") }
    }),
  }
}

// Reads factors such as "g=1 R=-1/2".
fn factors_of(text: Str) -> Factors {
  Map.of(text.words().list(), word => {
    (quantity, typed) = word.cut('=')
    (Text(quantity), factor.parse(typed else "") else panic("not a factor"))
  })
}

test "each coefficient is multiplied by its quantities' factors to their powers, there and back" {
  (recorded, given, expected) = each(
    (`1 P, -1/2 g R = 8 \pi~G T`, "g=1 T=1 P=-1 R=-1", `-1 P, 1/2 g R = 8 \pi~G T`),
    ("18 x^2, -3/4 x^-1, 5 = 0", "x=1/6", "1/2 x^2, -9/2 x^-1, 5 = 0"),
    ("0 = 1 x^-3 y^2, 1 y^2 x^-3", "x=-2 y=3", "0 = -9/8 x^-3 y^2, -9/8 y^2 x^-3"),
  )

  factors = factors_of(given)
  expect formula_of(recorded).converted(factors) == formula_of(expected)
  back = Map.of(factors.keys(), id => (id, factors[id].inverse()))
  expect formula_of(expected).converted(back) == formula_of(recorded)
}

test "nothing is converted if a quantity has no factor" {
  expect formula_of("1 x = 1 y").converted(factors_of(each("x=2", "y=2", "z=2"))) is none
}
