import /share/formula { Exponent, Term, formula_of }
import ./chains { comparison }
import ./network { ModelLink, Network, Power, all_pairs, network_of }

// The papers are a to d. Each quantity's links are separated by commas.
fn pair_for(text: Str, links: [(Str, Str)]) -> Text {
  atlas = Map.of(links, it => (Text(it.0), Chart(network_of(it.1.split(',').list()))))
  papers: List<Text> = ["a", "b", "c", "d"]
  pair = first_pair(formula_of(text), atlas, papers) else return "none"
  "{pair.from}{pair.to}"
}

test "a formula fails where all its quantities convert, and its terms' multipliers differ" {
  (text, g, r, expected) = each(
    ("1 R = 1 g^-1", "a = 2 b", "a = 1/2 b", "none"),
    ("1 R = 1 g^-1", "a = 2 b", "a = 2 b", "ab"),
    ("1 R = 1 g^-1", "a = 2 b", "a = 2 c", "none"),
    ("1 R = 1 g^-1", "a = 2 b", "a = 1/2 b, a = 3 b", "none"),  // The last link is held.
    ("1 R = 1 g", "a = 1 b, c = 1 d", "a = 1 b, b = 1 c, c = 2 d", "cd"),
    ("1 R = 1 g", "b = 1 c, a = 1 d", "b = 2 c, d = 2 a", "ad"),
    ("1 R g = 0", "a = 2 b", "a = 3 b", "none"),
    ("1 R^2, 1 g^2 = 1", "a = -1 b", "a = 1 b", "none"),
    ("1 R^2, 1 g^2 = 1", "a = 2 b", "a = 2 b", "ab"),
  )

  expect pair_for(text, [("g", g), ("R", r)]) == expected
}

// ## Against a plain model
// It tries every pair, with the factors of network.tests, which are a sign and a power of two.

pub data ModelTerm { exponents: List<Int> }  // There's one for each quantity, and it may be 0.

// `known` has each quantity's factors. Returns none unless the formula fails between the two
// papers.
pub fn failing_multipliers(
  terms: [ModelTerm],
  known: [Map<(Int, Int), Power>],
  pair: (Int, Int),
) -> List<Power>? {
  var multipliers = List<Power>()
  for term in terms { multipliers.push(try multiplier_in(term, known, pair)) }
  if Set.of(multipliers.map(it => it.text())).size > 1 { multipliers } else { none }
}

pub fn multiplier_in(term: ModelTerm, known: [Map<(Int, Int), Power>], pair: (Int, Int)) -> Power? {
  var minus_signs = 0, exponent = 0
  for quantity, power in term.exponents {
    if power == 0 { continue }
    factor = try known[quantity].get(pair)
    if factor.is_negative { minus_signs += power.abs() }
    exponent += power * factor.exponent
  }

  Power { is_negative: minus_signs % 2 == 1, exponent }
}

// In alphabetical order, if the papers' numbers are.
pub fn failing_pairs(terms: [ModelTerm], known: [Map<(Int, Int), Power>]) -> List<(Int, Int)> {
  List
    .filled_by(25, i => (i / 5, i % 5))
    .filter(pair => failing_multipliers(terms, known, pair) is not none)
}

type Paper = Int where 0 <= it <= 4
type Small = Int where -2 <= it <= 2
type Which = Int where 0 <= it <= 2

// Most factors are one, so that a formula often holds for some pairs and not for others.
data Drawn { quantity: Which, left: Paper, right: Paper, oddity: u8, is_retired: u8 }
type DrawnTerms = List<(Small, Small, Small)> where 2 <= it.size <= 4

test "the search finds the same first pair as trying them all" (
  links: List<Drawn>,
  drawn: DrawnTerms,
) {
  var networks = List.filled(3, Network()), models = List.filled(3, List<ModelLink>())
  for it in links.filter(it => it.left != it.right) {
    power = Power {
      is_negative: it.oddity % 8 == 1,
      exponent: if it.oddity % 8 == 2 { 1 } else { 0 },
    }

    edit changed = networks[it.quantity]
    changed.record(comparison("{it.left} = {power.text()} {it.right}"))
    if it.is_retired % 8 == 1 { changed.retire(0) }
    models[it.quantity].push(ModelLink { left: it.left, right: it.right, power, status: :held })
    for i, link in changed.links { models[it.quantity][i].status = link.status }
  }

  terms = drawn.map(it => ModelTerm { exponents: [it.0, it.1, it.2] })
  texts = terms.map(term => {
    powers = [0, 1, 2].filter(q => term.exponents[q] != 0).map(q => "q{q}^{term.exponents[q]}")
    "3 {powers.join(" ")}"
  })

  checked = formula_of("{texts[0]} = {texts[1..].join(",")}")
  atlas = Map.of([0, 1, 2], q => ("q{q}", Chart(networks[q])))
  found = first_pair(checked, atlas, List.filled_by(5, paper => "{paper}"))
  expect found.map(it => "{it.from}{it.to}")
    == failing_pairs(terms, models.map(it => all_pairs(it))).first().map(it => "{it.0}{it.1}")
}
