// What it means for a formula to fail, and the lemmas that failures.stet uses. None of this is
// compiled.
part of failures

// All its quantities convert between the two papers, and its terms aren't all multiplied by the
// same number.
pub spec fn fails_between(
  checked: Formula,
  networks: SpecMap<Text, Network>,
  a: Str,
  b: Str,
) -> Bool {
  any factors: Factors {
    are_factors(factors, checked, networks, a, b) and checked.is_uneven(factors)
  }
}

// The same as are_factors, going by the charts.
pub spec fn are_charted(factors: Factors, checked: Formula, atlas: Charts, a: Str, b: Str) -> Bool {
  every id: Text {
    if checked.has_quantity(id) {
      factors.get(id) is some(found)
        and atlas.get(id) is some(chart)
        and chart.relates(a, found.value(), b)
    }
  }
}

// ## Lemmas

spec fn Standing.is_of(self, paper: Str, ids: [Text], atlas: Charts) -> Bool {
  @roots.size == ids.size and every i, id in ids {
    atlas.get(id) is some(chart)
      and @roots[i] == chart.root_of(paper)
      and factor_in(@factors, id) == chart.scale_of(paper)
  }
}

spec fn proportion(term: Term, first: Term, factors: Factors) -> Ratio {
  claim result.is_proper()

  multiplier_of(term.powers, factors).times(multiplier_of(first.powers, factors).inverse())
}

spec fn differ(checked: Formula, a: Standing, b: Standing) -> Bool {
  terms = checked.left + checked.right
  a.roots == b.roots and any term in terms {
    not proportion(term, terms[0], a.factors).equals(proportion(term, terms[0], b.factors))
  }
}

spec fn are_proportions(products: [Product], checked: Formula, factors: Factors) -> Bool {
  terms = checked.left + checked.right
  products.size == terms.size
    and every i, it in products { it.value().equals(proportion(terms[i], terms[0], factors)) }
}

proof fn products_decide(
  checked: Formula,
  a: Standing,
  of_a: [Product],
  b: Standing,
  of_b: [Product],
) {
  require a.roots == b.roots
    and are_proportions(of_a, checked, a.factors)
    and are_proportions(of_b, checked, b.factors)
  claim differ(checked, a, b) == any i, it in of_a { not it.value().equals(of_b[i].value()) }

  terms = checked.left + checked.right
  prove every i, term in terms {
    of_a[i].value().equals(of_b[i].value())
      == proportion(term, terms[0], a.factors).equals(proportion(term, terms[0], b.factors))
  } by {
    ratio.equals_compare_alike(
      of_a[i].value(),
      proportion(term, terms[0], a.factors),
      of_b[i].value(),
      proportion(term, terms[0], b.factors),
    )
  }
}

proof fn agreement_is_shared(checked: Formula, first: Standing, a: Standing, b: Standing) {
  require first.roots == a.roots and not differ(checked, first, a) and not differ(checked, first, b)
  claim not differ(checked, a, b)

  terms = checked.left + checked.right
  prove every term in terms {
    if a.roots == b.roots {
      proportion(term, terms[0], a.factors).equals(proportion(term, terms[0], b.factors))
    }
  } by {
    ratio.equality_is_transitive(
      proportion(term, terms[0], a.factors),
      proportion(term, terms[0], first.factors),
      proportion(term, terms[0], b.factors),
    )
  }
}

spec fn are_quotients(factors: Factors, ids: [Text], atlas: Charts, a: Str, b: Str) -> Bool {
  every id in ids {
    atlas.get(id) is some(chart)
      and factors.get(id) is some(found)
      and chart.scale_of(b).equals(chart.scale_of(a).times(found.value()))
  }
}

proof fn same_roots_are_charted(
  checked: Formula,
  atlas: Charts,
  ids: [Text],
  factors: Factors,
  a: Str,
  at_a: Standing,
  b: Str,
  at_b: Standing,
) {
  require every id: Text { ids.has(id) == checked.has_quantity(id) }
  require at_a.is_of(a, ids, atlas) and at_b.is_of(b, ids, atlas) and at_a.roots == at_b.roots
  require are_quotients(factors, ids, atlas, a, b)
  claim are_charted(factors, checked, atlas, a, b)
}

proof fn standings_decide(
  checked: Formula,
  atlas: Charts,
  ids: [Text],
  factors: Factors,
  a: Str,
  at_a: Standing,
  b: Str,
  at_b: Standing,
) {
  require every id: Text { ids.has(id) == checked.has_quantity(id) }
  require at_a.is_of(a, ids, atlas)
    and at_b.is_of(b, ids, atlas)
    and are_charted(factors, checked, atlas, a, b)
  claim checked.is_uneven(factors) == differ(checked, at_a, at_b)

  prove every i in 0..ids.size { at_a.roots[i] == at_b.roots[i] }
  prove at_a.roots == at_b.roots
  prove every id: Text {
    if checked.has_quantity(id) {
      factor_in(at_b.factors, id).equals(factor_in(at_a.factors, id).times(factor_in(factors, id)))
    }
  }

  terms = checked.left + checked.right
  prove every term in terms {
    formula.are_products(term.powers, at_b.factors, at_a.factors, factors)
  }

  prove every term in terms {
    multiplier_of(term.powers, factors).equals(multiplier_of(terms[0].powers, factors))
      == proportion(term, terms[0], at_a.factors).equals(proportion(term, terms[0], at_b.factors))
  } by {
    proportions_decide(term, terms[0], at_a.factors, factors, at_b.factors)
  }
}

// Two terms keep their proportion exactly if they're multiplied by the same number.
proof fn proportions_decide(
  term: Term,
  first: Term,
  at_a: Factors,
  factors: Factors,
  at_b: Factors,
) {
  require formula.are_products(term.powers, at_b, at_a, factors)
    and formula.are_products(first.powers, at_b, at_a, factors)
  claim multiplier_of(term.powers, factors).equals(multiplier_of(first.powers, factors))
    == proportion(term, first, at_a).equals(proportion(term, first, at_b))

  formula.multipliers_multiply(term.powers, at_b, at_a, factors)
  formula.multipliers_multiply(first.powers, at_b, at_a, factors)
  ratio.products_regroup(
    multiplier_of(term.powers, at_b),
    multiplier_of(term.powers, at_a),
    multiplier_of(term.powers, factors),
    multiplier_of(first.powers, at_b).inverse(),
    multiplier_of(first.powers, at_a).inverse(),
    multiplier_of(first.powers, factors).inverse(),
  )
  ratio.multiplier_is_unique(
    proportion(term, first, at_b),
    proportion(term, first, at_a),
    proportion(term, first, factors),
    ratio.one(),
  )
}
