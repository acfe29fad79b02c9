// Which saved formulas fail, and what a leader has to be told of them. None of this is compiled.
part of checking

// It's meant to hold in every paper, and with these links it fails between some two of them.
pub spec fn fails_somewhere(
  recorded: RecordedFormula,
  db: State,
  networks: SpecMap<Text, Network>,
) -> Bool {
  recorded.holds_everywhere and any a: Text {
    any b: Text {
      db.saved_paper(a) is not none
        and db.saved_paper(b) is not none
        and fails_between(recorded.formula, networks, a, b)
    }
  }
}

pub spec fn is_failing(db: State, networks: SpecMap<Text, Network>, id: Str) -> Bool {
  db.saved_formula(id) is some(saved) and fails_somewhere(saved, db, networks)
}

// The pair has two papers' factors, by which the formula fails.
pub spec fn is_failure(
  pair: Pair,
  checked: Formula,
  db: State,
  networks: SpecMap<Text, Network>,
) -> Bool {
  db.saved_paper(pair.from) is not none
    and db.saved_paper(pair.to) is not none
    and are_factors(pair.factors, checked, networks, pair.from, pair.to)
    and checked.is_uneven(pair.factors)
}

pub spec fn Failure.is_right(self, db: State) -> Bool {
  is_failing(db, db.saved_networks(), @formula_id)
    and db.saved_formula(@formula_id) is some(saved)
    and is_failure(@pair, saved.formula, db, db.saved_networks())
}

// This names a formula that fails with the `later` links, and not with the `earlier` ones.
spec fn begins_failing(
  it: Heading,
  db: State,
  earlier: SpecMap<Text, Network>,
  later: SpecMap<Text, Network>,
) -> Bool {
  db.saved_formula(it.id)?.name == it.name
    and not is_failing(db, earlier, it.id)
    and is_failing(db, later, it.id)
}

// It has just the formulas that begin and that stop failing if the saved links become `later`.
pub spec fn Forecast.foretells(self, db: State, later: SpecMap<Text, Network>) -> Bool {
  every it: Heading {
    @begin_failing.has(it) == begins_failing(it, db, db.saved_networks(), later)
      and @stop_failing.has(it) == begins_failing(it, db, later, db.saved_networks())
  }
}

// ## Lemmas

proof fn charts_decide(checked: Formula, atlas: Charts, networks: SpecMap<Text, Network>) {
  require every id: Text {
    if checked.has_quantity(id) {
      atlas.get(id) is some(chart) and chart.describes(links_in(networks, id))
    }
  }

  claim every factors: Factors {
    every a: Text {
      every b: Text {
        are_charted(factors, checked, atlas, a, b) == are_factors(factors, checked, networks, a, b)
      }
    }
  }
}

proof fn only_its_quantities_matter(
  recorded: RecordedFormula,
  db: State,
  one: SpecMap<Text, Network>,
  other: SpecMap<Text, Network>,
) {
  claim if every id: Text {
    if recorded.formula.has_quantity(id) { links_in(one, id) == links_in(other, id) }
  } {
    fails_somewhere(recorded, db, one) == fails_somewhere(recorded, db, other)
  }
}

// A forecast goes by the links alone.
pub proof fn same_links_are_foretold(
  told: Forecast,
  db: State,
  one: SpecMap<Text, Network>,
  other: SpecMap<Text, Network>,
) {
  require every id: Text { links_in(one, id) == links_in(other, id) }
  claim told.foretells(db, one) == told.foretells(db, other)

  prove every id: Text { is_failing(db, one, id) == is_failing(db, other, id) } by {
    if db.saved_formula(id) is some(saved) { only_its_quantities_matter(saved, db, one, other) }
  }
}

pub proof fn there_is_one_forecast(
  one: Forecast,
  other: Forecast,
  db: State,
  later: SpecMap<Text, Network>,
) {
  require one.foretells(db, later)
  claim (one == other) == other.foretells(db, later)
}
