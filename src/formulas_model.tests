// Sends the server generated formulas, links and retirements, and compares all that it says of the
// formulas with the plain models in core/network.tests and core/failures.tests.
import calls { Seen }
import server/scenarios
import ./clashes
import ./core/failures { ModelTerm, failing_multipliers, failing_pairs, multiplier_in }
import ./core/network { ModelLink, Power, accept_what_fits, all_pairs }
import ./group { Group }
import ./main { play }
import ./people { leader }
import ./retiring
import ./words { ShortName }
import ./formulas

// The quantities are in order of name.
const symbols: [Str] = ["x", "g", "R"]
const names: [Str] = ["A", "B", "C", "D"]

type Paper = Int where 0 <= it <= 3
type Offset = Int where 1 <= it <= 3
type Which = Int where 0 <= it <= 2
type Small = Int where -1 <= it <= 2
type Terms = List<(Small, Small, Small)> where 2 <= it.size <= 3

data Drawn { terms: Terms, source: Paper, ticks: u8 }
type DrawnFormulas = List<Drawn> where 1 <= it.size <= 3

// Each records a link for some of the quantities, and then may retire one.
data Round { left: Paper, offset: Offset, factors: (u8, u8, u8), retired: (Which, u8)? }
type Rounds = List<Round> where 1 <= it.size <= 6

data ModelFormula { id: Text, name: Text, source: Int, terms: List<ModelTerm>, is_ticked: Bool }
data Model { formulas: List<ModelFormula> = [], links: List<List<ModelLink>> = [[], [], []] }

fn Model.known(self) -> List<Map<(Int, Int), Power>> { @links.map(it => all_pairs(it)) }

fn Model.failing(self) -> List<ModelFormula> {
  known = @known()
  @formulas.filter(it => it.is_ticked and not failing_pairs(it.terms, known).is_empty())
}

fn ModelFormula.has(self, quantity: Int) -> Bool { @terms.any(it => it.exponents[quantity] != 0) }

test "after any formulas, links and retirements, every screen agrees with the model" (
  drawn: DrawnFormulas,
  rounds: Rounds,
) with scenarios {
  set_time_limit(2m)
  play(() => {
    group = Group(names: ["A", "B", "C", "D"], symbols: "g P R T x")
    var model = Model {}
    for it in drawn { add_formula(group, it, edit model) }
    for round in rounds {
      record_links(group, round, edit model)
      if round.retired is some((quantity, pick)) { retire(group, quantity, pick, edit model) }
      check_clashes(group, model)
    }

    for it in model.formulas {
      for to in 0..4 { check_converted(group, model, it, to) }
    }
  })
}

// Every coefficient is 1, so a converted one is its multiplier.
fn add_formula(group: Group, drawn: Drawn, edit model: Model) {
  terms = drawn.terms.map(it => ModelTerm { exponents: [it.0, it.1, it.2] })
  if drawn.terms.all(it => it == (0, 0, 0)) { return }
  texts = terms.map(term => {
    used = [0, 1, 2].filter(q => term.exponents[q] != 0)
    "1 {used.map(q => "{symbols[q]}^{term.exponents[q]}").join(" ")}"
  })

  (name, is_ticked) = (ShortName("F{model.formulas.size}"), drawn.ticks % 4 != 3)
  text = "{texts[0]} = {texts[1..].join(", ")}"
  id = group.add_formula(name, names[drawn.source], text, is_ticked: is_ticked)
  model.formulas.push(ModelFormula { id, name, source: drawn.source, terms, is_ticked })
}

fn record_links(group: Group, round: Round, edit model: Model) {
  right = (round.left + round.offset) % 4
  for quantity, choice in [round.factors.0, round.factors.1, round.factors.2] {
    if choice % 6 == 5 { continue }
    power = Power { is_negative: choice % 6 == 1, exponent: if choice % 6 == 2 { 1 } else { 0 } }
    group.record_for(symbols[quantity], "{names[round.left]} = {power.text()} {names[right]}")
    model.links[quantity].push(ModelLink { left: round.left, right, power, status: :held })
    accept_what_fits(edit model.links[quantity])
  }
}

fn retire(group: Group, quantity: Int, pick: u8, edit model: Model) {
  if model.links[quantity].is_empty() { return }
  index = Int(pick) % model.links[quantity].size
  if model.links[quantity][index].status is :retired { return }
  before = model.failing().map(it => copy it.name)
  model.links[quantity][index].status = :retired
  accept_what_fits(edit model.links[quantity])
  after = model.failing().map(it => copy it.name)

  asking = Server.retiring.consequences(group.quantities[symbols[quantity]], index + 1)
  choice = leader().send(asking).choice
  told = choice.formulas
  expect told.begin_failing.map(it => copy it.name) == after.filter(it => not before.has(it))
  expect told.stop_failing.map(it => copy it.name) == before.filter(it => not after.has(it))
  leader().send(Server.retiring.retire(Seen.of(choice), "Wrong."))
}

fn check_clashes(group: Group, model: Model) {
  (known, expected) = (model.known(), model.failing())
  listed = group.ann.send(Server.clashes.failing())
  expect listed.map(it => copy it.summary.name) == expected.map(it => copy it.name)
  for i, checked in expected {
    pair = failing_pairs(checked.terms, known)[0]
    expect listed[i].from.name == names[pair.0] and listed[i].to.name == names[pair.1]
    multipliers = failing_multipliers(checked.terms, known, pair) else panic("it fails there")
    expect listed[i].multipliers.map(it => "{it}") == multipliers.map(it => it.text())
  }

  held = model.links.sum(links => links.count(it => it.status is :held))
  expect group.ann.send(Server.clashes.count()) == held + expected.size
  for quantity, links in model.links {
    expect group.about(symbols[quantity]).statuses() == links.map(it => it.status.name).join(" ")
  }
}

fn check_converted(group: Group, model: Model, checked: ModelFormula, to: Int) {
  known = model.known()
  pair = (checked.source, to)
  asking = Server.formulas.convert(checked.id, group.papers[names[to]])
  found = group.ann.send(asking) else panic("the paper exists")
  used = [0, 1, 2].filter(q => checked.has(q))
  unconnected = used.filter(q => not known[q].has(pair))
  expect found.dictionary.unconnected.map(it => copy it.id)
    == unconnected.map(q => copy group.quantities[symbols[q]])
  expect (found.written is none) == not unconnected.is_empty()
  if found.written is some(written) {
    expect written.formula.terms().map(it => "{it.coefficient}")
      == checked.terms.filter_map(it => multiplier_in(it, known, pair)).map(it => it.text())
  }

  failing = model.formulas.filter(
    it => it.is_ticked and failing_multipliers(it.terms, known, pair) is not none
  )
  for i, quantity in used.filter(q => known[q].has(pair)) {
    expect found.dictionary.conversions[i].failing.map(it => copy it.name)
      == failing.filter(it => it.has(quantity)).map(it => copy it.name)
  }
}
