// These tests break each rule on purpose. The mutations never do, so nothing else would notice if a
// rule were weakened or removed.

import /share/formula { formula_of }
import ./core/chains { comparison }
import ./core/network { network_of }

fn paper_by(added_by: Str, name: ShortName) -> Paper {
  Paper { citation: Citation { name, title: "", authors: "", year: none, url: none }, added_by }
}

fn quantity_by(added_by: Str, name: ShortName) -> Quantity {
  Quantity { definition: Definition { name, symbol: "R", description: "" }, added_by }
}

fn comment_by(written_by: Str) -> Comment {
  Comment { text: "Agreed.", written_by, written_at: Moment.epoch() }
}

fn formula_by(
  added_by: Str,
  name: ShortName,
  paper: Str = "a",
  text: Str = "1 q = 1",
) -> RecordedFormula {
  formula = formula_of(text)
  RecordedFormula { name, paper, note: "Eq. 1.", formula, holds_everywhere: false, added_by }
}

// Records a link without any of record_link's checks.
fn force_link(edit db: State, text: Str, recorded_by: Str, quantity_id: Str = "q") {
  var changed = db.networks.get(quantity_id) else Network()
  evidence = Evidence { note: "By hand.", recorded_by, recorded_at: Moment.epoch() }
  db.evidence.put((quantity_id, changed.links.size), evidence)
  changed.record(comparison(text))
  db.networks.put(quantity_id, changed)
}

// Ann has added everything here. Her first link is accepted, and her second is held.
fn sample_state() -> State {
  var sample = State {}
  for id in ["a", "b", "c"] { sample.papers.insert(id, paper_by("ann", id)) }
  sample.quantities.insert("q", quantity_by("ann", "q"))
  force_link(edit sample, "a = 2 b", "ann")
  force_link(edit sample, "a = 3 b", "ann")
  sample.comments.insert(("q", 0, "1"), comment_by("ann"))
  sample.papers.insert("source", paper_by("ann", "source"))
  sample.quantities.insert("used", quantity_by("ann", "used"))
  sample.formulas.insert("f", formula_by("ann", "f", paper: "source", text: "1 = 1 used"))
  sample
}

// Returns the name of the rule that this edit would break, or "" if it's allowed.
fn broken_by(user_id: Str, role: Role, make_edit: fn(edit State)) -> Text {
  broken_from(sample_state(), tx_of(user_id, role), make_edit)
}

// The same, for an edit to any state.
fn broken_from(before: State, take tx: saved_state.Tx, make_edit: fn(edit State)) -> Text {
  var after = copy before
  make_edit(edit after)
  saved_state.run_rules(before, after, edit tx)
  if tx.broken_rule is some(rule) { "{rule}" } else { "" }
}

fn tx_of(user_id: Str, role: Role) -> saved_state.Tx {
  saved_state.fake_tx(user_id, Moment.epoch(), role.rank())
}

test "only a leader can set someone else's name" {
  expect broken_by("ann", :waiting, db => db.names.put("ann", "Ann")) == ""
  expect broken_by("bo", :leader, db => db.names.put("ann", "Ann")) == ""
  expect broken_by("bo", :researcher, db => db.names.put("ann", "Ann")).contains("else's name")
}

test "no member takes another's name" {
  (role, was) = (each(Role.waiting, Role.researcher, Role.leader), each("Bo", "ANN"))
  var before = State {}, tx = tx_of("bo", role)
  ann = members.add_account(edit tx, "ann", members.no_password(), database)
  members.set_role(edit tx, ann.id, Role.researcher.rank(), members.allowed_by_app(), database)
  before.names.put(ann.id, "Ann")
  before.names.put("bo", was)
  broken = broken_from(before, tx, db => db.names.put("bo", "ann"))
  if role is not :waiting and was == "Bo" {
    expect broken.contains("takes another's name")
  } else {
    expect broken == ""
  }
}

// Adds a row in Bo's name.
fn add_as_bo(edit db: State, kind: Str) {
  match kind {
    "paper" => db.papers.put("d", paper_by("bo", "d"))
    "link" => force_link(edit db, "b = 2 c", "bo")
    "comment" => db.comments.put(("q", 0, "2"), comment_by("bo"))
    "formula" => db.formulas.put("new", formula_by("bo", "new"))
    else => db.quantities.put("new", quantity_by("bo", "new"))
  }
}

test "only members add things, and in their own name" {
  kind = each("paper", "quantity", "link", "comment", "formula")
  expect broken_by("bo", :researcher, db => add_as_bo(edit db, kind)) == ""
  expect broken_by("bo", :waiting, db => add_as_bo(edit db, kind)).contains("own name")
  expect broken_by("cy", :leader, db => add_as_bo(edit db, kind)).contains("own name")
}

test "only whoever added something, or a leader, changes it" {
  expect broken_by("ann", :researcher, db => db.papers.remove("c")) == ""
  expect broken_by("bo", :leader, db => db.papers.remove("c")) == ""
  expect broken_by("ann", :waiting, db => db.papers.remove("c")).contains("whoever added")
  expect broken_by("bo", :researcher, db => db.papers.remove("c")).contains("whoever added")
  renamed = quantity_by("ann", "renamed")
  expect broken_by("bo", :researcher, db => db.quantities.put("q", renamed))
    .contains("whoever added")
}

// Edits the paper or the quantity that has this id.
fn force_edit(edit db: State, id: Str) {
  _ = db.papers.update(id, it => { it.citation.year = 1973 })
  _ = db.quantities.update(id, it => { it.definition.symbol = "-R" })
}

test "only a leader edits what others have linked" {
  var before = sample_state()
  before.quantities.insert("r", quantity_by("ann", "r"))
  force_link(edit before, "b = 2 c", "bo", "r")
  (id, role) = (each("a", "b", "c", "q", "r"), each(Role.researcher, Role.leader))
  broken = broken_from(before, tx_of("ann", role), db => force_edit(edit db, id))
  if role is :researcher and id is "b" | "c" | "r" {
    expect broken.contains("others' links or formulas")
  } else {
    expect broken == ""
  }
}

test "whatever a link mentions stays" {
  id = each("a", "b")
  expect broken_by("ann", :leader, db => db.papers.remove(id)).contains("stays")
  expect broken_by("ann", :leader, db => db.quantities.remove("q")).contains("stays")
}

test "no paper or quantity is given another's name" {
  paper = paper_by("ann", "A")
  expect broken_by("ann", :researcher, db => db.papers.put("a", paper)) == ""
  id = each("b", "new")
  expect broken_by("ann", :researcher, db => db.papers.put(id, paper)).contains("another's name")
  expect broken_by("ann", :researcher, db => db.quantities.put(id, quantity_by("ann", "Q")))
    .contains("another's name")
}

test "two papers that an earlier release gave one name stop nothing, and can be told apart" {
  var before = sample_state()
  before.papers.insert("twin", paper_by("ann", "A"))
  is_linked = each(true, false)
  broken = broken_from(before, tx_of("ann", :researcher), db => {
    if is_linked {
      force_link(edit db, "a = 2 c", "ann")
    } else {
      ann = Member { id: "ann", is_leader: false }
      db.set_citation(ann, "twin", paper_by("ann", "A, second edition").citation)
    }
  })

  expect broken == ""
}

test "only members write down notations" {
  expect broken_by("bo", :researcher, db => db.notations.put(("q", "a"), Notation {})) == ""
  expect broken_by("bo", :waiting, db => db.notations.put(("q", "a"), Notation {}))
    .contains("notations")
}

test "no link or comment is ever edited or deleted" {
  expect broken_by("ann", :leader, db => db.comments.remove(("q", 0, "1"))).contains("ever edited")
  edited = each(network_of(["a = 2 b", "a = 4 b"]), network_of(["a = 2 b"]))
  expect broken_by("bo", :leader, db => db.networks.put("q", edited)).contains("ever edited")
  expect broken_by("bo", :leader, db => db.networks.remove("q")).contains("ever edited")
  expect broken_by("ann", :leader, db => {
    _ = db.evidence.update(("q", 0), it => { it.note = "Another note." })
  }).contains("ever edited")
}

fn force_retirement(edit db: State, retired_by: Str?) {
  _ = db.networks.update("q", it => it.retire(0))
  leader = retired_by else return
  retirement = Retirement {
    reason: "Wrong.",
    retired_by: leader,
    retired_at: Moment.epoch(),
    released: [1],
  }

  db.retirements.put(("q", 0), retirement)
}

test "only a leader takes a link out, with a reason and for good" {
  expect broken_by("bo", :leader, db => force_retirement(edit db, "bo")) == ""
  expect broken_by("bo", :leader, db => force_retirement(edit db, "cy")).contains("own name")
  expect broken_by("bo", :leader, db => force_retirement(edit db, none)).contains("with a reason")
  expect broken_by("ann", :researcher, db => force_retirement(edit db, "ann"))
    .contains("only a leader")
  expect not may_become(:retired, each(Status.accepted, Status.held), true)
  expect not may_become(:accepted, :held, true)
}

test "a retirement is only noted for a retired link" {
  noted = Retirement {
    reason: "Wrong.",
    retired_by: "bo",
    retired_at: Moment.epoch(),
    released: [],
  }

  (index, role) = (each(0, 1, 2), each(Role.researcher, Role.leader))
  expect broken_by("bo", role, db => db.retirements.put(("q", index), noted)).contains("only noted")
}

test "a link has a quantity, two papers and a note" {
  (text, quantity_id) = each(("a = 2 z", "q"), ("z = 2 a", "q"), ("a = 2 b", "missing"))
  expect broken_by("bo", :leader, db => force_link(edit db, text, "bo", quantity_id))
    .contains("two papers")
  unchecked = network_of(["a = 2 b", "a = 3 b", "b = 2 c"])
  expect broken_by("bo", :leader, db => db.networks.put("q", unchecked)).contains("a note")
}

test "a paper's or a quantity's notations are removed with it" {
  var db = sample_state()
  db.quantities.insert("r", quantity_by("ann", "r"))
  for key in [("q", "a"), ("q", "c"), ("r", "a")] { db.notations.put(key, Notation {}) }
  ann = Member { id: "ann", is_leader: false }
  db.remove_paper(ann, "c")
  db.remove_quantity(ann, "r")
  expect db.notations.all().keys() == [("q", "a")]
}

test "only its author or a leader removes a formula, and nobody edits one" {
  expect broken_by("ann", :researcher, db => db.formulas.remove("f")) == ""
  expect broken_by("bo", :leader, db => db.formulas.remove("f")) == ""
  expect broken_by("bo", :researcher, db => db.formulas.remove("f")).contains("whoever added")
  edited = formula_by("ann", "f")
  expect broken_by("ann", :leader, db => db.formulas.put("f", edited)).contains("never edited")
}

test "no formula is given another's name" {
  expect broken_by("bo", :leader, db => db.formulas.put("new", formula_by("bo", "Q"))) == ""
  expect broken_by("bo", :leader, db => db.formulas.put("new", formula_by("bo", " F")))
    .contains("another's name")
}

test "a formula has a paper and quantities, which stay" {
  (paper, text) = each(("z", "1 q = 1"), ("a", "1 q = 1 z"), ("a", "1 = 1"))
  added = formula_by("bo", "new", paper: paper, text: text)
  expect broken_by("bo", :leader, db => db.formulas.put("new", added)).contains("has a paper")
  expect broken_by("ann", :leader, db => db.papers.remove("source")).contains("uses stays")
  expect broken_by("ann", :leader, db => db.quantities.remove("used")).contains("uses stays")
}

test "only a leader edits what others' formulas use" {
  var before = sample_state()
  before.formulas.insert("bo's", formula_by("bo", "bo's", paper: "c", text: "1 = 1 q"))
  (id, role) = (each("c", "q", "source", "used"), each(Role.researcher, Role.leader))
  broken = broken_from(before, tx_of("ann", role), db => force_edit(edit db, id))
  if role is :researcher and id is "c" | "q" {
    expect broken.contains("others' links or formulas")
  } else {
    expect broken == ""
  }
}
