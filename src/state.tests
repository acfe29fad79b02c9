// These tests break each rule on purpose. The mutations never do, so nothing else would notice if a
// rule were weakened or removed.

fn paper_by(added_by: Str, name: ShortName) -> Paper {
  Paper { citation: Citation { name, title: "", authors: "", year: none, url: none }, added_by }
}

fn quantity_by(added_by: Str, name: ShortName) -> Quantity {
  Quantity { definition: Definition { name, symbol: "R", description: "" }, added_by }
}

// Ann has added everything here.
fn sample_state() -> State {
  var sample = State {}
  for id in ["a", "b", "c"] { sample.papers.insert(id, paper_by("ann", id)) }
  sample.quantities.insert("q", quantity_by("ann", "q"))
  sample
}

// Returns the name of the rule that this edit would break, or "" if it's allowed.
fn broken_by(user_id: Str, role: Role, make_edit: fn(edit State)) -> Text {
  before = sample_state()
  var after = copy before, tx = saved_state.fake_tx(user_id, Moment.epoch(), role.rank())
  make_edit(edit after)
  saved_state.run_rules(before, after, edit tx)
  if tx.broken_rule is some(rule) { "{rule}" } else { "" }
}

test "only a leader can set someone else's name" {
  expect broken_by("ann", :waiting, db => db.names.put("ann", "Ann")) == ""
  expect broken_by("bo", :leader, db => db.names.put("ann", "Ann")) == ""
  expect broken_by("bo", :researcher, db => db.names.put("ann", "Ann")).contains("else's name")
}

// Adds a row in Bo's name.
fn add_as_bo(edit db: State, kind: Str) {
  match kind {
    "paper" => db.papers.put("d", paper_by("bo", "d"))
    else => db.quantities.put("new", quantity_by("bo", "new"))
  }
}

test "only members add things, and in their own name" {
  kind = each("paper", "quantity")
  expect broken_by("bo", :researcher, db => add_as_bo(edit db, kind)) == ""
  expect broken_by("bo", :waiting, db => add_as_bo(edit db, kind)).contains("own name")
  expect broken_by("cy", :leader, db => add_as_bo(edit db, kind)).contains("own name")
}
