// These tests break each rule on purpose. The mutations never do, so nothing else would notice if a
// rule were weakened or removed.

fn paper_by(added_by: Str, name: ShortName) -> Paper {
  Paper { citation: Citation { name, title: "", authors: "", year: none, url: none }, added_by }
}

// Ann has added everything here.
fn sample_state() -> State {
  var sample = State {}
  for id in ["a", "b", "c"] { sample.papers.insert(id, paper_by("ann", id)) }
  sample
}

// Returns the name of the rule that this edit would break, or "" if it's allowed.
fn broken_by(user_id: Str, role: Role, make_edit: fn(edit State)) -> Text {
  before = sample_state()
  var after = copy before, tx = saved_state.fake_tx(user_id, Moment.epoch(), role.rank())
  make_edit(edit after)
  saved_state.run_rules(before, after, edit tx)
  if tx.broken_rule is some(rule) { "{rule}" } else { "" }
}

test "only a leader can set someone else's name" {
  expect broken_by("ann", :waiting, db => db.names.put("ann", "Ann")) == ""
  expect broken_by("bo", :leader, db => db.names.put("ann", "Ann")) == ""
  expect broken_by("bo", :researcher, db => db.names.put("ann", "Ann")).contains("else's name")
}

test "only members add things, and in their own name" {
  expect broken_by("bo", :researcher, db => db.papers.put("d", paper_by("bo", "d"))) == ""
  (user_id, role) = each(("bo", Role.waiting), ("cy", Role.leader))
  expect broken_by(user_id, role, db => db.papers.put("d", paper_by("bo", "d")))
    .contains("own name")
}
