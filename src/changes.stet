// The ways to change the reference. Each refuses, in words for the person, what the rules forbid.
part of state

// ## People

// Someone who is still waiting is never refused, since that would tell them who is in the group.
pub fn State.set_own_name(edit self, user: User, accounts: members.Members, name: UserName) {
  if is_let_in(user.role) and @would_take_name(accounts, user.id, name) {
    fail calls.invalid("Someone in the group already has that name.")
  }

  @names.put(user.id, name)
}

// ## Papers

pub fn State.add_paper(edit self, member: Member, id: Str, citation: Citation) {
  added = Paper { citation, added_by: member.id }
  @check_paper_name(id, added)
  @papers.insert(id, added)
}

pub fn State.set_citation(edit self, member: Member, id: Str, citation: Citation) {
  changed = Paper { ..@paper_to_edit(member, id), citation }
  @check_paper_name(id, changed)
  @papers.put(id, changed)
}

fn State.check_paper_name(self, id: Str, paper: Paper) {
  namesakes = @papers.all_with_key(it => it.name, name_key(paper.citation.name)).keys()
  if namesakes.any(other => other != id) {
    fail calls.invalid("Another paper already has that short name.", field: "name")
  }
}

pub fn State.remove_paper(edit self, member: Member, id: Str) {
  _ = @paper_to_change(member, id)
  @check_unused(:paper(id))
  for quantity_id in @quantities.all().keys() { @notations.remove((quantity_id, id)) }
  @papers.remove(id)
}

// ## Quantities

pub fn State.add_quantity(edit self, member: Member, id: Str, definition: Definition) {
  added = Quantity { definition, added_by: member.id }
  @check_quantity_name(id, added)
  @quantities.insert(id, added)
}

pub fn State.set_definition(edit self, member: Member, id: Str, definition: Definition) {
  changed = Quantity { ..@quantity_to_edit(member, id), definition }
  @check_quantity_name(id, changed)
  @quantities.put(id, changed)
}

fn State.check_quantity_name(self, id: Str, quantity: Quantity) {
  namesakes = @quantities.all_with_key(it => it.name, name_key(quantity.definition.name)).keys()
  if namesakes.any(other => other != id) {
    fail calls.invalid("Another quantity already has that name.", field: "name")
  }
}

pub fn State.remove_quantity(edit self, member: Member, id: Str) {
  _ = @quantity_to_change(member, id)
  @check_unused(:quantity(id))
  for key in @notations.all().under(id).keys() { @notations.remove(key) }
  @quantities.remove(id)
}

pub fn State.put_notation(
  edit self,
  member: Member,
  quantity_id: Str,
  paper_id: Str,
  take notation: Notation,
) {
  // Each of these fails if its row is missing.
  _ = @quantity(member, quantity_id)
  _ = @paper(member, paper_id)
  @notations.put((quantity_id, paper_id), notation)
}

// ## Links

// Returns the new link's index.
pub fn State.record_link(
  edit self,
  member: Member,
  quantity_id: Str,
  comparison: Comparison,
  note: Note,
  now: Moment,
) -> Size {
  // Each of these fails if its row is missing.
  _ = @quantity(member, quantity_id)
  _ = @paper(member, comparison.left)
  _ = @paper(member, comparison.right)

  var changed = @network(member, quantity_id)
  index = changed.links.size
  changed.record(comparison)
  @networks.put(quantity_id, changed)
  @evidence.insert((quantity_id, index), Evidence {
    note,
    recorded_by: member.id,
    recorded_at: now,
  })

  index
}

pub fn State.retire_link(
  edit self,
  member: Member,
  quantity_id: Str,
  index: Size,
  reason: Note,
  now: Moment,
) {
  before = @network_to_retire_from(member, quantity_id, index)
  var after = copy before
  after.retire(index)
  released = after.released_since(before)
  @networks.put(quantity_id, after)
  @retirements.insert((quantity_id, index), Retirement {
    reason,
    retired_by: member.id,
    retired_at: now,
    released,
  })
}

// ## Comments

pub fn State.add_comment(edit self, quantity_id: Str, index: Size, id: Str, take comment: Comment) {
  @comments.insert((quantity_id, index, id), comment)
}

// ## Formulas

pub fn State.add_formula(edit self, member: Member, id: Str, take added: RecordedFormula) {
  claim if succeeds { @backs_formula(old added) }

  if not added.formula.has_any_quantity() {
    fail calls.invalid("A formula needs at least one quantity.")
  }

  // Each of these fails if its row is missing.
  _ = @paper(member, added.paper)
  for quantity_id in added.formula.quantities() { _ = @quantity(member, quantity_id) }
  prove every it: Text {
    if added.formula.has_quantity(it) { @quantities.has(it) }
  }

  prove @backs_formula(added)

  if @formulas.count_by(it => it.name, name_key(added.name)) > 0 {
    fail calls.invalid("Another formula already has that name.", field: "name")
  }

  @formulas.insert(id, added)
}

pub fn State.remove_formula(edit self, member: Member, id: Str) {
  member.check_may_change(@formula(member, id).added_by)
  @formulas.remove(id)
}
