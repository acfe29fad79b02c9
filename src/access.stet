// Who may see and do what. Queries and mutations get their rows from these functions, and don't
// test the caller themselves.
part of state

// Someone who has been let into the group. Only `member` and `member_to_mail` make one, and every
// read takes one, so a query or a mail can't skip the check.
pub check Member { pub readonly id: Text, pub readonly is_leader: Bool }

fn is_let_in(rank: Int) -> Bool { rank >= Role.researcher.rank() }

pub fn member(user: User) -> Member {
  claim succeeds == (user.role >= Role.researcher.rank())

  if not is_let_in(user.role) {
    fail calls.forbidden("The group's leader hasn't let you in yet.").with_code("waiting")
  }

  Member { id: user.id, is_leader: user.role >= Role.leader.rank() }
}

// Returns the account as a reader, and its address, unless they couldn't sign in and read the
// reference for themselves.
pub fn member_to_mail(accounts: members.Members, id: Str) -> (Member, Text)? {
  claim match accounts.get(id) {
    some(it) if it.role >= Role.researcher.rank() and not it.disabled => {
      result is some((reader, address)) and reader.id == id and address == it.name
    }
    else => result is none
  }

  account = try accounts.get(id)
  if account.disabled or not is_let_in(account.role) { return none }
  (Member { id, is_leader: account.role >= Role.leader.rank() }, account.name)
}

// Whether the member may remove a formula. Also whether they may edit or remove a paper or a
// quantity, unless its links or formulas prevent that.
pub fn Member.may_change(self, added_by: Str) -> Bool { @is_leader or @id == added_by }

fn Member.check_may_change(self, added_by: Str) {
  if not @may_change(added_by) {
    fail calls.forbidden("Only whoever added this, or a leader, can change it.")
  }
}

// Returns why the member may not load the sample, or none if they may.
pub fn State.refusal_to_load_sample(self, member: Member) -> calls.CallError? {
  if not member.is_leader { return calls.forbidden("Only a leader can load the sample.") }
  if @papers.size() + @quantities.size() == 0 { return none }
  calls.invalid("The sample can only be loaded while there are no papers or quantities.")
}

// ## People

// The ids of the accounts whose name another of them has.
pub fn State.namesakes_among(self, accounts: [members.Member]) -> Set<Text> {
  var by_name = Map<Text, List<Text>>()
  for account in accounts {
    name = @names.get(account.id) else continue  // It may have been withdrawn since it was read.
    by_name.get_or_insert(name_key(name), []).push(account.id)
  }

  Set.of(by_name.values().filter(ids => ids.size > 1).flat_map(ids => ids))
}

// ## Editing and removing a paper or a quantity

// What its screen offers. `lock` tells whoever added it why they can no longer edit it.
pub data Permissions { lock: Text? = none, may_edit: Bool, may_remove: Bool }

pub fn State.permissions(self, member: Member, subject: Subject) -> Permissions {
  added_by = match subject {
    :paper(id) => @paper(member, id).added_by
    :quantity(id) => @quantity(member, id).added_by
  }

  if not member.may_change(added_by) { return Permissions { may_edit: false, may_remove: false } }
  if @lock_on(member, subject) is some(lock) {
    return Permissions { lock, may_edit: false, may_remove: false }
  }

  Permissions { may_edit: true, may_remove: @use_of(subject) is none }
}

// Returns what to tell a member who added the subject, if others' use of it stops them editing it.
fn State.lock_on(self, member: Member, subject: Subject) -> Text? {
  if member.is_leader { return none }
  refusal_to_edit(try @use_of(subject, except: member.id))
}

fn State.check_unlocked(self, member: Member, subject: Subject) {
  if @lock_on(member, subject) is some(reason) { fail calls.forbidden(reason) }
}

fn State.check_unused(self, subject: Subject) {
  if @use_of(subject) is some(use) { fail calls.invalid(refusal_to_remove(subject, use)) }
}

table refusal_to_edit(use: Use) -> Text {
  :link    => "Others have linked this, so only a leader can edit it."
  :formula => "Someone else's formula uses this, so only a leader can edit it."
}

table refusal_to_remove(subject: Subject, use: Use) -> Text {
  :paper(_)    | :link    => "A link mentions this paper, so it has to stay."
  :paper(_)    | :formula => "A formula is from this paper, so it has to stay."
  :quantity(_) | :link    => "This quantity has links, so it has to stay."
  :quantity(_) | :formula => "A formula uses this quantity, so it has to stay."
}

// ## Papers

pub fn State.all_papers(self, _member: Member) -> Map<Text, Paper> { @papers.all().to_map() }

// In alphabetical order.
pub fn State.paper_ids(self, _member: Member) -> List<Text> {
  claim every id: Text { result.has(id) == (@saved_paper(id) is not none) }

  keys = Map.of(@papers.all().to_list(), it => (it.0, alphabetical_key(it.1.citation.name)))
  @papers.all().keys().sorted_by(id => copy keys[id])
}

pub fn State.has_paper(self, _member: Member, id: Str) -> Bool { @papers.has(id) }

pub fn State.paper(self, _member: Member, id: Str) -> Paper {
  @papers.get(id) else fail calls.not_found("That paper isn't in the reference.")
}

pub fn State.paper_to_change(self, member: Member, id: Str) -> Paper {
  found = @paper(member, id)
  member.check_may_change(found.added_by)
  found
}

pub fn State.paper_to_edit(self, member: Member, id: Str) -> Paper {
  found = @paper_to_change(member, id)
  @check_unlocked(member, :paper(id))
  found
}

// ## Quantities

// In order of name.
pub fn State.quantity_ids(self, _member: Member) -> List<Text> {
  claim every id: Text { result.has(id) == (@saved_quantity(id) is not none) }

  @quantities.all_by(it => it.name).keys()
}

pub fn State.quantity(self, _member: Member, id: Str) -> Quantity {
  @quantities.get(id) else fail calls.not_found("That quantity isn't in the reference.")
}

pub fn State.quantity_to_change(self, member: Member, id: Str) -> Quantity {
  found = @quantity(member, id)
  member.check_may_change(found.added_by)
  found
}

pub fn State.quantity_to_edit(self, member: Member, id: Str) -> Quantity {
  found = @quantity_to_change(member, id)
  @check_unlocked(member, :quantity(id))
  found
}

pub fn State.notation(self, _member: Member, quantity_id: Str, paper_id: Str) -> Notation {
  @notations.get((quantity_id, paper_id)) else Notation {}
}

// ## Links

pub fn State.network(self, _member: Member, quantity_id: Str) -> Network {
  @networks.get(quantity_id) else Network()
}

pub fn State.evidence_for(self, _member: Member, quantity_id: Str, index: Size) -> Evidence {
  @evidence.get((quantity_id, index)) else panic("an invariant says that every link has some")
}

// Each is a quantity's id and a link's index.
pub fn State.newest_links(self, _member: Member, count: Int) -> List<(Text, Int)> {
  @evidence.all_by(it => it.time).reversed().limit(count).keys()
}

// By the retired link's index.
pub fn State.retirements_in(self, _member: Member, quantity_id: Str) -> List<(Int, Retirement)> {
  @retirements.all().under(quantity_id).map(row => (row.key().1, row.value()))
}

pub fn State.retirement_of(self, _member: Member, quantity_id: Str, index: Size) -> Retirement? {
  @retirements.get((quantity_id, index))
}

// Returns why the member may not retire this link, or none if they may. The page is sent this
// answer, so it offers only what the server would allow.
pub fn Member.refusal_to_retire(self, link: Link) -> Str? {
  if not @is_leader { return "Only a leader can retire a link." }
  if link.status is :retired { "That link has already been retired." } else { none }
}

pub fn State.network_to_retire_from(
  self,
  member: Member,
  quantity_id: Str,
  index: Size,
) -> Network {
  found = @network(member, quantity_id)
  link = found.links.get(index) else fail calls.not_found("There's no such link.")
  if member.refusal_to_retire(link) is some(reason) { fail calls.forbidden(reason) }
  found
}

// ## Comments

pub fn State.comments_on(self, _member: Member, quantity_id: Str, index: Size) -> List<Comment> {
  claim every id: Text {
    result.any(it => it.written_by == id) == @has_comment_by(id, quantity_id, index)
  }

  rows = @comments.all().under((quantity_id, Int(index))).to_list()
  prove every row in rows { @comments.get((quantity_id, index, row.0.2)) == row.1 }
  prove every row in rows { @has_comment_by(row.1.written_by, quantity_id, index) }
  rows.map(row => row.1)
}

// ## Formulas

// In alphabetical order.
pub fn State.formula_ids(self, _member: Member) -> List<Text> {
  claim every id: Text { result.has(id) == (@saved_formula(id) is not none) }

  keys = Map.of(@formulas.all().to_list(), it => (it.0, alphabetical_key(it.1.name)))
  @formulas.all().keys().sorted_by(id => copy keys[id])
}

pub fn State.formula(self, _member: Member, id: Str) -> RecordedFormula {
  @formulas.get(id) else fail calls.not_found("That formula isn't in the reference.")
}
