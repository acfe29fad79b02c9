// The rules that every change has to follow, whichever mutation, job or sign-up makes it. If one is
// broken, nothing is saved. `proved require` has `stet prove` show that no mutation breaks it.
part of state

pub State is saved_state.Stored {
  keeps_members = true
  keeps_jobs = true
  staff_role = Role.leader.rank()  // The lowest rank for an export that takes `Staff`.

  fn rules(before: State, after: State, edit tx: saved_state.Tx) {
    // A new table won't compile until it's listed here.
    State {
      names,
      papers: _,
      quantities: _,
      formulas,
      notations,
      networks,
      evidence: _,
      retirements,
      comments: _,
    } = after

    is_leader = tx.role >= Role.leader.rank()
    member_id: Text? = if tx.role >= Role.researcher.rank() { tx.user_id } else { none }

    only_own_name = names.all_changes(before.names, (id, _, _) => id == tx.user_id)
    kept_names =
      tx.keeps_rule("only a leader can set someone else's name", only_own_name or is_leader)
    proved require kept_names

    is_name_free = takes_no_name(before, after, tx.members, member_id)
    tx.guard_rule("no member takes another's name", is_name_free)

    are_signed = adds_only_as(before, after, member_id)
    kept_signed = tx.keeps_rule("only members add things, and in their own name", are_signed)
    proved require kept_signed

    are_own = is_leader or changes_only_own(before, after, member_id)
    kept_own = tx.keeps_rule("only whoever added something, or a leader, changes it", are_own)
    proved require kept_own

    are_unlocked = is_leader or spares_what_others_use(before, after, tx.user_id)
    kept_locked =
      tx.keeps_rule("only a leader edits what others' links or formulas use", are_unlocked)
    proved require kept_locked

    // This is what that rule is for. It reads the rows itself, so it shares no slip with it.
    if not tx.skips_proof {
      proved require if before.is_valid() and not is_leader {
        after.keeps_others_links_of(before, tx.user_id)
          and after.keeps_others_formulas_of(before, tx.user_id)
      }
    }

    are_names_free = gives_only_free_names(before, after)
    tx.guard_rule("no paper, quantity or formula is given another's name", are_names_free)

    are_fixed = formulas.all_changes(before.formulas, (_, was, now) => was is none or now is none)
    kept_formulas = tx.keeps_rule("a formula is never edited", are_fixed)
    proved require kept_formulas

    are_by_member = notations.all_changes(before.notations, (_, _, _) => member_id is not none)
    kept_notations = tx.keeps_rule("only members write down notations", are_by_member)
    proved require kept_notations

    is_history_fixed = only_adds_to_history(before, after)
    kept_history = tx.keeps_rule("no link or comment is ever edited or deleted", is_history_fixed)
    proved require kept_history

    are_moves_fair = networks.all_changes(before.networks, (id, was, now) => {
      after.allows_statuses(id, links_in(was), links_in(now), is_leader)
    })

    kept_statuses =
      tx.keeps_rule("only a leader takes a link out, with a reason and for good", are_moves_fair)
    proved require kept_statuses

    // A link's screen goes by this row when it says that no conversion uses the link.
    are_reasons_true = retirements.all_changes(before.retirements, ((id, index), _, _) => {
      is_leader and links_in(networks.get(id)).get(index)?.status == :retired
    })

    kept_reasons = tx.keeps_rule("a retirement is only noted for a retired link", are_reasons_true)
    proved require kept_reasons
  }

  // A release also tests these on all the rows that it starts with.
  fn invariants(before: State, after: State, edit checks: saved_state.Checks) {
    are_backed = after.networks.all_changes(before.networks, (id, was, now) => {
      after.backs_links(id, links_in(now), from: links_in(was).size)
    })

    kept_backed = checks.keeps_rule("a link has a quantity, two papers and a note", are_backed)
    proved require kept_backed

    are_grounded = after.formulas.all_changes(before.formulas, (_, _, now) => {
      if now is some(added) { after.backs_formula(added) } else { true }
    })

    kept_grounded = checks.keeps_rule("a formula has a paper and quantities", are_grounded)
    proved require kept_grounded

    are_used_kept = after.papers.all_changes(before.papers, (id, _, now) => {
      now is not none or after.use_of(:paper(id)) is none
    })
      and after.quantities.all_changes(before.quantities, (id, _, now) => {
        now is not none or after.use_of(:quantity(id)) is none
      })

    kept_used = checks.keeps_rule("whatever a link or a formula uses stays", are_used_kept)
    proved require kept_used
    proved require if before.is_valid() and checks.have_passed() { after.is_valid() }
  }
}

// In these, `member_id` is whoever makes the change, or none if they haven't been let in.
fn adds_only_as(before: State, after: State, member_id: Text?) -> Bool {
  State { papers, quantities, formulas, evidence, retirements, comments, .. } = after
  papers.all_new_values(before.papers, it => it.added_by, id => id == member_id)
    and quantities.all_new_values(before.quantities, it => it.added_by, id => id == member_id)
    and evidence.all_new_values(before.evidence, it => it.recorded_by, id => id == member_id)
    and formulas.all_new_values(before.formulas, it => it.added_by, id => id == member_id)
    and retirements.all_new_values(before.retirements, it => it.retired_by, id => id == member_id)
    and comments.all_new_values(before.comments, it => it.written_by, id => id == member_id)
}

fn changes_only_own(before: State, after: State, member_id: Text?) -> Bool {
  after.papers.all_old_rows(before.papers, it => it.added_by == member_id)
    and after.quantities.all_old_rows(before.quantities, it => it.added_by == member_id)
    and after.formulas.all_old_rows(before.formulas, it => it.added_by == member_id)
}

// This is about renaming, so namesakes can still be let in, and those who are saved can stay.
fn takes_no_name(before: State, after: State, accounts: members.Members, member_id: Text?) -> Bool {
  after.names.all_changes(before.names, (id, was, now) => {
    is_renaming = id == member_id and was is not none
    not (is_renaming and now is some(name) and before.would_take_name(accounts, id, name))
  })
}

fn spares_what_others_use(before: State, after: State, user_id: Str) -> Bool {
  after.papers.all_changes(before.papers, (id, was, _) => {
    was is none or before.use_of(:paper(id), except: user_id) is none
  })
    and after.quantities.all_changes(before.quantities, (id, was, _) => {
      was is none or before.use_of(:quantity(id), except: user_id) is none
    })
}

fn gives_only_free_names(before: State, after: State) -> Bool {
  State { papers, quantities, formulas, .. } = after
  papers.all_new_values(
    before.papers,
    it => name_key(it.citation.name),
    key => papers.count_by(it => it.name, key) == 1,
  )
    and quantities.all_new_values(
      before.quantities,
      it => name_key(it.definition.name),
      key => quantities.count_by(it => it.name, key) == 1,
    )
    and formulas.all_new_values(
      before.formulas,
      it => name_key(it.name),
      key => formulas.count_by(it => it.name, key) == 1,
    )
}

fn only_adds_to_history(before: State, after: State) -> Bool {
  after.networks.all_changes(before.networks, (_, was, now) => {
    links_only_grow(links_in(was), links_in(now))
  })
    and after.evidence.all_old_rows(before.evidence, _ => false)
    and after.retirements.all_old_rows(before.retirements, _ => false)
    and after.comments.all_old_rows(before.comments, _ => false)
}

// Whether the name is a change from the user's own, and a researcher or a leader has it.
fn State.would_take_name(self, accounts: members.Members, user_id: Str, name: Str) -> Bool {
  key = name_key(name)
  not @has_name(user_id, key)
    and accounts.list().items.any(other => is_let_in(other.role) and @has_name(other.id, key))
}

fn State.has_name(self, user_id: Str, key: Str) -> Bool {
  @names.get(user_id) is some(name) and name_key(name) == key
}

fn links_in(row: Network?) -> List<Link> { row?.links else [] }

pub fn links_only_grow(before: [Link], after: [Link]) -> Bool {
  before.size <= after.size and every i, link in before { after[i].comparison == link.comparison }
}

fn State.allows_statuses(
  self,
  quantity_id: Str,
  before: [Link],
  after: [Link],
  is_leader: Bool,
) -> Bool {
  before.size <= after.size and every index, link in after {
    may_become(
      before.get(index)?.status else :held,
      link.status,
      is_leader and @retirements.has((quantity_id, index)),
    )
  }
}

// A new link counts as having been held.
table may_become(was: Status, now: Status, is_retired_by_leader: Bool) -> Bool {
  :held     | :held or :accepted | _    => true
  :accepted | :accepted          | _    => true
  :retired  | :retired           | _    => true
  _         | :retired           | true => true
  _         | _                  | _    => false
}

fn State.backs_links(self, quantity_id: Str, links: [Link], from: Size = 0) -> Bool {
  every index in from..links.size {
    @quantities.has(quantity_id)
      and @papers.has(links[index].comparison.left)
      and @papers.has(links[index].comparison.right)
      and @evidence.has((quantity_id, index))
  }
}

fn State.backs_formula(self, recorded: RecordedFormula) -> Bool {
  Formula { left, right } = recorded.formula
  @papers.has(recorded.paper)
    and recorded.formula.has_any_quantity()
    and @backs_terms(left)
    and @backs_terms(right)
}

fn State.backs_terms(self, terms: [Term]) -> Bool {
  terms.all(term => term.powers.all(power => @quantities.has(power.quantity)))
}
