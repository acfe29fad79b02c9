// The rules that every change has to follow, whichever mutation, job or sign-up makes it. If one is
// broken, nothing is saved. `proved require` has `stet prove` show that no mutation breaks it.
part of state

pub State is saved_state.Stored {
  keeps_members = true
  keeps_jobs = true
  staff_role = Role.leader.rank()  // The lowest rank for an export that takes `Staff`.

  fn rules(before: State, after: State, edit tx: saved_state.Tx) {
    // A new table won't compile until it's listed here.
    State { names, papers, quantities } = after
    is_member = tx.role >= Role.researcher.rank()
    is_leader = tx.role >= Role.leader.rank()

    only_own_name = names.all_changes(before.names, (id, _, _) => id == tx.user_id)
    tx.guard_rule("only a leader can set someone else's name", only_own_name or is_leader)

    signer: Text? = if is_member { tx.user_id } else { none }
    are_signed = papers.all_new_values(before.papers, it => it.added_by, id => id == signer)
      and quantities.all_new_values(before.quantities, it => it.added_by, id => id == signer)
    kept_signed = tx.keeps_rule("only members add things, and in their own name", are_signed)
    proved require kept_signed
  }
}
