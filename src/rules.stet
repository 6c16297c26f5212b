// The rules about saved data. They run after every change, and one that breaks a rule isn't saved.
// Each `proved require` also has `stet prove` show that no mutation ever tries to.
part of state

pub State is saved_state.Stored {
  keeps_members = true
  keeps_jobs = true
  staff_role = Role.manager.rank()  // So an export that takes `Staff` is only for managers.

  fn rules(before: State, after: State, edit tx: Tx) {
    // A new table won't compile until it's listed here, as a reminder to give it rules.
    State { season: _, names, households: _, memberships: _ } = after
    is_manager = tx.role >= Role.manager.rank()

    only_own_name = names.all_changes(before.names, (id, _, _) => id == tx.user_id)
    tx.guard_rule("only a manager names someone else", is_manager or only_own_name)

    kept_management =
      tx.keeps_rule("only a manager runs the pool", is_manager or is_run_as_before(before, after))
    proved require kept_management
  }
}

fn is_run_as_before(before: State, after: State) -> Bool {
  after.season == before.season
    and after.households.all_changes(before.households, (_, _, _) => false)
    and after.memberships.all_changes(before.memberships, (_, _, _) => false)
}
