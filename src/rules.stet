// The rules about saved data. They run after every change, and one that breaks a rule isn't saved.
// Each `proved require` also has `stet prove` show that no mutation ever tries to.
part of state

pub State is saved_state.Stored {
  keeps_members = true
  keeps_jobs = true
  staff_role = Role.manager.rank()  // So an export that takes `Staff` is only for managers.

  fn rules(before: State, after: State, edit tx: Tx) {
    // A new table won't compile until it's listed here, as a reminder to give it rules.
    State {
      season: _,
      closures: _,
      names,
      households,
      memberships: _,
      guest_names,
      passes,
      headcounts,
      spent,
    } = after

    is_manager = tx.role >= Role.manager.rank()

    only_own_name = names.all_changes(before.names, (id, _, _) => id == tx.user_id)
    tx.guard_rule("only a manager names someone else", is_manager or only_own_name)

    kept_management =
      tx.keeps_rule("only a manager runs the pool", is_manager or is_run_as_before(before, after))
    proved require kept_management

    own_id = before.memberships.get(tx.user_id)
    is_own = passes.all_new_values(before.passes, pass => pass.household_id, id => own_id == id)
    kept_own = tx.keeps_rule("only a household's members spend its points", is_own)
    proved require kept_own

    only_own_guests = guest_names.all_changes(before.guest_names, (id, _, name) => {
      name is some(stored)
        and passes.get(id)?.household_id == stored.owner
        and (is_manager or own_id == stored.owner)
    })

    tx.guard_rule("only a manager or their household names a guest", only_own_guests)

    is_priced = passes.all_changes(before.passes, (_, old_pass, new_pass) => {
      old_pass is not none or (new_pass is some(pass) and costs_its_place(before, after, pass))
    })

    kept_prices = tx.keeps_rule("a guest costs the price of their place", is_priced)
    proved require kept_prices

    is_open = passes.all_new_values(
      before.passes,
      pass => pass.date,
      date => is_open_day(before, date, tx.now),
    )
    kept_open = tx.keeps_rule("guests are only booked for an open day", is_open)
    proved require kept_open

    is_within_limit = headcounts.all_changes(before.headcounts, (_, old_count, new_count) => {
      (new_count else 0) <= max(old_count else 0, after.season?.terms.pricing.daily_limit else 0)
    })

    kept_limit = tx.keeps_rule("nobody is booked past the daily limit", is_within_limit)
    proved require kept_limit

    is_affordable = spent.all_changes(before.spent, (account, old_total, new_total) => {
      (new_total else 0) <= max(old_total else 0, after.households.get(account.0)?.allowance else 0)
    })

    kept_allowance = tx.keeps_rule("no household spends more than its allowance", is_affordable)
    proved require kept_allowance

    covers_spending = households.all_changes(
      before.households,
      (id, old_household, new_household) => {
        household = new_household else return after.is_unused(id)
        household.allowance >= min(old_household?.allowance else 0, after.spent_this_season(id))
      },
    )
    kept_cover = tx.keeps_rule("an allowance that's in use isn't taken away", covers_spending)
    proved require kept_cover

    only_status_changes = passes.all_changes(before.passes, (_, old_pass, new_pass) => {
      was = old_pass else return new_pass?.status == :expected
      new_pass is some(pass) and pass == Pass { ..was, status: pass.status }
    })

    kept_passes = tx.keeps_rule("what a guest cost never changes", only_status_changes)
    proved require kept_passes

    is_final = passes.all_old_rows(before.passes, pass => pass.status.counts())
    kept_final = tx.keeps_rule("a canceled guest stays canceled", is_final)
    proved require kept_final

    may_cancel = passes.all_changes(before.passes, (_, old_pass, new_pass) => {
      (some(was), some(pass)) = (old_pass, new_pass) else return true
      is_host_in_time = own_id == was.household_id
        and before.season is some(season)
        and season.today(tx.now) <= was.date
      pass.status.counts() or (was.status is :expected and (is_manager or is_host_in_time))
    })

    kept_canceling = tx.keeps_rule(
      "only an expected guest is canceled, by a manager or by their household in time",
      may_cancel,
    )
    proved require kept_canceling

    may_tick = passes.all_changes(before.passes, (_, old_pass, new_pass) => {
      (some(was), some(pass)) = (old_pass, new_pass) else return true
      if was.status is not :arrived(_) and pass.status is not :arrived(_) { return true }
      tx.role >= Role.attendant.rank() and before.season?.today(tx.now) == pass.date
    })

    kept_ticks = tx.keeps_rule("only staff tick off a guest, on the guest's own day", may_tick)
    proved require kept_ticks
  }

  // A release also tests these on the rows that it starts with.
  fn invariants(before: State, after: State, edit checks: saved_state.Checks) {
    points_add_up = after.passes.totals_match(
      before.passes,
      key: pass => (pass.household_id, pass.season),
      amount: pass => if pass.status.counts() { pass.points } else { 0 },
      totals: after.spent,
      totals_before: before.spent,
      total: total => total,
    )
    kept_points = checks.keeps_rule("a household has spent what its guests cost", points_add_up)
    proved require kept_points

    guests_add_up = after.passes.totals_match(
      before.passes,
      key: pass => pass.date.day_number(),
      amount: pass => if pass.status.counts() { 1 } else { 0 },
      totals: after.headcounts,
      totals_before: before.headcounts,
      total: total => total,
    )
    kept_headcounts = checks.keeps_rule("a day's headcount is its number of guests", guests_add_up)
    proved require kept_headcounts
  }
}

fn is_run_as_before(before: State, after: State) -> Bool {
  after.season == before.season
    and after.closures.all_changes(before.closures, (_, _, _) => false)
    and after.households.all_changes(before.households, (_, _, _) => false)
    and after.memberships.all_changes(before.memberships, (_, _, _) => false)
}

fn costs_its_place(before: State, after: State, pass: Pass) -> Bool {
  season = before.season else return false
  before.headcount(pass.date) < pass.place <= after.headcount(pass.date)
    and pass.points == season.terms.pricing.price_of(pass.place)
    and pass.season == season.number
}

fn is_open_day(db: State, date: Date, now: Moment) -> Bool {
  season = db.season else return false
  season.terms.opens <= date <= season.terms.closes
    and season.today(now) <= date
    and not db.closures.has(date)
}
