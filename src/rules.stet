// The rules about saved data. They run after every change, and one that breaks a rule isn't saved.
// Each `proved require` also has `stet prove` show that no mutation ever tries to.
part of state

pub State is saved_state.Stored {
  keeps_members = true
  keeps_jobs = true
  staff_role = Role.manager.rank()  // So an export that takes `Staff` is only for managers.

  fn rules(before: State, after: State, edit tx: Tx) {
    // A new table won't compile until it's listed here, as a reminder to give it rules.
    State {
      season: _,
      closures: _,
      last_closings: _,
      names: _,
      households: _,
      memberships: _,
      guest_names: _,
      passes: _,
      ticks_taken_back: _,
      headcounts: _,
      spent: _,
      waits: _,
      waiting_names: _,
      ceilings: _,
    } = after

    kept_management = tx.keeps_rule("only a manager runs the pool", may_run_pool(before, after, tx))
    proved require kept_management

    kept_own =
      tx.keeps_rule("only a household's members spend its points", may_spend(before, after, tx))
    proved require kept_own

    kept_canceling = tx.keeps_rule(
      "only an expected guest is canceled, by a manager or by their household in time",
      may_cancel(before, after, tx),
    )
    proved require kept_canceling

    kept_ticks = tx.keeps_rule(
      "only staff tick off a guest, on the guest's own day",
      may_tick(before, after, tx),
    )
    proved require kept_ticks

    kept_open =
      tx.keeps_rule("guests are only booked for an open day", days_are_open(before, after, tx.now))
    proved require kept_open

    kept_closed =
      tx.keeps_rule("nobody is expected on a closed day", closed_days_are_clear(before, after))
    proved require kept_closed

    kept_limit =
      tx.keeps_rule("nobody is booked past the daily limit", days_have_room(before, after))
    proved require kept_limit

    kept_order = tx.keeps_rule(
      "the next season only starts once this one is over",
      seasons_take_turns(before, after, tx.now),
    )
    proved require kept_order

    kept_apart = tx.keeps_rule(
      "a season doesn't take in an earlier one's guests",
      new_days_are_empty(before, after),
    )
    proved require kept_apart

    kept_prices =
      tx.keeps_rule("a guest costs the price of their place", prices_are_right(before, after))
    proved require kept_prices

    kept_passes = tx.keeps_rule("what a guest cost never changes", passes_are_fixed(before, after))
    proved require kept_passes

    kept_final = tx.keeps_rule("a canceled guest stays canceled", refunds_are_final(before, after))
    proved require kept_final

    kept_allowance = tx.keeps_rule(
      "no household spends and sets aside more than its allowance",
      spending_is_covered(before, after),
    )
    proved require kept_allowance

    kept_cover =
      tx.keeps_rule("an allowance that's in use isn't taken away", cuts_are_safe(before, after))
    proved require kept_cover

    kept_naming = tx.keeps_rule(
      "only a manager or their household names a guest",
      may_name_guests(before, after, tx),
    )
    proved require kept_naming

    kept_names = tx.keeps_rule(
      "a guest who has arrived or was canceled keeps their name",
      names_are_settled(before, after),
    )
    proved require kept_names

    kept_readable = tx.keeps_rule(
      "a household's new name can be read",
      household_names_are_readable(before, after),
    )
    proved require kept_readable

    kept_trace =
      tx.keeps_rule("a tick that's taken back is recorded", unticks_are_recorded(before, after, tx))
    proved require kept_trace

    kept_record = tx.keeps_rule(
      "a record of a tick taken back is never erased or made up",
      untick_records_are_true(before, after, tx),
    )
    proved require kept_record

    kept_joining =
      tx.keeps_rule("only its members put a household on a list", may_join(before, after, tx))
    proved require kept_joining

    kept_waits = tx.keeps_rule(
      "a wait keeps its party and its ceiling, and never resumes",
      waits_are_fixed(before, after, tx.now),
    )
    proved require kept_waits

    kept_ceilings = tx.keeps_rule(
      "a party is booked before noon, and within its ceiling",
      ceilings_are_kept(before, after, tx.now),
    )
    proved require kept_ceilings

    kept_ending = tx.keeps_rule(
      "only a manager or its household ends a wait before noon",
      may_end_waits(before, after, tx),
    )
    proved require kept_ending

    tx.guard_rule("a waiting party keeps its names", waiting_names_are_fixed(before, after))
    tx.guard_rule(
      "a party gets in whole, at the cost it's told",
      parties_get_in_whole(before, after),
    )
    tx.guard_rule(
      "no party gets in ahead of one that could have",
      parties_take_turns(before, after, tx.now),
    )
    tx.guard_rule(
      "a party only waits for an open day, and while it can't be booked",
      nobody_waits_in_vain(before, after, tx.now),
    )

    tx.guard_rule("only a manager names someone else", may_name_people(before, after, tx))
    tx.guard_rule("a guest's new name can be read", guest_names_are_readable(before, after))
    tx.guard_rule("no two households have the same name", household_names_differ(before, after))
    tx.guard_rule("a household's list can't grow without end", lists_are_bounded(before, after))
  }

  // A release also tests these on the rows that it starts with.
  fn invariants(before: State, after: State, edit checks: saved_state.Checks) {
    kept_points =
      checks.keeps_rule("a household has spent what its guests cost", points_add_up(before, after))
    proved require kept_points

    kept_headcounts =
      checks.keeps_rule("a day's headcount is its number of guests", guests_add_up(before, after))
    proved require kept_headcounts

    kept_aside = checks.keeps_rule(
      "a household has set aside its parties' ceilings",
      ceilings_add_up(before, after),
    )
    proved require kept_aside

    kept_named = checks.keeps_rule("every guest has a name", guests_have_names(before, after))
    proved require kept_named

    kept_dates = checks.keeps_rule(
      "the season includes every guest who is booked",
      guests_are_in_season(before, after) and season_drops_nobody(before, after),
    )
    proved require kept_dates

    prove if checks.have_passed() {
      every id: Text {
        if after.passes.row(id) is some(pass) and before.passes.row(id) is none {
          is_in_season(after, pass)
        }
      }
    }

    // That rule reads only what has changed. This shows that it's enough for all of the guests.
    proved require if before.has_all_guests_in_season() and checks.have_passed() {
      after.has_all_guests_in_season()
    }
  }
}
