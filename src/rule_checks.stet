// What each rule in rules.stet means. These compare the State before a change with the one after.
// They are `inline` so that a proof can follow each row through a mutation's loop.
part of state

// ## Who may change what

fn is_manager(tx: Tx) -> Bool { tx.role >= Role.manager.rank() }

fn is_member(db: State, tx: Tx, household_id: Str) -> Bool {
  db.memberships.get(tx.user_id) == household_id
}

inline fn may_run_pool(before: State, after: State, tx: Tx) -> Bool {
  if is_manager(tx) { return true }
  after.season == before.season
    and after.closures.all_changes(before.closures, (_, _, _) => false)
    and after.last_closings.all_changes(before.last_closings, (_, _, _) => false)
    and after.households.all_changes(before.households, (_, _, _) => false)
    and after.memberships.all_changes(before.memberships, (_, _, _) => false)
}

inline fn may_name_people(before: State, after: State, tx: Tx) -> Bool {
  is_manager(tx) or after.names.all_changes(before.names, (id, _, _) => id == tx.user_id)
}

inline fn may_name_guests(before: State, after: State, tx: Tx) -> Bool {
  after.guest_names.all_changes(before.guest_names, (id, _, name) => {
    name is some(stored)
      and after.passes.get(id) is some(pass)
      and pass.household_id == stored.owner
      and (is_manager(tx)
        or is_member(before, tx, stored.owner)
        or (pass.wait_id is not none and not before.passes.has(id)))
  })
}

// Only its members can put a party on a waiting list, which is their consent.
inline fn may_spend(before: State, after: State, tx: Tx) -> Bool {
  after.passes.all_changes(before.passes, (_, old_pass, new_pass) => {
    pass = new_pass else return true
    if old_pass?.household_id == pass.household_id { return true }
    wait_id = pass.wait_id else return is_member(before, tx, pass.household_id)
    before.waits.get(wait_id) is some(wait)
      and wait.is_waiting(tx.now)
      and wait.household_id == pass.household_id
      and wait.date == pass.date
      and after.waits.get(wait_id)?.status is some(:booked(_))
  })
}

// A guest who is expected can be canceled by a manager, or by their household until the day ends.
inline fn may_cancel(before: State, after: State, tx: Tx) -> Bool {
  after.passes.all_changes(before.passes, (_, old_pass, new_pass) => {
    (some(was), some(pass)) = (old_pass, new_pass) else return true
    if pass.status.counts() { return true }

    is_in_time = before.season is some(season) and season.today(tx.now) <= was.date
    was.status is :expected
      and (is_manager(tx) or (is_member(before, tx, was.household_id) and is_in_time))
  })
}

inline fn may_tick(before: State, after: State, tx: Tx) -> Bool {
  after.passes.all_changes(before.passes, (_, old_pass, new_pass) => {
    (some(was), some(pass)) = (old_pass, new_pass) else return true
    if was.status is not :arrived(_) and pass.status is not :arrived(_) { return true }
    tx.role >= Role.attendant.rank() and before.season?.today(tx.now) == pass.date
  })
}

// ## Ticks that are taken back

inline fn unticks_are_recorded(before: State, after: State, tx: Tx) -> Bool {
  after.passes.all_changes(before.passes, (id, old_pass, new_pass) => {
    not loses_tick(old_pass, new_pass) or after.ticks_taken_back.get((id, tx.user_id)) == tx.now
  })
}

// So a record only changes when the same person takes the same guest's tick back again.
inline fn untick_records_are_true(before: State, after: State, tx: Tx) -> Bool {
  after.ticks_taken_back.all_changes(before.ticks_taken_back, (key, _, at) => {
    (id, by) = key
    by == tx.user_id and at == tx.now and loses_tick(before.passes.get(id), after.passes.get(id))
  })
}

fn loses_tick(old_pass: Pass?, new_pass: Pass?) -> Bool {
  old_pass?.status is some(:arrived(_)) and new_pass?.status is not some(:arrived(_))
}

// ## Names

// The guest has to be expected at both ends, so one change can't both rename them and tick them
// off.
inline fn names_are_settled(before: State, after: State) -> Bool {
  after.guest_names.all_changes(before.guest_names, (id, _, _) => {
    was = before.passes.get(id) else return true
    was.status is :expected and after.passes.get(id)?.status == :expected
  })
}

// may_name_guests stops a name from being removed.
inline fn guests_have_names(before: State, after: State) -> Bool {
  after.passes.all_changes(before.passes, (id, old_pass, new_pass) => {
    old_pass is not none or after.guest_names.get(id)?.owner == new_pass?.household_id
  })
}

inline fn household_names_are_readable(before: State, after: State) -> Bool {
  after.households.all_new_values(before.households, it => it.name, name => is_readable(name))
}

// A guest who is moved takes their name along, so it isn't new.
fn guest_names_are_readable(before: State, after: State) -> Bool {
  var unreadable = List<Private<Guest>>(), has_bad_rename = false
  _ = after.guest_names.all_changes(before.guest_names, (_, old_name, new_name) => {
    stored = new_name else return true
    name = stored.read(private_rows.read_as(stored.owner))?.name
    if name is some(text) and is_readable(text) { return true }
    if old_name is none { unreadable.push(stored) } else { has_bad_rename = true }
    true
  })

  if has_bad_rename { return false }
  if unreadable.is_empty() { return true }

  _ = after.passes.all_changes(before.passes, (id, _, new_pass) => {
    if new_pass?.status is some(:canceled(_))
        and before.guest_names.get(id) is some(stored)
        and unreadable.find(stored) is some(i) {
      _ = unreadable.swap_remove(i)
    }

    true
  })

  unreadable.is_empty()
}

fn household_names_differ(before: State, after: State) -> Bool {
  after.households.all_new_values(
    before.households,
    household => name_key(household.name),
    key => after.households.count_by(it => it.name, key) == 1,
  )
}

// ## Days

// A waiting party gets in at the end of a change, so it goes by any terms that the change has set.
inline fn days_are_open(before: State, after: State, now: Moment) -> Bool {
  after.passes.all_new_values(
    before.passes,
    it => (it.date, it.wait_id is not none),
    ((date, has_waited)) => if has_waited {
      is_open(after, date, now)
    } else {
      is_open(before, date, now)
    },
  )
}

fn is_open(db: State, date: Date, now: Moment) -> Bool {
  season = db.season else return false
  season.terms.opens <= date <= season.terms.closes
    and season.today(now) <= date
    and not db.closures.has(date)
}

// This can be broken from either side, by changing a guest or by closing a day. It isn't one of the
// invariants, since earlier releases could save such a guest, and the server then wouldn't start.
inline fn closed_days_are_clear(before: State, after: State) -> Bool {
  after.passes.all_changes(before.passes, (_, _, new_pass) => {
    pass = new_pass else return true
    pass.status is not :expected or not after.closures.has(pass.date)
  })
    and after.closures.all_changes(before.closures, (date, _, reason) => {
      reason is none or after.expected_on(date).is_empty()
    })
}

// The limit may be lowered below a day's headcount, so only one that goes up is limited.
inline fn days_have_room(before: State, after: State) -> Bool {
  after.headcounts.all_changes(before.headcounts, (_, old_count, new_count) => {
    (new_count else 0) <= max(old_count else 0, after.season?.terms.pricing.daily_limit else 0)
  })
}

// ## Seasons

// A new number gives each household its whole allowance again.
fn seasons_take_turns(before: State, after: State, now: Moment) -> Bool {
  was = before.season else return true
  season = after.season else return false
  season.number == was.number or (season.number > was.number and was.terms.closes < was.today(now))
}

fn new_days_are_empty(before: State, after: State) -> Bool {
  (some(was), some(season)) = (before.season, after.season) else return true
  had = if season.number == was.number { some(was.terms) } else { none }
  season == was or after.day_taken_over(season.terms, had) is none
}

spec fn State.has_all_guests_in_season(self) -> Bool {
  every id: Text {
    if @passes.row(id) is some(pass) { is_in_season(self, pass) }
  }
}

pub proof fn new_pool_has_all_guests_in_season() { claim State {}.has_all_guests_in_season() }

// Only the latest season's dates are saved.
fn is_in_season(db: State, pass: Pass) -> Bool {
  season = db.season else return false
  if pass.season != season.number { return pass.season < season.number }
  not pass.status.counts() or season.terms.opens <= pass.date <= season.terms.closes
}

// A proof starts from any rows at all, so this lets off a guest who was already out of season.
inline fn guests_are_in_season(before: State, after: State) -> Bool {
  after.passes.all_changes(before.passes, (_, old_pass, new_pass) => {
    if new_pass is some(pass) {
      is_in_season(after, pass) or (old_pass is some(was) and not is_in_season(before, was))
    } else {
      true
    }
  })
}

fn season_drops_nobody(before: State, after: State) -> Bool {
  was = before.season else return true
  season = after.season else return false
  if season.number != was.number { return season.number > was.number }
  season == was or after.day_left_out(was, season.terms) is none
}

// ## Points

inline fn prices_are_right(before: State, after: State) -> Bool {
  after.passes.all_changes(before.passes, (_, old_pass, new_pass) => {
    old_pass is not none or (new_pass is some(pass) and costs_its_place(before, after, pass))
  })
}

fn costs_its_place(before: State, after: State, pass: Pass) -> Bool {
  // A waiting party may take places that the same change freed.
  has_waited = pass.wait_id is not none
  taken = if has_waited { 0 } else { before.headcount(pass.date) }
  season = (if has_waited { after } else { before }).season else return false
  taken < pass.place <= after.headcount(pass.date)
    and pass.points == season.terms.pricing.price_of(pass.place)
    and pass.season == season.number
}

// A pass starts out as expected, is never removed, and only changes its status.
inline fn passes_are_fixed(before: State, after: State) -> Bool {
  after.passes.all_changes(before.passes, (_, old_pass, new_pass) => {
    was = old_pass else return new_pass?.status == :expected
    new_pass is some(pass) and pass == Pass { ..was, status: pass.status }
  })
}

inline fn refunds_are_final(before: State, after: State) -> Bool {
  after.passes.all_old_rows(before.passes, pass => pass.status.counts())
}

// Points that were set aside may be spent. Otherwise the two only rise within the allowance.
inline fn spending_is_covered(before: State, after: State) -> Bool {
  after.spent.all_changes(before.spent, (account, old_total, new_total) => {
    (new_total else 0) <= (old_total else 0) or is_covered(before, after, account)
  })
    and after.ceilings.all_changes(before.ceilings, (id, old_total, new_total) => {
      (new_total else 0) <= (old_total else 0)
        or is_covered(before, after, (id, after.season?.number else 0))
    })
}

fn is_covered(before: State, after: State, account: Account) -> Bool {
  allowance = after.households.get(account.0)?.allowance else 0
  committed(after, account) <= max(committed(before, account), allowance)
}

fn committed(db: State, account: Account) -> Int {
  (db.spent.get(account) else 0) + (db.ceilings.get(account.0) else 0)
}

// A canceled guest costs no points, but still takes up memory. A waiting guest is counted on
// joining, and not again, so a later cut in their allowance can't block the change that books them.
fn lists_are_bounded(before: State, after: State) -> Bool {
  after.passes.all_new_values(
    before.passes,
    pass => (pass.household_id, pass.season),
    account => is_bounded(before, after, account),
  )
    and after.waits.all_new_values(
      before.waits,
      wait => wait.household_id,
      id => is_bounded(before, after, (id, after.season?.number else 0)),
    )
}

fn is_bounded(before: State, after: State, account: Account) -> Bool {
  allowance = after.households.get(account.0)?.allowance else 0
  count = guests_listed(after, account)
  count <= 1_000 + 10 * allowance or count <= guests_listed(before, account)
}

fn guests_listed(db: State, account: Account) -> Int {
  db.passes.count_by(it => it.account, account)
    + db.waits.all_with_key(it => it.holder, account.0).values().sum(wait => Int(wait.size))
}

inline fn cuts_are_safe(before: State, after: State) -> Bool {
  after.households.all_changes(before.households, (id, old_household, new_household) => {
    household = new_household else return after.is_unused(id) and after.ceilings_of(id) == 0
    in_use = after.spent_this_season(id) + after.ceilings_of(id)
    household.allowance >= min(old_household?.allowance else 0, in_use)
  })
}

// ## Totals

inline fn points_add_up(before: State, after: State) -> Bool {
  after.passes.totals_match(
    before.passes,
    key: pass => (pass.household_id, pass.season),
    amount: pass => if pass.status.counts() { pass.points } else { 0 },
    totals: after.spent,
    totals_before: before.spent,
    total: total => total,
  )
}

inline fn guests_add_up(before: State, after: State) -> Bool {
  after.passes.totals_match(
    before.passes,
    key: pass => pass.date.day_number(),
    amount: pass => if pass.status.counts() { 1 } else { 0 },
    totals: after.headcounts,
    totals_before: before.headcounts,
    total: total => total,
  )
}

inline fn ceilings_add_up(before: State, after: State) -> Bool {
  after.waits.totals_match(
    before.waits,
    key: wait => wait.household_id,
    amount: wait => if wait.status is :waiting { wait.ceiling } else { 0 },
    totals: after.ceilings,
    totals_before: before.ceilings,
    total: total => total,
  )
}
