// What each rule about waiting lists means, as in rule_checks.stet.
part of state

// ## One wait

inline fn may_join(before: State, after: State, tx: Tx) -> Bool {
  after.waits.all_changes(before.waits, (_, old_wait, new_wait) => {
    (none, some(wait)) = (old_wait, new_wait) else return true
    is_member(before, tx, wait.household_id) and wait.is_waiting(tx.now)
  })
}

// Only a party that's waiting can have its noon moved, or be booked.
inline fn waits_are_fixed(before: State, after: State, now: Moment) -> Bool {
  after.waits.all_changes(before.waits, (_, old_wait, new_wait) => {
    was = old_wait else return true
    wait = new_wait else return was.status is not :booked(_)
    if was.status is not :waiting { return false }
    if was.ends_at <= now { return wait == Wait { ..was, status: :ended(:noon) } }
    wait == Wait { ..was, ends_at: wait.ends_at, status: wait.status }
  })
}

inline fn ceilings_are_kept(before: State, after: State, now: Moment) -> Bool {
  after.waits.all_changes(before.waits, (_, _, new_wait) => {
    wait = new_wait else return true
    :booked(cost) = wait.status else return true
    cost <= wait.ceiling and now < wait.ends_at
  })
}

inline fn may_end_waits(before: State, after: State, tx: Tx) -> Bool {
  is_manager(tx) or after.waits.all_changes(before.waits, (_, old_wait, new_wait) => {
    was = old_wait else return true
    wait = new_wait else return is_member(before, tx, was.household_id)
    wait.ends_at == was.ends_at and (wait.status is :booked(_) or was.ends_at <= tx.now)
  })
}

// A party gets its names when it joins, and only loses them if it won't be booked.
fn waiting_names_are_fixed(before: State, after: State) -> Bool {
  after.waiting_names.all_changes(before.waiting_names, (id, _, names) => {
    if names is none { return after.waits.get(id)?.status is none | some(:ended(_)) }
    after.waits.has(id) and not before.waits.has(id)
  })
}

// ## A day's list

fn could_be_booked(wait: Wait, db: State, headcount: Int) -> Bool {
  season = db.season else return false
  headcount + wait.size <= season.terms.pricing.daily_limit
    and season.terms.pricing.party_cost(headcount, wait.size) <= wait.ceiling
}

// The days on which this change could have left a party waiting when it shouldn't be.
fn days_touched(before: State, after: State) -> Set<Date> {
  var days = Set<Date>()
  _ = after.passes.all_changes(before.passes, (_, old_pass, new_pass) => {
    if new_pass is some(pass) and old_pass?.status.counts() != pass.status.counts() {
      days.add(pass.date)
    }

    true
  })

  _ = after.waits.all_changes(before.waits, (_, _, new_wait) => {
    if new_wait is some(wait) and wait.status is :waiting { days.add(wait.date) }
    true
  })

  _ = after.closures.all_changes(before.closures, (date, _, _) => {
    days.add(date)
    true
  })

  if before.season is some(was) and after.season != before.season {
    for date in was.terms.opens.through(was.terms.closes) { days.add(date) }
  }

  days
}

fn nobody_waits_in_vain(before: State, after: State, now: Moment) -> Bool {
  for date in days_touched(before, after) {
    line = after.waiting_on(date, now)
    if line.is_empty() { continue }
    if not is_open(after, date, now) { return false }

    headcount = after.headcount(date)
    if line.any(((_, wait)) => could_be_booked(wait, after, headcount)) { return false }
  }

  true
}

// A guest who was booked from a list.
data Admitted { pass: Pass, name: Private<Guest>? }

// By wait id, with a list for each party that this change booked.
fn parties_admitted(before: State, after: State) -> Map<Text, List<Admitted>> {
  var parties = Map<Text, List<Admitted>>()
  _ = after.waits.all_changes(before.waits, (id, _, new_wait) => {
    if new_wait?.status is some(:booked(_)) { parties[id] = [] }
    true
  })

  _ = after.passes.all_changes(before.passes, (id, old_pass, new_pass) => {
    if old_pass is none and new_pass is some(pass) and pass.wait_id is some(wait_id) {
      parties.get_or_insert(wait_id, []).push(Admitted { pass, name: after.guest_names.get(id) })
    }

    true
  })

  for _, edit party in parties { party.sort_by(guest => guest.pass.place) }
  parties
}

fn parties_get_in_whole(before: State, after: State) -> Bool {
  parties_admitted(before, after).all((id, party) => {
    wait = after.waits.get(id) else return false
    wait.status == :booked(party.sum(guest => Int(guest.pass.points)))
      and party.size == wait.size
      and before.waiting_names.get(id) == party.filter_map(guest => guest.name)
  })
}

fn parties_take_turns(before: State, after: State, now: Moment) -> Bool {
  parties = parties_admitted(before, after)
  for date in Set.of(parties.keys().filter_map(id => after.waits.get(id)?.date)) {
    line = before.waiting_on(date, now)
    var taken = after.headcount(date) - line.sum(((id, _)) => parties.get(id)?.size else 0)
    for (id, wait) in line {
      if parties.get(id) is some(party) {
        for guest in party {
          taken += 1
          if guest.pass.place != taken { return false }
        }
      } else if could_be_booked(wait, after, taken) {
        return false
      }
    }
  }

  true
}
