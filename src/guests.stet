// A household's points, and the guests that they were spent on.
import calls { Edit, Seen }
import fields
import time { Date }
import server/backend { Now, Staff, Tx, User }
import server/private_rows { Private }
import ./access { HouseholdKey, NamedPass }
import ./account
import ./closures { Closing }
import ./guest_list
import ./roles { Role }
import ./spelling { is_readable }
import ./state { database, Name, Pass, State }
import ./waiting { EndedWait, WaitingParty }

pub type Visit = expected | arrived | no_show | canceled | turned_away

pub data Guest {
  key id: Text,
  name: Name,
  date: Date,
  points: Int,
  visit: Visit,
  note: Text,
  may_change: Bool,
  shows_tick_taken_back: Bool,  // only ever to a manager
}

pub Guest is fields.Fields

// `today` is none until the first season starts.
pub data Statement {
  household: Text,
  allowance: Int,
  points_left: Int,
  set_aside: Int,
  today: Date?,
  may_move: Bool,
  guests: List<Guest>,
  waiting: List<WaitingParty>,
  ended_waits: List<EndedWait>,
  closings: List<Closing>,
}

export query ours(user: User, db: State, now: Now) -> Statement {
  statement(db, user, access.own_household(db, user), now)
}

export query of_household(user: User, db: State, now: Now, id: Text) -> Statement {
  statement(db, user, access.household_key(db, user, id), now)
}

fn statement(db: State, user: User, key: HouseholdKey, now: Moment) -> Statement {
  household = access.household_of(db, key)
  today = db.season?.today(now)
  Statement {
    household: household.name,
    allowance: household.allowance,
    points_left: db.points_left(key.id, household.allowance, now),
    set_aside: db.set_aside_by(key.id, now),
    today,
    may_move: access.may_move(db, user, key.id),
    guests: if today is some(date) {
      access.guests_of(db, key).map(named => describe(db, user, named, date))
    } else {
      []
    },
    waiting: waiting.parties_of(db, key, household.name, now),
    ended_waits: waiting.ended_waits_of(db, key, now),
    closings: if today is some(date) { closures.closings_of(db, key, date) } else { [] },
  }
}

fn describe(db: State, user: User, named: NamedPass, today: Date) -> Guest {
  NamedPass { id, name, pass } = named
  note = match pass.status {
    :canceled(by) => "Canceled by {account.name_of(db, by)}"
    :turned_away(reason) => Text(reason)
    _ if pass.wait_id is not none => "Booked from the waiting list"
    else => "Booked by {account.name_of(db, pass.booked_by)}"
  }

  may_change = access.why_not_change(user, pass, today) is none
  Guest {
    id,
    name,
    date: pass.date,
    points: pass.points,
    visit: visit_of(pass, today),
    note,
    may_change,
    shows_tick_taken_back: access.sees_untick(db, user, named),
  }
}

fn visit_of(pass: Pass, today: Date) -> Visit {
  match pass.status {
    :expected => if pass.date < today { :no_show } else { :expected }
    :arrived(_) => :arrived
    :canceled(_) => :canceled
    :turned_away(_) => :turned_away
  }
}

// There's one for each guest and each person who took their tick back. `at` is when they last did.
pub data TickTakenBack {
  key id: Text,
  name: Text,
  household: Text,
  by: Text,
  by_email: Text,  // since two people may have the same name
  at: Moment,
  visit: Visit,
}

pub TickTakenBack is fields.Fields

// The latest comes first.
export query ticks_taken_back(manager: Staff, now: Now, date: Date) -> List<TickTakenBack> {
  (db, accounts) = (database.state(), database.members())
  today = db.season?.today(now) else return []
  latest_first = access.unticks_on(db, manager, date).sorted_by(untick => untick.at).reversed()
  latest_first.map(untick => TickTakenBack {
    id: "{untick.guest.id}/{untick.by}",
    name: untick.guest.name,
    household: access.host_of(db, untick.guest),
    by: account.name_of(db, untick.by),
    by_email: accounts.get(untick.by)?.name else panic("only an invitation's account is removed"),
    at: untick.at,
    visit: visit_of(untick.guest.pass, today),
  })
}

// Who may rename or cancel a guest, as NOTES.md puts it.
spec fn is_theirs_to_change(db: State, user: User, id: Text, now: Moment) -> Bool {
  (some(pass), some(season)) = (db.passes.row(id), db.season) else return false
  is_host = db.memberships.row(user.id) == pass.household_id
  pass.status is :expected
    and pass.season == season.number
    and (user.role >= Role.manager.rank() or (is_host and season.today(now) <= pass.date))
}

// This mends a spelling, or gives the place to someone else at the same price.
export mutation rename(
  user: User,
  edit db: State,
  edit tx: Tx,
  id: Text,
  edited: Edit<Name>,
) -> Name {
  claim if succeeds {
    is_theirs_to_change(old db, user, id, old tx.now)
      and db.guest_name(id) == result
      and (is_readable(result) or (old db).guest_name(id) == result)
      and db.guest_names.differs_only_at((old db).guest_names, id)
      and identical(db.passes, (old db).passes)
  }

  guest = access.guest_to_change(db, user, id, tx.now)
  name = edited.over(guest.name)
  key = access.household_key(db, user, guest.pass.household_id)
  guest_list.check_rename(db, key, tx.now, guest, name)
  db.guest_names.put(id, Private(key.id, state.Guest { name }))
  name
}

// A guest as the person saw them when they chose to cancel.
pub data Chosen { id: Text, name: Text }

// Cancels all of these guests or none, and returns the points that they had cost. Waiting parties
// then get the places, of which the caller is told nothing.
export mutation cancel(user: User, edit db: State, edit tx: Tx, seen: Seen<List<Chosen>>) -> Int {
  spec ids = seen.value.map(it => it.id)
  claim succeeds
    == (ids.all_distinct(id => id)
      and every it in seen.value { may_cancel(old db, user, it, old tx.now) })

  claim if succeeds {
    db.has_changed_just(old db, ids, :canceled(user.id))
      and db.has_added_only_from_lists(old db)
      and result == ids.sum(id => (old db).passes.row(id)?.points else 0)
  }

  var current = List<Chosen>(), refund = 0, days = List<Date>()
  for done, chosen in seen.value {
    invariant db.has_changed_just(old db, ids[..done], :canceled(user.id))
    invariant db.has_added_nobody(old db)
    invariant ids[..done].all_distinct(id => id)
    invariant every it: state.Account { db.spent_by(it.0, it.1) <= (old db).spent_by(it.0, it.1) }
    invariant current.size == done
    invariant every i in 0..done {
      current[i].id == ids[i] and may_cancel(old db, user, current[i], old tx.now)
    }

    invariant refund == ids[..done].sum(id => (old db).passes.row(id)?.points else 0)

    guest = access.guest_to_change(db, user, chosen.id, tx.now)
    current.push(Chosen { id: guest.id, name: guest.name })
    if not days.has(guest.pass.date) { days.push(guest.pass.date) }
    refund += db.refund(chosen.id, :canceled(user.id))
  }

  seen.check_unchanged(current)
  db.admit_waiting(edit tx, days)
  refund
}

spec fn may_cancel(db: State, user: User, chosen: Chosen, now: Moment) -> Bool {
  is_theirs_to_change(db, user, chosen.id, now)
    and db.guest_name(chosen.id) is some(name)
    and name == chosen.name
}
