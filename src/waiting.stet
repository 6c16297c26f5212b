// A party that doesn't fit a day waits for places.
import calls
import time { Date }
import server/backend { Now, Staff, Tx, User }
import ./access { HouseholdKey }
import ./booking
import ./guest_list
import ./roles { Role }
import ./state { Ending, Name, State, Wait }

// It's `turn` of the `out_of` parties that wait for its day.
pub data WaitingParty {
  key id: Text,
  date: Date,
  household: Text,
  names: List<Name>,
  ceiling: Int,
  turn: Int,
  out_of: Int,
}

pub data EndedWait { key id: Text, date: Date, size: Int, why: Text }

// In order of joining.
export query on_day(manager: Staff, db: State, now: Now, date: Date) -> List<WaitingParty> {
  line = db.waiting_on(date, now)
  List.filled_by(line.size, i => {
    (id, wait) = line[i]
    key = access.key_for_manager(manager, wait.household_id)
    describe(db, key, access.household_of(db, key).name, id, wait, i + 1, line.size)
  })
}

pub fn parties_of(db: State, key: HouseholdKey, household: Str, now: Moment) -> List<WaitingParty> {
  db.waiting_of(key.id, now).map(((id, wait)) => {
    line = db.waiting_on(wait.date, now)
    describe(db, key, household, id, wait, line.count(((other, _)) => other <= id), line.size)
  })
}

fn describe(
  db: State,
  key: HouseholdKey,
  household: Str,
  id: Str,
  wait: Wait,
  turn: Int,
  out_of: Int,
) -> WaitingParty {
  WaitingParty {
    id,
    date: wait.date,
    household,
    names: access.names_in(db, key, id),
    ceiling: wait.ceiling,
    turn,
    out_of,
  }
}

// The household is told of each until its day has passed.
pub fn ended_waits_of(db: State, key: HouseholdKey, now: Moment) -> List<EndedWait> {
  today = db.season?.today(now) else return []
  access.all_waits_of(db, key).filter_map(((id, wait)) => {
    if wait.date < today { return none }
    some(EndedWait { id, date: wait.date, size: wait.size, why: explain(try wait.ending(now)) })
  })
}

fn explain(ending: Ending) -> Text {
  match ending {
    :taken_off => "a manager took it off the list"
    :noon => "the list ended at noon"
    :day_closed(reason) => "the day was closed ({reason})"
    :out_of_season => "the day was left out of the season"
  }
}

// `ceiling` is the most that the household will pay for the party. Returns the wait's id.
export mutation join(
  user: User,
  edit db: State,
  edit tx: Tx,
  date: Date,
  names: List<Name>,
  ceiling: Int,
) -> Text {
  require user.id == tx.user_id  // The server supplies both.
  claim succeeds
    == ((old db).memberships.row(user.id) is some(payer)
      and (old db).season is some(season)
      and guest_list.are_good_names(old db, payer, season.number, old tx.now, date, names)
      and (old db).can_wait(season, payer, old tx.now, date, names.size, ceiling))

  claim if succeeds {
    db.waits.row(result) is some(wait)
      and (old db).memberships.row(user.id) == wait.household_id
      and wait.date == date
      and wait.size == names.size
      and wait.ceiling == ceiling
      and wait.ends_at == (old db).season?.noon(date)
  }

  claim identical(db.passes, (old db).passes) and identical(db.spent, (old db).spent)

  guest_list.check_party(db, access.own_household(db, user), tx.now, date, names)
  db.join_list(edit tx, date, names, ceiling) catch refusal { fail booking.explain(refusal, date) }
}

// A wait's party and ceiling never change, so its id says all that the person saw.
export mutation leave(user: User, edit db: State, edit tx: Tx, id: Text) {
  claim succeeds
    == ((old db).waits.row(id) is some(saved)
      and saved.is_waiting(old tx.now)
      and (user.role >= Role.manager.rank()
        or (old db).memberships.row(user.id) == saved.household_id))

  claim if succeeds {
    db.waits.row(id)?.status is none | some(:ended(_))
      and db.waits.differs_only_at((old db).waits, id)
  }

  claim identical(db.passes, (old db).passes) and identical(db.spent, (old db).spent)

  wait = access.wait_to_end(db, user, id)
  if wait.status is :booked(_) {
    fail calls.invalid("That party has just been booked, so nothing was canceled.")
  }

  if wait.ending(tx.now) is some(ending) {
    fail calls.invalid("That party is no longer waiting, since {explain(ending)}.")
  }

  if access.is_own_wait(db, user, wait) { db.leave_list(id) } else { db.end_wait(id, :taken_off) }
}

// The job's step, which keeps a wait from resuming if the clock is set back.
pub fn end_at_noon(edit db: State, edit tx: Tx, id: Str) {
  wait = db.waits.get(id) else panic("a row that's due is there")
  if wait.ends_at <= tx.now { db.end_wait(id, :noon) }
}
