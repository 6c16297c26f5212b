// The manager closes a day to guests, as for a storm or a swim meet.
import calls { Seen }
import time { Date }
import server/backend { Staff, Tx }
import ./access { HouseholdKey }
import ./state { Pass, Reason, State }

// Cancels and refunds the guests who haven't arrived, and ends the day's waiting list. `seen_count`
// is how many guests the manager was told that would be.
export mutation close(
  _manager: Staff,
  edit db: State,
  edit tx: Tx,
  date: Date,
  seen_count: Seen<Int>,
  reason: Reason,
) {
  claim succeeds
    == ((old db).season is some(season)
      and season.today(old tx.now) <= date
      and not (old db).closures.has(date)
      and seen_count.value == (old db).expected_on(date).size)

  claim if succeeds {
    db.has_changed_just(old db, (old db).expected_on(date), :turned_away(reason))
      and db.has_added_nobody(old db)
      and db.closures.row(date) == reason
      and db.closures.differs_only_at((old db).closures, date)
  }

  if date < access.season(db).today(tx.now) { fail calls.invalid("That day has already passed.") }
  if db.closures.has(date) { fail calls.invalid("That day is already closed.") }

  expected = db.expected_on(date)
  seen_count.check_unchanged(expected.size)
  for done, id in expected {
    invariant db.has_changed_just(old db, expected[..done], :turned_away(reason))
    invariant db.has_added_nobody(old db)

    _ = db.refund(id, :turned_away(reason))
    pass = db.passes.get(id) else panic("a pass is never removed")
    db.last_closings.put((pass.household_id, date), tx.new_id())
  }

  db.end_list(date, tx.now, :day_closed(reason))
  db.closures.put(date, reason)
}

export mutation reopen(_manager: Staff, edit db: State, date: Date, seen_reason: Seen<Text>) {
  claim fails == ((old db).closures.row(date) is some(saved) and saved != seen_reason.value)
  claim if succeeds {
    not db.closures.has(date) and db.closures.differs_only_at((old db).closures, date)
  }

  claim identical(db.passes, (old db).passes)

  reason = db.closures.get(date) else return
  seen_reason.check_unchanged(reason)
  db.closures.remove(date)
}

// ## Telling households

// A closing that canceled some of a household's guests.
pub data Closing { key date: Date, reason: Text }

// The household is told of each day's latest, until that day has passed or it books the day again.
pub fn closings_of(db: State, key: HouseholdKey, today: Date) -> List<Closing> {
  claim every id: Text {
    if db.passes.row(id) is some(pass)
        and pass.household_id == key.id
        and pass.status is :turned_away(_)
        and today <= pass.date
        and not has_booked_again(db, key.id, pass.date) {
      any closing in result { closing.date == pass.date }
    }
  }

  passes = access.passes_from(db, key, today)
  booked_since = passes.filter(((id, pass)) => is_booked_since_closing(db, id, pass))
  rebooked = Set.of(booked_since.map(((_, pass)) => pass.date))
  var latest = Map<Date, Closing>()
  for done, (_, pass) in passes {
    invariant every date, closing in latest { closing.date == date }
    invariant every it in passes[..done] {
      if it.1.status is :turned_away(_) { latest.has(it.1.date) or rebooked.has(it.1.date) }
    }

    :turned_away(reason) = pass.status else continue
    if not rebooked.has(pass.date) { latest[pass.date] = Closing { date: pass.date, reason } }
  }

  latest.values().sorted_by(closing => closing.date)
}

spec fn has_booked_again(db: State, household_id: Text, date: Date) -> Bool {
  any id: Text {
    db.passes.row(id) is some(pass)
      and pass.household_id == household_id
      and pass.date == date
      and is_booked_since_closing(db, id, pass)
  }
}

fn is_booked_since_closing(db: State, id: Str, pass: Pass) -> Bool {
  // Earlier releases saved no id, and then all that's known is that a closing leaves nobody
  // expected.
  closing_id =
    db.last_closings.get((pass.household_id, pass.date)) else return pass.status is :expected
  id > closing_id
}
