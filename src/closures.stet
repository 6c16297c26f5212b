// The manager closes a day to guests, as for a storm or a swim meet.
import calls { Seen }
import time { Date }
import server/backend { Staff, Tx }
import ./access
import ./state { Reason, State }

// Cancels and refunds the guests who haven't arrived, and ends the day's waiting list. `seen_count`
// is how many guests the manager was told that would be.
export mutation close(
  _manager: Staff,
  edit db: State,
  edit tx: Tx,
  date: Date,
  seen_count: Seen<Int>,
  reason: Reason,
) {
  claim succeeds
    == ((old db).season is some(season)
      and season.today(old tx.now) <= date
      and not (old db).closures.has(date)
      and seen_count.value == (old db).expected_on(date).size)

  claim if succeeds {
    db.has_changed_just(old db, (old db).expected_on(date), :turned_away(reason))
      and db.closures.row(date) == reason
      and db.closures.differs_only_at((old db).closures, date)
  }

  if date < access.season(db).today(tx.now) { fail calls.invalid("That day has already passed.") }
  if db.closures.has(date) { fail calls.invalid("That day is already closed.") }

  expected = db.expected_on(date)
  seen_count.check_unchanged(expected.size)
  for done, id in expected {
    invariant db.has_changed_just(old db, expected[..done], :turned_away(reason))

    _ = db.refund(id, :turned_away(reason))
    pass = db.passes.get(id) else panic("a pass is never removed")
    db.last_closings.put((pass.household_id, date), tx.new_id())
  }

  db.end_list(date, tx.now, :day_closed(reason))
  db.closures.put(date, reason)
}

export mutation reopen(_manager: Staff, edit db: State, date: Date, seen_reason: Seen<Text>) {
  claim fails == ((old db).closures.row(date) is some(saved) and saved != seen_reason.value)
  claim if succeeds {
    not db.closures.has(date) and db.closures.differs_only_at((old db).closures, date)
  }

  claim identical(db.passes, (old db).passes)

  reason = db.closures.get(date) else return
  seen_reason.check_unchanged(reason)
  db.closures.remove(date)
}
