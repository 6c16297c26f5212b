// The manager closes a day to guests, as for a storm or a swim meet.
import calls { Seen }
import time { Date }
import server/backend { Staff, Tx }
import ./access
import ./state { Reason, State }

// Cancels and refunds the guests who haven't arrived. `seen_count` is how many the manager was told
// that would be.
export mutation close(
  _manager: Staff,
  edit db: State,
  edit tx: Tx,
  date: Date,
  seen_count: Seen<Int>,
  reason: Reason,
) {
  if date < access.season(db).today(tx.now) { fail calls.invalid("That day has already passed.") }
  if db.closures.has(date) { fail calls.invalid("That day is already closed.") }

  expected = db.expected_on(date)
  seen_count.check_unchanged(expected.size)
  for done, id in expected {
    invariant db.has_changed_just(old db, expected[..done], :turned_away(reason))

    _ = db.refund(id, :turned_away(reason))
  }

  db.closures.put(date, reason)
}

export mutation reopen(_manager: Staff, edit db: State, date: Date, seen_reason: Seen<Text>) {
  reason = db.closures.get(date) else return
  seen_reason.check_unchanged(reason)
  db.closures.remove(date)
}
