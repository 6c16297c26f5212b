// A party that doesn't fit a day waits for places.
import calls
import time { Date }
import server/backend { Tx, User }
import ./access
import ./booking
import ./state { Name, State }

// `ceiling` is the most that the household will pay for the party. Returns the wait's id.
export mutation join(
  user: User,
  edit db: State,
  edit tx: Tx,
  date: Date,
  names: List<Name>,
  ceiling: Int,
) -> Text {
  booking.check_names(db, access.own_household(db, user), tx.now, date, names)
  db.join_list(edit tx, date, names, ceiling) catch refusal { fail booking.explain(refusal, date) }
}

// A wait's party and ceiling never change, so its id says all that the person saw.
export mutation leave(user: User, edit db: State, edit tx: Tx, id: Text) {
  wait = access.wait_to_end(db, user, id)
  if not wait.is_waiting(tx.now) { fail calls.invalid("That party's wait has already ended.") }
  if access.is_own_wait(db, user, wait) { db.leave_list(id) } else { db.end_wait(id, :taken_off) }
}

// The job's step, which keeps a wait from resuming if the clock is set back.
pub fn end_at_noon(edit db: State, edit tx: Tx, id: Str) {
  wait = db.waits.get(id) else panic("a row that's due is there")
  if wait.ends_at <= tx.now { db.end_wait(id, :noon) }
}
